// Adds more lengths to an accepted table's list, by running each of them.
import cores
import ./checker { max_wave_ratio }
import ./endings
import ./puzzle { Length, Lengths, Puzzle, Span }
import ./rules { Rule }
import ./solution { Solution, check_run, works_at }
import ./survey
import ./time_limit { TimeLimit }
import ./wide

// This many lengths keep every core busy, and are quick to abandon when time runs out.
const lengths_per_round = 192

// A solution with more lengths, and those that it left out.
pub data Widening { solution: Solution, failing: List<Length>, unfinished: List<Length> }

// `wider` has gained lengths only from `more`, and with no time limit, all of those that work.
pub spec fn is_widening(wider: Solution, first: Solution, more: Lengths, limit: TimeLimit) -> Bool {
  wider.extends(first) and every length: Length {
    (not wider.puzzle.lengths.has(length) or first.puzzle.lengths.has(length) or more.has(length))
      and if limit.end is none and more.has(length) and works_at(wider.rule, wider.puzzle, length) {
        wider.puzzle.lengths.has(length)
      }
  }
}

// Adds those of these lengths that the table is seen to work at, before time runs out.
pub fn widen(checked: Solution, more: Lengths, limit: TimeLimit) -> Widening {
  claim is_widening(result.solution, checked, more, limit)

  // Each length that's left out has just one reason, and is said to fail only if it does.
  claim every length: Length {
    if more.has(length) and not result.solution.puzzle.lengths.has(length) {
      result.failing.has(length) != result.unfinished.has(length)
    } else {
      not result.failing.has(length) and not result.unfinished.has(length)
    }
  }

  claim every length in result.failing { not works_at(checked.rule, checked.puzzle, length) }
  claim if limit.end is none { result.unfinished.is_empty() }

  seen = sort_out(checked.rule, checked.puzzle, more.missing_from(checked.puzzle.lengths), limit)
  lengths = Lengths.of(checked.puzzle.lengths.spans + seen.working.map(length => Span.only(length)))
  prove every length: Length {
    lengths.has(length) == (checked.puzzle.lengths.has(length) or seen.working.has(length))
  }

  prove every length: Length {
    if lengths.has(length) { works_at(checked.rule, checked.puzzle, length) }
  }

  left_out = more.missing_from(lengths)
  Widening {
    solution: Solution.new(checked.rule, Puzzle { ..checked.puzzle, lengths }),
    failing: left_out.filter(length => seen.failing.has(length)),
    unfinished: left_out.filter(length => not seen.failing.has(length)),
  }
}

// The lengths whose runs were finished.
type Seen { working: List<Length> = [], failing: Set<Length> = Set() }

// A round's lengths are of a similar size, so a long chain can't use up a short one's time.
fn sort_out(rule: Rule, puzzle: Puzzle, lengths: [Length], limit: TimeLimit) -> Seen {
  claim result.is_right(rule, puzzle, lengths, limit)

  table = wide.Table.new(rule)
  var seen = Seen {}, done: Size = 0
  while done < lengths.size and not limit.is_reached() {
    invariant done <= lengths.size and seen.is_right(rule, puzzle, lengths[..done], limit)

    next = lengths[done..].first_items(lengths_per_round)
    round = next[..next.count(length => length <= max_wave_ratio * next[0])]
    doubts = survey.doubtful(table, puzzle, round, limit)
    verdicts: List<Bool?> = cores.map(round, length => {
      if doubts.has(length) { verdict_at(table, rule, puzzle, length, limit) } else { true }
    })

    prove every at, length in round {
      if verdicts[at] is some(works) {
        works == works_at(rule, puzzle, length)
      } else {
        limit.end is not none
      }
    }

    for at, length in round {
      invariant seen.is_right(rule, puzzle, lengths[..done + at], limit)

      works = verdicts[at] else continue
      if works { seen.working.push(length) } else { seen.failing.add(length) }
    }

    done += round.size
  }

  seen
}

spec fn Seen.is_right(
  self,
  rule: Rule,
  puzzle: Puzzle,
  lengths: [Length],
  limit: TimeLimit,
) -> Bool {
  (every length in @working { lengths.has(length) and works_at(rule, puzzle, length) })
    and (every length in @failing { not works_at(rule, puzzle, length) })
    and every length in lengths {
      if limit.end is none { @working.has(length) or @failing.has(length) }
    }
}

// Says whether the table works at this length, unless time runs out.
fn verdict_at(
  table: wide.Table,
  rule: Rule,
  puzzle: Puzzle,
  length: Length,
  limit: TimeLimit,
) -> Bool? {
  proved require table.rule == rule
  claim if result is some(works) {
    works == works_at(rule, puzzle, length)
  } else {
    limit.end is not none
  }

  run = endings.find(table, length, puzzle.deadline.tick(length), limit) catch _ { return none }
  check_run(rule, puzzle, length, run) catch _ { return false }
  true
}
