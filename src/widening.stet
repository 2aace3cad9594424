// Adds more lengths to an accepted table's list, by running each of them.
import cores
import ./puzzle { Length, Lengths, Puzzle, Span }
import ./rules { Rule }
import ./solution { Flaw, Solution, works_at }
import ./time_limit { OutOfTime, TimeLimit }
import ./waves { WaveSize, is_before }
import ./wide

// This many lengths keep every core busy, and are quick to abandon when time runs out.
const wave_size = WaveSize { lengths: 192 }

// A solution with more lengths, and those that it left out.
pub data Widening { solution: Solution, failing: List<Length>, unfinished: List<Length> }

// `wider` has gained lengths only from `more`, and with no time limit, all of those that work.
pub spec fn is_widening(wider: Solution, first: Solution, more: Lengths, limit: TimeLimit) -> Bool {
  wider.extends(first) and every length: Length {
    (not wider.puzzle.lengths.has(length) or first.puzzle.lengths.has(length) or more.has(length))
      and if limit.end is none and more.has(length) and works_at(wider.rule, wider.puzzle, length) {
        wider.puzzle.lengths.has(length)
      }
  }
}

// Adds those of these lengths that the table is seen to work at, before time runs out.
pub fn widen(checked: Solution, more: Lengths, limit: TimeLimit) -> Widening {
  claim is_widening(result.solution, checked, more, limit)

  // Each length that's left out has just one reason, and is said to fail only if it does.
  claim every length: Length {
    if more.has(length) and not result.solution.puzzle.lengths.has(length) {
      result.failing.has(length) != result.unfinished.has(length)
    } else {
      not result.failing.has(length) and not result.unfinished.has(length)
    }
  }

  claim every length in result.failing { not works_at(checked.rule, checked.puzzle, length) }
  claim if limit.end is none { result.unfinished.is_empty() }

  tally = sort_out(checked.rule, checked.puzzle, more.missing_from(checked.puzzle.lengths), limit)
  lengths =
    Lengths.of(checked.puzzle.lengths.spans + tally.working.map(length => Span.only(length)))
  prove every length: Length {
    lengths.has(length) == (checked.puzzle.lengths.has(length) or tally.working.has(length))
  }

  prove every length: Length {
    if lengths.has(length) { works_at(checked.rule, checked.puzzle, length) }
  }

  solution = Solution.new(checked.rule, Puzzle { ..checked.puzzle, lengths })
  Widening { solution, failing: tally.failing, unfinished: tally.unfinished }
}

type Tally { working: List<Length> = [], failing: List<Length> = [], unfinished: List<Length> = [] }

spec fn Tally.has(self, length: Length) -> Bool {
  @working.has(length) or @failing.has(length) or @unfinished.has(length)
}

// Each length that it has is in just one list, which is true of it.
spec fn Tally.is_right(self, rule: Rule, puzzle: Puzzle, limit: TimeLimit) -> Bool {
  (every length in @working { works_at(rule, puzzle, length) })
    and (every length in @failing { not works_at(rule, puzzle, length) })
    and every length in @unfinished {
      limit.end is not none and not @working.has(length) and not @failing.has(length)
    }
}

// Unlike a check, it goes on past a flaw, so it runs a wave's doubts side by side.
fn sort_out(rule: Rule, puzzle: Puzzle, lengths: [Length], limit: TimeLimit) -> Tally {
  claim result.is_right(rule, puzzle, limit)
  claim every length: Length { result.has(length) == lengths.has(length) }

  if lengths.is_empty() { return Tally {} }
  (table, list) = (wide.WideTable.new(rule), Lengths.of(lengths.map(length => Span.only(length))))
  prove every length: Length { list.has(length) == lengths.has(length) }
  var tally = Tally {}, next: Length? = list.shortest()
  while next is some(first) and not limit.is_reached() {
    invariant tally.is_right(rule, puzzle, limit) and if next is some(length) { list.has(length) }
    invariant every length: Length {
      tally.has(length) == (list.has(length) and is_before(length, next))
    }

    wave = waves.survey_from(first, list, wave_size, table, puzzle, limit)
    verdicts: List<Bool?> = cores.map(wave.lengths, length => {
      if wave.doubts.has(length) { verdict_at(table, puzzle, length, limit) } else { true }
    })

    prove every at, length in wave.lengths {
      if verdicts[at] is some(works) {
        works == works_at(rule, puzzle, length)
      } else {
        limit.end is not none
      }
    }

    for at, length in wave.lengths {
      invariant tally.is_right(rule, puzzle, limit)
      invariant every other: Length {
        tally.has(other) == ((list.has(other) and other < first) or wave.lengths[..at].has(other))
      }

      match verdicts[at] {
        some(true) => tally.working.push(length)
        some(false) => tally.failing.push(length)
        none => tally.unfinished.push(length)
      }
    }

    next = wave.next
  }

  if next is some(first) {
    tally.unfinished += lengths.filter(length => length >= first)
  }

  tally
}

// Says whether the table works at this length, unless time runs out.
fn verdict_at(table: wide.WideTable, puzzle: Puzzle, length: Length, limit: TimeLimit) -> Bool? {
  claim if result is some(works) {
    works == works_at(table.rule, puzzle, length)
  } else {
    limit.end is not none
  }

  waves.run_alone(table, puzzle, length, limit) catch e {
    match e {
      Flaw(_) => false
      OutOfTime(_) => none
    }
  }
}
