// A table is accepted only here, by running it at every length.
import cores
import ./chain { Run }
import ./endings
import ./puzzle { Length, Lengths, Puzzle, Span }
import ./rules { Rule }
import ./signals
import ./survey
import ./time_limit { OutOfTime, TimeLimit }
import ./wide

pub type Solution { pub readonly rule: Rule, pub readonly puzzle: Puzzle }
  claim solves(@rule, @puzzle)

pub spec fn solves(rule: Rule, puzzle: Puzzle) -> Bool {
  every span in puzzle.lengths.spans {
    every length in span.first..=span.last { works_at(rule, puzzle, length) }
  }
}

pub spec fn works_at(rule: Rule, puzzle: Puzzle, length: Int) -> Bool {
  deadline = puzzle.deadline.per_cell * length + puzzle.deadline.extra
  any tick in 1..=deadline {
    chain.flashes_together(rule, length, tick) and (tick == deadline or not puzzle.is_exact)
  }
}

// The shortest chain that a table fails on.
pub data Flaw { length: Length, run: Run }

pub spec fn Flaw.is_in(self, rule: Rule, puzzle: Puzzle) -> Bool {
  puzzle.lengths.has(@length)
    and not works_at(rule, puzzle, @length)
    and @run.is_of(rule, @length, puzzle.deadline.tick(@length))
}

// Runs every chain a cell at a time. The tests compare `check` with this.
pub fn plain_check(rule: Rule, puzzle: Puzzle) -> Solution {
  claim succeeds == solves(rule, puzzle)
  claim if succeeds { result.rule == rule and result.puzzle == puzzle }

  for span in puzzle.lengths.spans {
    for length in span.first..span.last + 1 {
      check_run(rule, puzzle, length, chain.run(rule, length, puzzle.deadline.tick(length)))
    }
  }

  Solution { rule, puzzle }
}

fn check_run(rule: Rule, puzzle: Puzzle, length: Length, run: Run) {
  proved require run.is_of(rule, length, puzzle.deadline.tick(length))
  claim succeeds == works_at(rule, puzzle, length)
  claim if fails flaw { flaw == Flaw { length, run } }

  deadline = puzzle.deadline.tick(length)
  proof signals.run_finds_flash(rule, length, deadline, run)
  if run.ending is not :together or (puzzle.is_exact and run.tick < deadline) {
    fail Flaw { length, run }
  }
}

// Lengths are surveyed in waves of a similar size, so a short chain's flaw is found at once.
const max_wave_ratio = 4
const max_wave_cells = 1 << 20

// Takes as long as it needs.
pub fn check(rule: Rule, puzzle: Puzzle) -> Solution {
  claim succeeds == solves(rule, puzzle)
  claim if succeeds { result.rule == rule and result.puzzle == puzzle }

  // It names the shortest chain that fails, as the plain check does.
  tested claim same as plain_check

  check_within(rule, puzzle, time_limit.unlimited) catch OutOfTime(_) { panic("it has no limit") }
}

pub fn check_within(rule: Rule, puzzle: Puzzle, limit: TimeLimit) -> Solution {
  claim if succeeds { result.rule == rule and result.puzzle == puzzle }
  claim if fails OutOfTime(_) { limit.has_run_out() }
  claim if fails Flaw(flaw) {
    puzzle.lengths.has(flaw.length) and not works_at(rule, puzzle, flaw.length)
  }

  // A rejected run ends as it says. So it never goes on past a repeated row, or names a false one.
  claim if fails Flaw(flaw) {
    flaw.run.is_of(rule, flaw.length, puzzle.deadline.tick(flaw.length))
  }

  var underway = Check.new(rule, puzzle)
  loop {
    invariant underway.rule == rule and underway.puzzle == puzzle

    if underway.solution() is some(checked) { return checked }
    _ = underway.run_wave(limit, max_ticks: Int.max_value())
  }
}

// A check that's under way.
pub type Check {
  pub readonly rule: Rule,
  pub readonly puzzle: Puzzle,
  pub readonly next: Length?,
  table: wide.Table,
}
  claim @table.rule == @rule and if @next is some(length) { @puzzle.lengths.has(length) }
  // The table works at every length that the earlier waves had.
  claim every length: Length {
    if @puzzle.lengths.has(length) and is_before(length, @next) { works_at(@rule, @puzzle, length) }
  }

pub fn Check.new(rule: Rule, puzzle: Puzzle) -> Check {
  claim result.rule == rule and result.puzzle == puzzle

  Check { rule, puzzle, next: puzzle.lengths.shortest(), table: wide.Table.new(rule) }
}

// Returns none while there are lengths to go.
pub fn Check.solution(self) -> Solution? {
  claim if result is some(checked) { checked.rule == @rule and checked.puzzle == @puzzle }

  if @next is none { Solution { rule: @rule, puzzle: @puzzle } } else { none }
}

// Runs a length by itself only if a survey didn't see it work. If one needs more ticks than these,
// it returns false, and the wave is still to do.
pub fn Check.run_wave(edit self, limit: TimeLimit, max_ticks: Int) -> Bool {
  claim @rule == old @rule and @puzzle == old @puzzle
  claim if fails OutOfTime(_) { limit.has_run_out() }
  claim if fails Flaw(flaw) { flaw.is_in(@rule, @puzzle) }

  first = @next else return true
  var next = @next, wave = List<Length>(), cells = 0
  while cells < max_wave_cells and next is some(length) and length <= max_wave_ratio * first {
    invariant if next is some(other) { @puzzle.lengths.has(other) }
    invariant every other in wave { @puzzle.lengths.has(other) }
    invariant every other: Length {
      if @puzzle.lengths.has(other) and is_before(other, next) {
        wave.has(other) or works_at(@rule, @puzzle, other)
      }
    }

    wave.push(length)
    cells += length
    next = @puzzle.lengths.after(length)
  }

  doubts = survey.doubtful(@table, @puzzle, wave, limit)
  for at, length in doubts {
    invariant every other in doubts[..at] { works_at(@rule, @puzzle, other) }

    deadline = @puzzle.deadline.tick(length)
    run = endings.find(@table, length, min(deadline, max_ticks), limit)
    if run.ending is :late and max_ticks < deadline { return false }
    check_run(@rule, @puzzle, length, run)
  }

  @next = next
  true
}

spec fn is_before(length: Int, next: Length?) -> Bool {
  if next is some(first) { length < first } else { true }
}

// It has gained lengths only from `more`, and with no time limit, all of those that work.
pub spec fn Solution.is_widening(self, first: Solution, more: Lengths, limit: TimeLimit) -> Bool {
  @extends(first) and every length: Length {
    (not @puzzle.lengths.has(length) or first.puzzle.lengths.has(length) or more.has(length))
      and if limit.end is none and more.has(length) and works_at(@rule, @puzzle, length) {
        @puzzle.lengths.has(length)
      }
  }
}

// It has the other's table, timing and lengths, and perhaps more lengths.
pub spec fn Solution.extends(self, first: Solution) -> Bool {
  @rule == first.rule
    and @puzzle.deadline == first.puzzle.deadline
    and @puzzle.is_exact == first.puzzle.is_exact
    and every length: Int {
      if first.puzzle.lengths.has(length) { @puzzle.lengths.has(length) }
    }
}

// This many lengths keep every core busy, and are quick to abandon when time runs out.
const lengths_per_round = 192

// A solution with more lengths, and those that it left out.
pub data Widening { solution: Solution, failing: List<Length>, unfinished: List<Length> }

// Adds those of these lengths that the table is seen to work at, before time runs out.
pub fn Solution.widened(self, more: Lengths, limit: TimeLimit) -> Widening {
  claim result.solution.is_widening(self, more, limit)

  // Each length that's left out has just one reason, and is said to fail only if it does.
  claim every length: Length {
    if more.has(length) and not result.solution.puzzle.lengths.has(length) {
      result.failing.has(length) != result.unfinished.has(length)
    } else {
      not result.failing.has(length) and not result.unfinished.has(length)
    }
  }

  claim every length in result.failing { not works_at(@rule, @puzzle, length) }
  claim if limit.end is none { result.unfinished.is_empty() }

  seen = sort_out(@rule, @puzzle, more.missing_from(@puzzle.lengths), limit)
  lengths = Lengths.of(@puzzle.lengths.spans + seen.working.map(length => Span.only(length)))
  prove every length: Length {
    lengths.has(length) == (@puzzle.lengths.has(length) or seen.working.has(length))
  }

  prove every length: Length {
    if lengths.has(length) { works_at(@rule, @puzzle, length) }
  }

  left_out = more.missing_from(lengths)
  Widening {
    solution: Solution { rule: @rule, puzzle: Puzzle { ..@puzzle, lengths } },
    failing: left_out.filter(length => seen.failing.has(length)),
    unfinished: left_out.filter(length => not seen.failing.has(length)),
  }
}

// The lengths whose runs were finished.
type Seen { working: List<Length> = [], failing: Set<Length> = Set() }

// A round's lengths are of a similar size, so a long chain can't use up a short one's time.
fn sort_out(rule: Rule, puzzle: Puzzle, lengths: [Length], limit: TimeLimit) -> Seen {
  claim result.is_right(rule, puzzle, lengths, limit)

  table = wide.Table.new(rule)
  var seen = Seen {}, done: Size = 0
  while done < lengths.size and not limit.is_reached() {
    invariant done <= lengths.size and seen.is_right(rule, puzzle, lengths[..done], limit)

    next = lengths[done..].first_items(lengths_per_round)
    round = next[..next.count(length => length <= max_wave_ratio * next[0])]
    doubts = survey.doubtful(table, puzzle, round, limit)
    verdicts: List<Bool?> = cores.map(round, length => {
      if doubts.has(length) { verdict_at(table, rule, puzzle, length, limit) } else { true }
    })

    prove every at, length in round {
      if verdicts[at] is some(works) {
        works == works_at(rule, puzzle, length)
      } else {
        limit.end is not none
      }
    }

    for at, length in round {
      invariant seen.is_right(rule, puzzle, lengths[..done + at], limit)

      works = verdicts[at] else continue
      if works { seen.working.push(length) } else { seen.failing.add(length) }
    }

    done += round.size
  }

  seen
}

spec fn Seen.is_right(
  self,
  rule: Rule,
  puzzle: Puzzle,
  lengths: [Length],
  limit: TimeLimit,
) -> Bool {
  (every length in @working { lengths.has(length) and works_at(rule, puzzle, length) })
    and (every length in @failing { not works_at(rule, puzzle, length) })
    and every length in lengths {
      if limit.end is none { @working.has(length) or @failing.has(length) }
    }
}

// Says whether the table works at this length, unless time runs out.
fn verdict_at(
  table: wide.Table,
  rule: Rule,
  puzzle: Puzzle,
  length: Length,
  limit: TimeLimit,
) -> Bool? {
  proved require table.rule == rule
  claim if result is some(works) {
    works == works_at(rule, puzzle, length)
  } else {
    limit.end is not none
  }

  run = endings.find(table, length, puzzle.deadline.tick(length), limit) catch _ { return none }
  check_run(rule, puzzle, length, run) catch _ { return false }
  true
}
