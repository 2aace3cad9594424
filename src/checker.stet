// Runs a table at every length, shortest first. The command accepts a table only after this.
import ./endings
import ./puzzle { Length, Puzzle }
import ./rules { Rule }
import ./solution { Flaw, Solution, check_run, plain_check, solves, works_at }
import ./survey
import ./time_limit { OutOfTime, TimeLimit }
import ./wide

// Lengths are surveyed in waves of a similar size, so a short chain's flaw is found at once.
pub const max_wave_ratio = 4
const max_wave_cells = 1 << 20

// Takes as long as it needs.
pub fn check(rule: Rule, puzzle: Puzzle) -> Solution {
  claim succeeds == solves(rule, puzzle)
  claim if succeeds { result.rule == rule and result.puzzle == puzzle }

  // It names the shortest chain that fails, as the plain check does.
  tested claim same as plain_check

  check_within(rule, puzzle, time_limit.unlimited) catch OutOfTime(_) { panic("it has no limit") }
}

pub fn check_within(rule: Rule, puzzle: Puzzle, limit: TimeLimit) -> Solution {
  claim if succeeds { result.rule == rule and result.puzzle == puzzle }
  claim if fails OutOfTime(_) { limit.has_run_out() }
  claim if fails Flaw(flaw) { flaw.is_in(rule, puzzle) }

  var underway = Check.new(rule, puzzle)
  loop {
    invariant underway.rule == rule and underway.puzzle == puzzle

    if underway.solution() is some(checked) { return checked }
    _ = underway.run_wave(limit, max_ticks: Int.max_value())
  }
}

// A check that's under way.
pub type Check {
  pub readonly rule: Rule,
  pub readonly puzzle: Puzzle,
  pub readonly next: Length?,
  table: wide.Table,
}
  claim @table.rule == @rule and if @next is some(length) { @puzzle.lengths.has(length) }
  // The table works at every length that the earlier waves had.
  claim every length: Length {
    if @puzzle.lengths.has(length) and is_before(length, @next) { works_at(@rule, @puzzle, length) }
  }

pub fn Check.new(rule: Rule, puzzle: Puzzle) -> Check {
  claim result.rule == rule and result.puzzle == puzzle

  Check { rule, puzzle, next: puzzle.lengths.shortest(), table: wide.Table.new(rule) }
}

// Returns none while there are lengths to go.
pub fn Check.solution(self) -> Solution? {
  claim if result is some(checked) { checked.rule == @rule and checked.puzzle == @puzzle }

  if @next is none { Solution.new(@rule, @puzzle) } else { none }
}

// Runs a length by itself only if a survey didn't see it work. If one needs more ticks than these,
// it returns false, and the wave is still to do.
pub fn Check.run_wave(edit self, limit: TimeLimit, max_ticks: Int) -> Bool {
  claim @rule == old @rule and @puzzle == old @puzzle
  claim if fails OutOfTime(_) { limit.has_run_out() }
  claim if fails Flaw(flaw) { flaw.is_in(@rule, @puzzle) }

  first = @next else return true
  var next = @next, wave = List<Length>(), cells = 0
  while cells < max_wave_cells and next is some(length) and length <= max_wave_ratio * first {
    invariant if next is some(other) { @puzzle.lengths.has(other) }
    invariant every other in wave { @puzzle.lengths.has(other) }
    invariant every other: Length {
      if @puzzle.lengths.has(other) and is_before(other, next) {
        wave.has(other) or works_at(@rule, @puzzle, other)
      }
    }

    wave.push(length)
    cells += length
    next = @puzzle.lengths.after(length)
  }

  doubts = survey.doubtful(@table, @puzzle, wave, limit)
  for at, length in doubts {
    invariant every other in doubts[..at] { works_at(@rule, @puzzle, other) }

    deadline = @puzzle.deadline.tick(length)
    run = endings.find(@table, length, min(deadline, max_ticks), limit)
    if run.ending is :late and max_ticks < deadline { return false }
    check_run(@rule, @puzzle, length, run)
  }

  @next = next
  true
}

spec fn is_before(length: Int, next: Length?) -> Bool {
  if next is some(first) { length < first } else { true }
}
