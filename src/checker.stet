// Runs a table at every length, shortest first. The command accepts a table only after this.
import ./puzzle { Length, Puzzle }
import ./rules { Rule }
import ./solution { Flaw, Solution, plain_check, solves, works_at }
import ./time_limit { OutOfTime, TimeLimit }
import ./waves { WaveSize, is_before }
import ./wide

// A trial runs one wave in each round of a search.
const wave_size = WaveSize { cells: 1 << 20 }

// Takes as long as it needs.
pub fn check(rule: Rule, puzzle: Puzzle) -> Solution {
  claim succeeds == solves(rule, puzzle)
  claim if succeeds { result.rule == rule and result.puzzle == puzzle }

  // It names the shortest chain that fails, as the plain check does.
  tested claim same as plain_check

  check_within(rule, puzzle, time_limit.unlimited) catch OutOfTime(_) { panic("it has no limit") }
}

pub fn check_within(rule: Rule, puzzle: Puzzle, limit: TimeLimit) -> Solution {
  claim if succeeds { result.rule == rule and result.puzzle == puzzle }
  claim if fails OutOfTime(_) { limit.has_run_out() }
  claim if fails Flaw(flaw) { flaw.is_in(rule, puzzle) }

  var underway = Check.new(rule, puzzle)
  loop {
    invariant underway.rule == rule and underway.puzzle == puzzle

    if underway.solution() is some(checked) { return checked }
    _ = underway.run_wave(limit, max_ticks: Int.max_value())
  }
}

// A check that's under way.
pub type Check {
  pub readonly rule: Rule,
  pub readonly puzzle: Puzzle,
  pub readonly next: Length?,
  table: wide.WideTable,
}
  claim @table.rule == @rule and if @next is some(length) { @puzzle.lengths.has(length) }
  // The table works at every length that the earlier waves had.
  claim every length: Length {
    if @puzzle.lengths.has(length) and is_before(length, @next) { works_at(@rule, @puzzle, length) }
  }

pub fn Check.new(rule: Rule, puzzle: Puzzle) -> Check {
  claim result.rule == rule and result.puzzle == puzzle

  Check { rule, puzzle, next: puzzle.lengths.shortest(), table: wide.WideTable.new(rule) }
}

// Returns none while there are lengths to go.
pub fn Check.solution(self) -> Solution? {
  claim if result is some(checked) { checked.rule == @rule and checked.puzzle == @puzzle }

  if @next is none { Solution.new(@rule, @puzzle) } else { none }
}

// Stops at the wave's first flaw. If a chain needs more ticks than these, it returns false, and the
// wave is still to do.
pub fn Check.run_wave(edit self, limit: TimeLimit, max_ticks: Int) -> Bool {
  claim @rule == old @rule and @puzzle == old @puzzle
  claim if fails OutOfTime(_) { limit.has_run_out() }
  claim if fails Flaw(flaw) { flaw.is_in(@rule, @puzzle) }

  first = @next else return true
  wave = waves.survey_from(first, @puzzle.lengths, wave_size, @table, @puzzle, limit)
  for at, length in wave.doubts {
    invariant every other in wave.doubts[..at] { works_at(@rule, @puzzle, other) }

    if not waves.run_alone(@table, @puzzle, length, limit, max_ticks) { return false }
  }

  @next = wave.next
  true
}
