// Runs the given entries by themselves, as --check does. If they need nothing filled in, that
// settles a request, and far sooner than a search could step its chains.
import ./answer { Answer }
import ./chain { flashes_together, state_at }
import ./checker { Check }
import ./puzzle { Puzzle }
import ./reasons { is_impossible }
import ./rules { Rule, blank }
import ./signals
import ./solution { Flaw, works_at }
import ./survey
import ./time_limit { OutOfTime, TimeLimit }

// A chain that outlasts a survey may never end. So it gets only this many more ticks for each round
// that the search has had, and its next try comes after as many rounds again.
const ticks_per_round = 1 << 12

// It has no next round once the entries have turned out to need another.
pub type Trial { pub readonly check: Check, next_round: Int? }

pub fn Trial.new(given: Rule, puzzle: Puzzle) -> Trial {
  claim result.check.rule == given and result.check.puzzle == puzzle

  Trial { check: Check.new(given, puzzle), next_round: 0 }
}

// Takes its turn in this round of a search.
pub fn Trial.run(edit self, round: Int, limit: TimeLimit) -> Answer? {
  claim @check.rule == old @check.rule and @check.puzzle == old @check.puzzle
  claim if result is some(answer) { answer.is_right(@check.rule, @check.puzzle) }

  if round < try @next_round { return none }
  max_ticks = survey.max_ticks_per_cell * @check.puzzle.lengths.longest() + ticks_per_round * round
  has_moved_on = @check.run_wave(limit, max_ticks) catch e {
    Flaw(flaw) = e else return none  // It's for the search to stop when time runs out.
    if flaw.run.ending is not :missing(_) {
      proof flaw_rules_out_all(@check.rule, @check.puzzle, flaw)
      return :impossible
    }

    @next_round = none
    return none
  }

  if not has_moved_on { @next_round = 2 * round }
  :solved(try @check.solution())
}

// A chain that goes wrong with no entry missing does so whatever the other entries are.
proof fn flaw_rules_out_all(given: Rule, puzzle: Puzzle, flaw: Flaw) {
  require flaw.is_in(given, puzzle), flaw.run.ending is not :missing(_)
  claim is_impossible(given, puzzle)

  prove every rule: Rule {
    if rule.keeps(given) { not works_at(rule, puzzle, flaw.length) }
  } by {
    prove every tick in 1..=puzzle.deadline.tick(flaw.length) {
      if flashes_together(rule, flaw.length, tick) { flashes_together(given, flaw.length, tick) }
    } by {
      flashes_without_help(rule, given, flaw, puzzle.deadline.tick(flaw.length), tick)
    }
  }
}

proof fn flashes_without_help(rule: Rule, given: Rule, flaw: Flaw, deadline: Int, flash_tick: Int) {
  require rule.keeps(given), flaw.run.is_of(given, flaw.length, deadline)
  require flaw.run.ending is not :missing(_)
  require 1 <= flash_tick <= deadline, flashes_together(rule, flaw.length, flash_tick)
  claim flashes_together(given, flaw.length, flash_tick)

  Flaw { length, run } = flaw
  prove every tick in 0..=flash_tick {
    every cell in 1..=length {
      if tick <= run.tick or run.ending is :repeats(_) {
        state_at(rule, length, tick, cell) == state_at(given, length, tick, cell)
      }
    }
  } by {
    if run.ending is :repeats(first) { signals.waits_forever(given, length, first, run.tick, tick) }
    keeps_cell(rule, given, length, tick, cell)
  }
}

// A cell that needed no missing entry is the same with more entries.
proof fn keeps_cell(rule: Rule, given: Rule, length: Int, tick: Int, cell: Int) {
  require rule.keeps(given), 0 <= tick, state_at(given, length, tick, cell) != blank
  decreases tick
  claim state_at(rule, length, tick, cell) == state_at(given, length, tick, cell)

  if tick > 0 and 1 <= cell <= length {
    keeps_cell(rule, given, length, tick - 1, cell - 1)
    keeps_cell(rule, given, length, tick - 1, cell)
    keeps_cell(rule, given, length, tick - 1, cell + 1)
  }
}
