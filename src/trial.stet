// Runs the given entries by themselves, as --check does. If they need nothing filled in, that
// settles a request, and far sooner than a search could step its chains.
part proofs/trial

import ./answer { Answer }
import ./chain { flashes_together, state_at }
import ./checker { Check }
import ./proofs/signals
import ./puzzle { Puzzle }
import ./rules { Rule, blank }
import ./solution { Flaw, is_impossible, works_at }
import ./survey
import ./time_limit { OutOfTime, TimeLimit }

// A chain that outlasts a survey may never end. So it gets only this many more ticks for each round
// that the search has had, and its next try comes after as many rounds again.
const ticks_per_round = 1 << 12

// It has no next round once the entries have turned out to need another.
pub type Trial { pub readonly check: Check, next_round: Int? }

pub fn Trial.new(given: Rule, puzzle: Puzzle) -> Trial {
  claim result.check.rule == given and result.check.puzzle == puzzle

  Trial { check: Check.new(given, puzzle), next_round: 0 }
}

// Takes its turn in this round of a search.
pub fn Trial.run(edit self, round: Int, limit: TimeLimit) -> Answer? {
  claim @check.rule == old @check.rule and @check.puzzle == old @check.puzzle
  claim if result is some(answer) { answer.is_right(@check.rule, @check.puzzle) }

  if round < try @next_round { return none }
  max_ticks = survey.max_ticks_per_cell * @check.puzzle.lengths.longest() + ticks_per_round * round
  has_moved_on = @check.run_wave(limit, max_ticks) catch e {
    Flaw(flaw) = e else return none  // It's for the search to stop when time runs out.
    if flaw.run.ending is not :missing(_) {
      proof flaw_rules_out_all(@check.rule, @check.puzzle, flaw)
      return :impossible
    }

    @next_round = none
    return none
  }

  if not has_moved_on { @next_round = 2 * round }
  :solved(try @check.solution())
}
