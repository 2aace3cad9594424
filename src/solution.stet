// What it means for a table to work, and the plain check that follows that word for word.
import ./chain { Run }
import ./proofs/signals
import ./puzzle { Length, Puzzle }
import ./rules { Rule }

// Nothing can be accepted without one of these.
pub type Solution { pub readonly rule: Rule, pub readonly puzzle: Puzzle }
  claim solves(@rule, @puzzle)

pub fn Solution.new(rule: Rule, puzzle: Puzzle) -> Solution {
  proved require solves(rule, puzzle)
  claim result.rule == rule and result.puzzle == puzzle

  Solution { rule, puzzle }
}

pub spec fn solves(rule: Rule, puzzle: Puzzle) -> Bool {
  every span in puzzle.lengths.spans {
    every length in span.first..=span.last { works_at(rule, puzzle, length) }
  }
}

pub spec fn works_at(rule: Rule, puzzle: Puzzle, length: Int) -> Bool {
  deadline = puzzle.deadline.per_cell * length + puzzle.deadline.extra
  any tick in 1..=deadline {
    chain.flashes_together(rule, length, tick) and (tick == deadline or not puzzle.is_exact)
  }
}

pub spec fn is_answer(rule: Rule, given: Rule, puzzle: Puzzle) -> Bool {
  rule.keeps(given) and solves(rule, puzzle)
}

pub spec fn is_impossible(given: Rule, puzzle: Puzzle) -> Bool {
  every rule: Rule { not is_answer(rule, given, puzzle) }
}

// It has the other's table, timing and lengths, and perhaps more lengths.
pub spec fn Solution.extends(self, first: Solution) -> Bool {
  @rule == first.rule
    and @puzzle.deadline == first.puzzle.deadline
    and @puzzle.is_exact == first.puzzle.is_exact
    and every length: Int {
      if first.puzzle.lengths.has(length) { @puzzle.lengths.has(length) }
    }
}

// The shortest chain that a table fails on.
pub data Flaw { length: Length, run: Run }

// The table fails at that length, and the run ends as it says. So it never goes on past a repeated
// row, or names a false one.
pub spec fn Flaw.is_in(self, rule: Rule, puzzle: Puzzle) -> Bool {
  puzzle.lengths.has(@length)
    and not works_at(rule, puzzle, @length)
    and @run.is_of(rule, @length, puzzle.deadline.tick(@length))
}

// Runs every chain a cell at a time. The tests compare `checker.check` with this.
pub fn plain_check(rule: Rule, puzzle: Puzzle) -> Solution {
  claim succeeds == solves(rule, puzzle)
  claim if succeeds { result.rule == rule and result.puzzle == puzzle }

  for span in puzzle.lengths.spans {
    for length in span.first..span.last + 1 {
      run = chain.run(rule, length, puzzle.deadline.tick(length))
      check_run(proof_only(rule), puzzle, length, run)
    }
  }

  Solution { rule, puzzle }
}

// Fails unless the run is one that works.
pub fn check_run(rule: ProofOnly<Rule>, puzzle: Puzzle, length: Length, run: Run) {
  proved require run.is_of(rule, length, puzzle.deadline.tick(length))
  claim succeeds == works_at(rule, puzzle, length)
  claim if fails flaw { flaw == Flaw { length, run } }

  deadline = puzzle.deadline.tick(length)
  proof signals.run_finds_flash(rule, length, deadline, run)
  if run.ending is not :together or (puzzle.is_exact and run.tick < deadline) {
    fail Flaw { length, run }
  }
}
