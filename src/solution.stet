// A table is accepted only here, by running it at every length.
import ./chain { Run }
import ./puzzle { Length, Puzzle }
import ./rules { Rule }

pub type Solution { pub readonly rule: Rule, pub readonly puzzle: Puzzle }
  claim solves(@rule, @puzzle)

pub spec fn solves(rule: Rule, puzzle: Puzzle) -> Bool {
  every span in puzzle.lengths.spans {
    every length in span.first..=span.last { works_at(rule, puzzle, length) }
  }
}

spec fn works_at(rule: Rule, puzzle: Puzzle, length: Int) -> Bool {
  deadline = puzzle.deadline.per_cell * length + puzzle.deadline.extra
  any tick in 1..=deadline {
    chain.flashes_together(rule, length, tick) and (tick == deadline or not puzzle.is_exact)
  }
}

// The shortest chain that a table fails on.
pub data Flaw { length: Length, run: Run }

pub fn check(rule: Rule, puzzle: Puzzle) -> Solution {
  claim succeeds == solves(rule, puzzle)
  claim if succeeds { result.rule == rule and result.puzzle == puzzle }

  for span in puzzle.lengths.spans {
    for length in span.first..span.last + 1 {
      deadline = puzzle.deadline.tick(length)
      run = chain.run(rule, length, deadline)
      if run.ending is not :together or (puzzle.is_exact and run.tick < deadline) {
        fail Flaw { length, run }
      }
    }
  }

  Solution { rule, puzzle }
}
