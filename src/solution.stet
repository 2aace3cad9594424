// A table is accepted only here, by running it at every length.
import ./chain { Run }
import ./puzzle { Length, Lengths, Puzzle }
import ./rules { Rule }
import ./survey
import ./wide

pub type Solution { pub readonly rule: Rule, pub readonly puzzle: Puzzle }
  tested claim solves(@rule, @puzzle)

pub spec fn solves(rule: Rule, puzzle: Puzzle) -> Bool {
  every span in puzzle.lengths.spans {
    every length in span.first..=span.last { works_at(rule, puzzle, length) }
  }
}

pub spec fn works_at(rule: Rule, puzzle: Puzzle, length: Int) -> Bool {
  deadline = puzzle.deadline.per_cell * length + puzzle.deadline.extra
  any tick in 1..=deadline {
    chain.flashes_together(rule, length, tick) and (tick == deadline or not puzzle.is_exact)
  }
}

// The shortest chain that a table fails on.
pub data Flaw { length: Length, run: Run }

// Runs every chain a cell at a time. A search's table is judged by this one.
pub fn plain_check(rule: Rule, puzzle: Puzzle) -> Solution {
  claim succeeds == solves(rule, puzzle)
  claim if succeeds { result.rule == rule and result.puzzle == puzzle }

  for span in puzzle.lengths.spans {
    for length in span.first..span.last + 1 {
      deadline = puzzle.deadline.tick(length)
      run = chain.run(rule, length, deadline)
      if run.ending is not :together or (puzzle.is_exact and run.tick < deadline) {
        fail Flaw { length, run }
      }
    }
  }

  Solution { rule, puzzle }
}

// Lengths are surveyed in waves of a similar size, so a short chain's flaw is found at once.
const max_wave_ratio = 4
const max_wave_cells = 1 << 20

// Leaves to the plain check only the lengths that a survey didn't see work.
pub fn check(rule: Rule, puzzle: Puzzle) -> Solution {
  tested claim same as plain_check

  table = wide.Table.new(rule)
  var next: Length? = puzzle.lengths.shortest()
  while next is some(first) {
    var wave = List<Length>(), cells = 0
    while cells < max_wave_cells and next is some(length) and length <= max_wave_ratio * first {
      wave.push(length)
      cells += length
      next = puzzle.lengths.after(length)
    }

    for length in survey.doubtful(table, puzzle, wave) {
      _ = plain_check(rule, Puzzle { ..puzzle, lengths: Lengths.only(length) })
    }
  }

  Solution { rule, puzzle }
}
