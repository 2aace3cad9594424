// A table is accepted only here, by running it at every length.
import ./chain { Run }
import ./puzzle { Length, Lengths, Puzzle }
import ./rules { Rule }
import ./survey
import ./wide

pub type Solution { pub readonly rule: Rule, pub readonly puzzle: Puzzle }
  tested claim solves(@rule, @puzzle)

pub spec fn solves(rule: Rule, puzzle: Puzzle) -> Bool {
  every span in puzzle.lengths.spans {
    every length in span.first..=span.last { works_at(rule, puzzle, length) }
  }
}

spec fn works_at(rule: Rule, puzzle: Puzzle, length: Int) -> Bool {
  deadline = puzzle.deadline.per_cell * length + puzzle.deadline.extra
  any tick in 1..=deadline {
    chain.flashes_together(rule, length, tick) and (tick == deadline or not puzzle.is_exact)
  }
}

// The shortest chain that a table fails on.
pub data Flaw { length: Length, run: Run }

// Runs every chain a cell at a time. A search's table is judged by this one.
pub fn plain_check(rule: Rule, puzzle: Puzzle) -> Solution {
  claim succeeds == solves(rule, puzzle)
  claim if succeeds { result.rule == rule and result.puzzle == puzzle }

  for span in puzzle.lengths.spans {
    for length in span.first..span.last + 1 {
      deadline = puzzle.deadline.tick(length)
      run = chain.run(rule, length, deadline)
      if run.ending is not :together or (puzzle.is_exact and run.tick < deadline) {
        fail Flaw { length, run }
      }
    }
  }

  Solution { rule, puzzle }
}

// Lengths are surveyed in waves that grow to this many cells, so an early flaw is found at once.
const first_wave_cells = 64
const max_wave_cells = 1 << 20

pub fn check(rule: Rule, puzzle: Puzzle) -> Solution {
  tested claim same as plain_check

  table = wide.Table.new(rule)
  var next: Length? = puzzle.lengths.shortest(), wave_cells = first_wave_cells
  while next is not none {
    var wave = List<Length>(), cells = 0
    while cells < wave_cells and next is some(length) {
      wave.push(length)
      cells += length
      next = puzzle.lengths.after(length)
    }

    for length in survey.doubtful(table, puzzle, wave) {
      _ = plain_check(rule, Puzzle { ..puzzle, lengths: Lengths.only(length) })
    }

    wave_cells = min(16 * wave_cells, max_wave_cells)
  }

  Solution { rule, puzzle }
}
