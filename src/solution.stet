// A table is accepted only here, by running it at every length.
import cores
import ./chain { Run }
import ./endings
import ./puzzle { Length, Lengths, Puzzle, Span }
import ./rules { Rule }
import ./signals
import ./survey
import ./time_limit { OutOfTime, TimeLimit }
import ./wide

pub type Solution { pub readonly rule: Rule, pub readonly puzzle: Puzzle }
  claim solves(@rule, @puzzle)

pub spec fn solves(rule: Rule, puzzle: Puzzle) -> Bool {
  every span in puzzle.lengths.spans {
    every length in span.first..=span.last { works_at(rule, puzzle, length) }
  }
}

pub spec fn works_at(rule: Rule, puzzle: Puzzle, length: Int) -> Bool {
  deadline = puzzle.deadline.per_cell * length + puzzle.deadline.extra
  any tick in 1..=deadline {
    chain.flashes_together(rule, length, tick) and (tick == deadline or not puzzle.is_exact)
  }
}

// The shortest chain that a table fails on.
pub data Flaw { length: Length, run: Run }

// Runs every chain a cell at a time. The tests compare `check` with this.
pub fn plain_check(rule: Rule, puzzle: Puzzle) -> Solution {
  claim succeeds == solves(rule, puzzle)
  claim if succeeds { result.rule == rule and result.puzzle == puzzle }

  for span in puzzle.lengths.spans {
    for length in span.first..span.last + 1 {
      check_run(rule, puzzle, length, chain.run(rule, length, puzzle.deadline.tick(length)))
    }
  }

  Solution { rule, puzzle }
}

fn check_run(rule: Rule, puzzle: Puzzle, length: Length, run: Run) {
  proved require run.is_of(rule, length, puzzle.deadline.tick(length))
  claim succeeds == works_at(rule, puzzle, length)
  claim if fails flaw { flaw == Flaw { length, run } }

  deadline = puzzle.deadline.tick(length)
  proof signals.run_finds_flash(rule, length, deadline, run)
  if run.ending is not :together or (puzzle.is_exact and run.tick < deadline) {
    fail Flaw { length, run }
  }
}

// Lengths are surveyed in waves of a similar size, so a short chain's flaw is found at once.
const max_wave_ratio = 4
const max_wave_cells = 1 << 20

// Takes as long as it needs.
pub fn check(rule: Rule, puzzle: Puzzle) -> Solution {
  claim succeeds == solves(rule, puzzle)
  claim if succeeds { result.rule == rule and result.puzzle == puzzle }

  // It names the shortest chain that fails, as the plain check does.
  tested claim same as plain_check

  check_within(rule, puzzle, time_limit.unlimited) catch OutOfTime(_) { panic("it has no limit") }
}

// Runs a length by itself only if a survey didn't see it work.
pub fn check_within(rule: Rule, puzzle: Puzzle, limit: TimeLimit) -> Solution {
  claim if succeeds { result.rule == rule and result.puzzle == puzzle }
  claim if fails OutOfTime(_) { limit.has_run_out() }
  claim if fails Flaw(flaw) {
    puzzle.lengths.has(flaw.length) and not works_at(rule, puzzle, flaw.length)
  }

  // A rejected run ends as it says. So it never goes on past a repeated row, or names a false one.
  claim if fails Flaw(flaw) {
    flaw.run.is_of(rule, flaw.length, puzzle.deadline.tick(flaw.length))
  }

  table = wide.Table.new(rule)
  var next: Length? = puzzle.lengths.shortest()
  while next is some(first) {
    invariant if next is some(length) { puzzle.lengths.has(length) }

    // The table works at every length that the earlier waves had.
    invariant every length: Length {
      if puzzle.lengths.has(length) and is_before(length, next) { works_at(rule, puzzle, length) }
    }

    var wave = List<Length>(), cells = 0
    while cells < max_wave_cells and next is some(length) and length <= max_wave_ratio * first {
      invariant every other in wave { puzzle.lengths.has(other) }
      invariant every other: Length {
        if puzzle.lengths.has(other) and is_before(other, next) {
          wave.has(other) or works_at(rule, puzzle, other)
        }
      }

      wave.push(length)
      cells += length
      next = puzzle.lengths.after(length)
    }

    doubts = survey.doubtful(table, puzzle, wave, limit)
    for at, length in doubts {
      invariant every other in doubts[..at] { works_at(rule, puzzle, other) }

      run = endings.find(table, length, puzzle.deadline.tick(length), limit)
      check_run(rule, puzzle, length, run)
    }
  }

  Solution { rule, puzzle }
}

spec fn is_before(length: Int, next: Length?) -> Bool {
  if next is some(first) { length < first } else { true }
}

// It has gained lengths only from `more`, and with no time limit, all of those that work.
pub spec fn Solution.is_widening(self, first: Solution, more: Lengths, limit: TimeLimit) -> Bool {
  @extends(first) and every length: Length {
    (not @puzzle.lengths.has(length) or first.puzzle.lengths.has(length) or more.has(length))
      and if limit.end is none and more.has(length) and works_at(@rule, @puzzle, length) {
        @puzzle.lengths.has(length)
      }
  }
}

// It has the other's table, timing and lengths, and perhaps more lengths.
pub spec fn Solution.extends(self, first: Solution) -> Bool {
  @rule == first.rule
    and @puzzle.deadline == first.puzzle.deadline
    and @puzzle.is_exact == first.puzzle.is_exact
    and every length: Int {
      if first.puzzle.lengths.has(length) { @puzzle.lengths.has(length) }
    }
}

// This many lengths keep every core busy, and are quick to abandon when time runs out.
const lengths_per_round = 192

// Adds those of these lengths that the table is seen to work at, before time runs out.
pub fn Solution.widened(self, more: Lengths, limit: TimeLimit) -> Solution {
  claim result.is_widening(self, more, limit)

  gained = working(@rule, @puzzle, more.missing_from(@puzzle.lengths), limit)
  lengths = Lengths.of(@puzzle.lengths.spans + gained.map(length => Span.only(length)))
  prove every length: Length {
    lengths.has(length) == (@puzzle.lengths.has(length) or gained.has(length))
  }

  prove every length: Length {
    if lengths.has(length) { works_at(@rule, @puzzle, length) }
  }

  Solution { rule: @rule, puzzle: Puzzle { ..@puzzle, lengths } }
}

// Returns those of these lengths that it sees work.
fn working(rule: Rule, puzzle: Puzzle, lengths: [Length], limit: TimeLimit) -> List<Length> {
  claim picks_out(rule, puzzle, lengths, limit, result)

  table = wide.Table.new(rule)
  var seen = List<Length>(), done: Size = 0
  while done < lengths.size and not limit.is_reached() {
    invariant done <= lengths.size and picks_out(rule, puzzle, lengths[..done], limit, seen)

    round = lengths[done..].first_items(lengths_per_round)
    doubts = survey.doubtful(table, puzzle, round, limit)
    verdicts = cores.map(round, length => {
      not doubts.has(length) or is_seen_to_work(table, rule, puzzle, length, limit)
    })

    prove every at, length in round {
      if verdicts[at] { works_at(rule, puzzle, length) }
    }

    prove every at, length in round {
      if limit.end is none and works_at(rule, puzzle, length) { verdicts[at] }
    }

    for at, length in round {
      invariant picks_out(rule, puzzle, lengths[..done + at], limit, seen)

      if verdicts[at] { seen.push(length) }
    }

    done += round.size
  }

  seen
}

spec fn picks_out(
  rule: Rule,
  puzzle: Puzzle,
  lengths: [Length],
  limit: TimeLimit,
  seen: [Length],
) -> Bool {
  (every length in seen { lengths.has(length) and works_at(rule, puzzle, length) })
    and every length in lengths {
      if limit.end is none and works_at(rule, puzzle, length) { seen.has(length) }
    }
}

fn is_seen_to_work(
  table: wide.Table,
  rule: Rule,
  puzzle: Puzzle,
  length: Length,
  limit: TimeLimit,
) -> Bool {
  proved require table.rule == rule
  claim if result { works_at(rule, puzzle, length) }
  claim if limit.end is none and works_at(rule, puzzle, length) { result }

  run = endings.find(table, length, puzzle.deadline.tick(length), limit) catch _ { return false }
  check_run(rule, puzzle, length, run) catch _ { return false }
  true
}
