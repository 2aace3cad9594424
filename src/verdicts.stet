// Puts each verdict of a search or a check into words, with its table and pictures.
import ./drawing
import ./options { Pictures }
import ./puzzle { Length, Puzzle, Span }
import ./rules { Rule, StateCount }
import ./solution { Flaw, Solution }

pub fn print_accepted(checked: Solution) {
  claim Console.print("Checked for n = {checked.puzzle.lengths}, and for no other length.") called

  Solution { rule, puzzle } = checked
  Console.print("Accepted: with {rule.states} states, all cells flash together {puzzle.timing()}.")
  Console.print("Checked for n = {puzzle.lengths}, and for no other length.")
}

pub fn print_drawings(checked: Solution, pictures: Pictures) {
  Solution { rule, puzzle } = checked
  drawing.print_table(rule, line => Console.print(line))

  spans: List<Span> = match pictures {
    :every => puzzle.lengths.spans
    :longest => [Span.only(puzzle.lengths.longest())]
    :off => []
  }

  drawing.print_pictures(rule, puzzle, spans)
}

pub fn print_flaw(flaw: Flaw, rule: Rule, puzzle: Puzzle, pictures: Pictures) {
  proved require flaw.run.is_of(rule, flaw.length, puzzle.deadline.tick(flaw.length))
  claim before drawing.print_run(drawn, length, last_tick) {
    drawn == rule and length == flaw.length and last_tick == flaw.run.tick
  }

  // A repeat is reported at the ticks that were found.
  claim if flaw.run.ending is :repeats(first) {
    Console.print(
      "Rejected: for n = {flaw.length}, the row at tick {flaw.run.tick} repeats tick {first}, so no cell will ever flash."
    ) called
  }

  Flaw { length, run } = flaw
  reason = match run.ending {
    :early(cell) => "cell {cell} flashes at tick {run.tick}, before some others"
    :missing(view) => "the entry {view.letters()} is missing at tick {run.tick}"
    :repeats(first) => "the row at tick {run.tick} repeats tick {first}, so no cell will ever flash"
    :late => "no cell has flashed by tick {puzzle.deadline.tick(length)}"
    :together => "all cells flash at tick {run.tick}, ahead of the deadline"
  }

  Console.print("Rejected: for n = {length}, {reason}.")
  if pictures is not :off { drawing.print_run(rule, length, run.tick) }
}

pub fn print_impossible(states: StateCount, puzzle: Puzzle, has_entries: Bool) {
  table = if has_entries { "table that keeps your entries" } else { "table" }
  Console.print("Impossible: with {states} states, no {table} makes all cells")
  Console.print("flash together {puzzle.timing()} for n = {puzzle.lengths}.")
}

pub fn print_rushed(puzzle: Puzzle, length: Length) {
  Console.print(
    "Impossible: for n = {length}, the deadline is tick {puzzle.deadline.tick(length)}, but with these"
  )
  Console.print("lengths no table can flash there before tick {puzzle.earliest(length)}.")
}

pub fn print_unfinished_search(furthest: Length) {
  Console.print("Undecided: time ran out, and a table may or may not exist.")
  Console.print("The longest chain that the search reached was n = {furthest}.")
}

pub fn print_unfinished_check() {
  Console.print("Undecided: time ran out before the check was finished.")
}
