// The comment that begins a saved table, and says what it was checked for.
import ./puzzle { Lengths, Puzzle }
import ./rules { StateCount }

// Every heading begins with these words.
pub const first_words = "# Checked with "

// All of it that comes before the list of lengths.
fn opening(states: StateCount, puzzle: Puzzle) -> Text {
  "{first_words}{states} states, {puzzle.timing()}, for n = "
}

pub fn format(states: StateCount, puzzle: Puzzle) -> Text {
  "{opening(states, puzzle)}{puzzle.lengths}."
}

// Returns none unless the line is a heading for these states and this puzzle's timing.
pub fn lengths_in(line: Str, states: StateCount, puzzle: Puzzle) -> Lengths? {
  rest = try line.strip_prefix(opening(states, puzzle))
  Lengths.read(try rest.strip_suffix("."))
}
