import ./helpers { puzzle_of }
import ./puzzle { Deadline, Span }

const saved = "# Checked with 6 states, by tick 2n-2, for n = 2-8,12."

fn listed(line: Str) -> Text? {
  lengths_in(line, 6, puzzle_of("9")).map(lengths => "{lengths}")
}

expect format(6, puzzle_of("2-8,12")) == saved
expect listed(saved) == "2-8,12"
expect listed(saved.replace("2-8,12", "12,5-8,2-6")) == "2-8,12"

test "a heading reads back as it was written" (
  states: StateCount,
  deadline: Deadline,
  is_exact: Bool,
  first: Span,
  more: List<Span>,
) {
  puzzle = Puzzle { lengths: Lengths.of(more + [first]), deadline, is_exact }
  expect lengths_in(format(states, puzzle), states, Puzzle { ..puzzle_of("1"), deadline, is_exact })
    == puzzle.lengths
}

test "a heading for other states or another timing doesn't count" {
  (from, to) = each(
    ("6 states", "5 states"),
    ("6 states", "16 states"),
    ("by", "at"),
    ("2n-2", "2n"),
    ("2n-2", "2n-21"),
  )
  expect listed(saved.replace(from, to)) is none
}

test "nor does one with other wording or spacing" {
  (from, to) = each(
    ("# ", "#"),
    ("# ", " # "),
    ("# ", "|G. -> A # "),
    ("Checked", "checked"),
    ("2n-2", "2n-02"),
    ("= ", "=  "),
    (",12", ", 12"),
    ("12.", "12"),
    ("12.", "12.."),
    ("12.", "12. "),
    ("12.", "12. Mine."),
  )

  expect listed(saved.replace(from, to)) is none
}

test "nor does one with a bad list" {
  list = each("", "0-8", "8-2", "2-", "2,,3", "+2", "two", "99999999999999999999999")
  expect listed(saved.replace("2-8,12", list)) is none
}
