import random
import ./entries
import ./helpers { mazoyer, puzzle_of }

fn dooms(text: Str, puzzle: Puzzle) -> Bool {
  is_doomed(CodeTable.new(entries.parse(text, each(6, 7)).rule), puzzle, puzzle.lengths.shortest())
}

test "an early flash is seen past an open entry" {
  // G.. is given, and the third cell is open at tick 2, just as the first one flashes.
  text = "|G. -> A, G.. -> A, G.| -> A, |AA -> *"
  expect dooms(text, puzzle_of("2-4"))
  expect not dooms(text, puzzle_of("2"))
}

test "a late flash is seen" { expect dooms(mazoyer, puzzle_of("2-5", "7")) }

test "no part of a table that works is doomed" (seed: u64) {
  var rng = random.new(seed)
  kept = rng.sample(mazoyer.lines(), 30).join("\n")
  expect not dooms(kept, puzzle_of(each("2-5", "6-20")))
}

test "a long chain isn't run" { expect not dooms(mazoyer, puzzle_of("1000000", "n")) }
