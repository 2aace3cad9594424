import ./entries
import ./helpers { mazoyer, puzzle_of }

test "every number of states can solve short chains, and keeps what was given" {
  given = entries.parse("|G. -> A, G.| -> G", each(4..=16)).rule
  :solved(found) = solve(given, puzzle_of("2-4"), _ => true) else panic("there's a table")
  expect entries.format(found.rule).contains("|G. -> A\n")
  expect entries.format(found.rule).contains("G.| -> G\n")
}

test "a table that has lost a few lines is mended" {
  lost = ["AC", "BC", "CC"]
  kept = mazoyer.lines().filter(line => not lost.any(start => line.starts_with(start)))
  expect solve(entries.parse(kept.join("\n"), 6).rule, puzzle_of("2-16"), _ => true) is :solved(_)
}

test "a given entry can rule out every table" {
  expect solve(entries.parse("|G. -> *", 5).rule, puzzle_of("2"), _ => true) is :solved(_)
  expect solve(entries.parse("|G. -> *", 5).rule, puzzle_of("2-3"), _ => true) is :impossible
}

test "a deadline may be as tight as the signals allow" {
  expect solve(Rule.new(4), puzzle_of("6", "n-1"), _ => true) is :solved(_)
  expect solve(Rule.new(4), puzzle_of("6", "n-2"), _ => true) is :rushed(6)
  expect solve(Rule.new(4), puzzle_of("3-4", "3"), _ => true) is :solved(_)
  expect solve(Rule.new(4), puzzle_of("3,5", "n"), _ => true) is :rushed(3)
}

test "a search that's stopped claims nothing" {
  expect solve(Rule.new(5), puzzle_of("2-100"), _ => false) fails Stopped { .. }
}

test "spare states and a loose deadline don't get it lost" {
  expect solve(Rule.new(6), puzzle_of("3,5,6,7", "3n"), _ => true) is :solved(_)
}
