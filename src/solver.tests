import random
import ./entries
import ./helpers { mazoyer, mazoyer_rule, puzzle_of, slipped }

test "every number of states can solve short chains, and keeps what was given" {
  given = entries.parse("|G. -> A, G.| -> G", each(4..=16)).rule
  :solved(found) = solve(given, puzzle_of("2-4")) else panic("there's a table")
  expect entries.format(found.rule).contains("|G. -> A\n")
  expect entries.format(found.rule).contains("G.| -> G\n")
}

test "a table that has lost a few lines is mended" {
  lost = ["AC", "BC", "CC"]
  kept = mazoyer.lines().filter(line => not lost.any(start => line.starts_with(start)))
  expect solve(entries.parse(kept.join("\n"), 6).rule, puzzle_of("2-16")) is :solved(_)
}

test "a given entry can rule out every table" {
  expect solve(entries.parse("|G. -> *", 5).rule, puzzle_of("2")) is :solved(_)
  expect solve(entries.parse("|G. -> *", 5).rule, puzzle_of("2-3")) is :impossible
}

test "a deadline may be as tight as the signals allow" {
  expect solve(Rule.new(4), puzzle_of("6", "n-1")) is :solved(_)
  expect solve(Rule.new(4), puzzle_of("6", "n-2")) is :rushed(6)
  expect solve(Rule.new(4), puzzle_of("3-4", "3")) is :solved(_)
  expect solve(Rule.new(4), puzzle_of("3,5", "n")) is :rushed(3)
}

test "a search that's stopped claims nothing" {
  (limit, most, expected) = each<(TimeLimit, Int?, Int)>(
    (time_limit.unlimited, 0, 1),
    (time_limit.unlimited, 3, 3),
    (TimeLimit { end: Clock.monotonic() }, none, 1),
  )

  var rounds = 0
  expect solve(Rule.new(5), puzzle_of("2-100"), limit, most, _ => { rounds += 1 }) fails Stopped {
    ..,
  }

  expect rounds == expected
}

test "spare states and a loose deadline don't get it lost" {
  expect solve(Rule.new(6), puzzle_of("3,5,6,7", "3n")) is :solved(_)
}

// Returns the answer, unless it takes more than this many rounds.
fn within_rounds(most: Int, given: Rule, puzzle: Puzzle) -> Answer? {
  solve(given, puzzle, max_rounds: most) catch _ { none }
}

// Stepping these chains would take a search far more rounds than it gets.
test "entries that need nothing filled in get the check's verdict in a few rounds" (seed: u64) {
  set_time_limit(120s)
  var rng = random.new(seed)
  given = mazoyer_rule(rng.between(6, 16))
  longest = rng.between(140, 150)
  deadline = ["2n-2", "2n", "1000", "{2 * longest - 3}", "n+{longest - 3}"][rng.below(5)]
  asked = puzzle_of("{[2, 110][rng.below(2)]}-{longest}", deadline)
  puzzle = Puzzle { ..asked, is_exact: deadline == "2n-2" and rng.chance(0.5) }
  answer = within_rounds(6, given, puzzle)
  checked = checker.check(given, puzzle) catch _ {
    expect answer is some(:impossible)
    return
  }

  expect answer is some(:solved(found)) and found == checked
}

test "what's soon accepted by tick 2n-2 is soon accepted by any later deadline" {
  (given, lengths) = (Rule.new(each(5..=7)), each("7", "12", "2-9", "8-12"))
  if within_rounds(5, given, puzzle_of(lengths)) is not some(:solved(_)) { return }

  later = puzzle_of(lengths, each("2n-1", "10n", "n+30", "1000", "2147483647n"))
  expect within_rounds(20, given, later) is some(:solved(found)) and found.puzzle == later
}

test "having no table by tick 2n-2 says nothing of a later deadline" {
  given = entries.parse("|G. -> G, G.| -> G, |GG -> A, GG| -> A", 5).rule
  expect solve(given, puzzle_of("2-8")) is :impossible
  expect solve(given, puzzle_of("2-8", "3n")) is :solved(_)
}

test "a table for tick 2n-2 isn't offered for an exact deadline, or one that's sooner in part" {
  puzzle = each(Puzzle { ..puzzle_of("2-6", "3n"), is_exact: true }, puzzle_of("2-8", "13"))
  expect solve(Rule.new(5), puzzle) is :solved(found) and found.puzzle == puzzle
}

fn with_far_end_open(table: Str, states: Int) -> Rule {
  lines = entries.format(entries.parse(table, 6).rule).lines()
  entries.parse(lines.filter(line => line[2] != '|').join("\n"), states).rule
}

test "a length that's soon ruled out alone soon settles a list, wherever it comes" {
  (given, deadline, hopeless) = each(
    (with_far_end_open(slipped("CC. -> *"), 7), "2n-2", 20),
    (with_far_end_open(slipped("BBG -> *"), 6), "3n", 23),
    (entries.parse(slipped("CCB -> C"), 6).rule, "1000", 19),
  )

  expect within_rounds(4, given, puzzle_of("{hopeless}", deadline)) is some(:impossible)
  lengths = each("12-15,{hopeless}", "{hopeless - 3}-{hopeless + 2}", "15,{hopeless},30")
  expect within_rounds(6 * Turn.probes.early_interval + 1, given, puzzle_of(lengths, deadline))
    is some(:impossible)
}
