import random
import ./entries
import ./helpers {
  counter, limit_of_readings, mazoyer_rule, pair_only, puzzle_of, random_rule, slipped,
}

test "a table that works at every length is accepted" {
  expect check(mazoyer_rule(), puzzle_of("2-12,33")).rule.states == 6
  expect check(entries.parse(pair_only, 3).rule, puzzle_of("2")).rule.states == 3
}

test "the shortest length that fails is named" {
  expect check(entries.parse(pair_only, 3).rule, puzzle_of("2,5-7")) fails Flaw { length: 5, .. }
  expect check(mazoyer_rule(), puzzle_of("2-12", "20")) fails Flaw {
    length: 12,
    run: Run { tick: 20, ending: :late },
  }
}

test "a chain that's too slow for the survey is still judged" {
  expect check(entries.parse(counter, 11).rule, puzzle_of("1", "9")).rule.states == 11
  expect check(entries.parse(counter, 11).rule, puzzle_of("1", "8")) fails Flaw { length: 1, .. }
}

test "a long chain doesn't hold up a short one's rejection" {
  expect check(mazoyer_rule(), puzzle_of("1,1000000")) fails Flaw { length: 1, .. }
}

fn flaw_in(rule: Rule, puzzle: Puzzle, judge: fn(Rule, Puzzle) -> Solution fails Flaw) -> Flaw? {
  _ = judge(rule, puzzle) catch flaw { return flaw }
  none
}

test "it names the same flaw as the plain check" (seed: u64, is_exact: Bool) {
  var rng = random.new(seed)
  rule = if rng.chance(0.5) {
    mazoyer_rule(rng.between(6, 7))
  } else {
    random_rule(edit rng, rng.between(3, 16), rng.between(90, 100))
  }

  lengths = "{rng.between(1, 3)}-{rng.between(3, 16)},{rng.between(1, 40)}"
  puzzle = Puzzle { ..puzzle_of(lengths, ["2n-2", "3n", "n+9", "24"][rng.below(4)]), is_exact }
  expect flaw_in(rule, puzzle, check) == flaw_in(rule, puzzle, plain_check)
}

test "time may run out while several batches are surveyed, and no verdict is given then" {
  (rule, puzzle) = (mazoyer_rule(), puzzle_of("2-36"))
  expect check_within(rule, puzzle, TimeLimit { end: Clock.monotonic() + 1s }).puzzle == puzzle

  readings = Clock.monotonic.calls.size - 1
  expect readings > 3
  expect check_within(rule, puzzle, limit_of_readings(each(0..readings))) fails OutOfTime {}
}

fn widened_list(
  rule: Rule,
  puzzle: Puzzle,
  more: Str,
  limit: TimeLimit = time_limit.unlimited,
) -> Text {
  "{check(rule, puzzle).widened(puzzle_of(more).lengths, limit).solution.puzzle.lengths}"
}

test "a solution gains just the lengths that its table works at" {
  rule = mazoyer_rule()
  expect widened_list(rule, puzzle_of("9-12,20"), "2-8") == "2-12,20"
  expect widened_list(rule, puzzle_of("9-12"), "10-11") == "9-12"
  expect widened_list(rule, puzzle_of("300"), "1-250") == "2-250,300"
  expect widened_list(rule, puzzle_of("5", "20"), "1-30") == "2-11"
  expect widened_list(rule, Puzzle { ..puzzle_of("11", "20"), is_exact: true }, "1-30") == "11"
}

test "a chain that's too slow for the survey is still gained" {
  rule = entries.parse("{counter}, {pair_only}", 11).rule
  expect widened_list(rule, puzzle_of("2", "9"), "1") == "1-2"
  expect widened_list(rule, puzzle_of("2", "8"), "1") == "2"
}

// Mazoyer's table with one entry changed often fails at some lengths and works at longer ones.
test "it gains the lengths that the plain check accepts" (seed: u64, is_exact: Bool) {
  var rng = random.new(seed)
  table = entries.format(mazoyer_rule())
  lines = table.lines()
  slip = "{lines[rng.below(lines.size)][..7]}{rules.letters[rng.below(5)..][..1]}"
  rule = entries.parse(slipped(slip, table), 6).rule catch _ { return }
  deadline = ["2n-2", "3n", "n+9"][rng.below(3)]
  working = List.filled_by(16, n => "{n + 1}").filter(length => {
    flaw_in(rule, Puzzle { ..puzzle_of(length, deadline), is_exact }, plain_check) is none
  })

  asked = rng.choice(working) else return
  expect widened_list(rule, Puzzle { ..puzzle_of(asked, deadline), is_exact }, "1-16")
    == "{puzzle_of(working.join(",")).lengths}"
}

test "when time runs out, it keeps the lengths that were seen to work, and no others" {
  (rule, puzzle) = (mazoyer_rule(), puzzle_of("2"))
  checked = check(rule, puzzle)

  // The clock is read before each round, and then at ticks 1 and 65. The rounds are 1-4, 5 and 40.
  (in_time, list) =
    each((0, "2"), (1, "2"), (2, "2-4"), (3, "2-4"), (4, "2-5"), (6, "2-5"), (7, "2-5,40"))
  limit = limit_of_readings(in_time)
  expect "{checked.widened(puzzle_of("1-5,40").lengths, limit).solution.puzzle.lengths}" == list
}
