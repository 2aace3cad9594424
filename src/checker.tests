import random
import ./chain { Run }
import ./entries
import ./helpers { counter, limit_of_readings, mazoyer_rule, pair_only, puzzle_of, random_rule }

test "a table that works at every length is accepted" {
  expect check(mazoyer_rule(), puzzle_of("2-12,33")).rule.states == 6
  expect check(entries.parse(pair_only, 3).rule, puzzle_of("2")).rule.states == 3
}

test "the shortest length that fails is named" {
  expect check(entries.parse(pair_only, 3).rule, puzzle_of("2,5-7")) fails Flaw { length: 5, .. }
  expect check(mazoyer_rule(), puzzle_of("2-12", "20")) fails Flaw {
    length: 12,
    run: Run { tick: 20, ending: :late },
  }
}

test "a chain that's too slow for the survey is still judged" {
  expect check(entries.parse(counter, 11).rule, puzzle_of("1", "9")).rule.states == 11
  expect check(entries.parse(counter, 11).rule, puzzle_of("1", "8")) fails Flaw { length: 1, .. }
}

test "a long chain doesn't hold up a short one's rejection" {
  expect check(mazoyer_rule(), puzzle_of("1,1000000")) fails Flaw { length: 1, .. }
}

pub fn flaw_in(
  rule: Rule,
  puzzle: Puzzle,
  judge: fn(Rule, Puzzle) -> Solution fails Flaw,
) -> Flaw? {
  _ = judge(rule, puzzle) catch flaw { return flaw }
  none
}

test "it names the same flaw as the plain check" (seed: u64, is_exact: Bool) {
  var rng = random.new(seed)
  rule = if rng.chance(0.5) {
    mazoyer_rule(rng.between(6, 7))
  } else {
    random_rule(edit rng, rng.between(3, 16), rng.between(90, 100))
  }

  lengths = "{rng.between(1, 3)}-{rng.between(3, 16)},{rng.between(1, 40)}"
  puzzle = Puzzle { ..puzzle_of(lengths, ["2n-2", "3n", "n+9", "24"][rng.below(4)]), is_exact }
  expect flaw_in(rule, puzzle, check) == flaw_in(rule, puzzle, plain_check)
}

test "time may run out while several batches are surveyed, and no verdict is given then" {
  (rule, puzzle) = (mazoyer_rule(), puzzle_of("2-36"))
  expect check_within(rule, puzzle, TimeLimit { end: Clock.monotonic() + 1s }).puzzle == puzzle

  readings = Clock.monotonic.calls.size - 1
  expect readings > 3
  expect check_within(rule, puzzle, limit_of_readings(each(0..readings))) fails OutOfTime {}
}
