import random
import ./entries
import ./helpers { counter, lacking, mazoyer_rule, puzzle_of, random_rule }
import ./model
import ./order { Order }
import ./rules { Symbol }

const no_limit = time_limit.unlimited

test "its verdicts are the plain search's, and it gives one for any whole table" (seed: u64) {
  var rng = random.new(seed)
  (states, percent) = (rng.between(3, 4), [80, 90, 100][rng.below(3)])
  given = random_rule(edit rng, states, percent)
  asked = puzzle_of(["1", "2", "2-3", "4"][rng.below(4)], ["2n-1", "3n", "12"][rng.below(3)])
  puzzle = Puzzle { ..asked, is_exact: rng.chance(0.2) }
  var trial = Trial.new(given, puzzle)
  table = model.first_table(given, puzzle, Order.rising(states))
  match trial.run(1, no_limit) {
    none => expect percent < 100
    some(:solved(found)) => expect found.rule == given and table == given
    some(answer) => expect answer is :impossible and table is none
  }
}

test "a missing entry settles nothing, and ends the trial" {
  var trial = Trial.new(entries.parse(lacking("C.G"), 6).rule, puzzle_of("9-20"))
  expect trial.run(0, no_limit) is none and trial.next_round is none
}

test "a chain that's too slow for one round is finished in a later one" {
  var trial = Trial.new(entries.parse(counter, 11).rule, puzzle_of("1", "1000"))
  expect trial.run(0, no_limit) is none
  expect trial.run(1, no_limit) is some(:solved(_))
}

test "a chain that never ends holds up no round" {
  // Each cell takes the sum of the three that it sees, which doesn't repeat a row for ages.
  var endless = Rule.new(6)
  for view in endless.views() {
    endless.choose(view, Symbol((Int(view.left) + view.own + view.right) % 5))
  }

  var trial = Trial.new(endless, puzzle_of("100", "2000000000"))
  for round in 0..4 { expect trial.run(round, no_limit) is none }
  expect trial.next_round == 4
}

test "it claims nothing when time runs out" {
  var trial = Trial.new(mazoyer_rule(), puzzle_of("2-5", each("2n-2", "7")))
  expect trial.run(0, TimeLimit { end: Clock.monotonic() }) is none
}
