import random
import ./entries
import ./helpers { mazoyer_rule, puzzle_of, random_rule }
import ./model
import ./order { Order }

// Runs them until one rules out every table, or none is left.
fn is_ruled_out<w>(given: Rule, puzzle: Puzzle) -> Bool {
  var probes = Probes.new<w>(given, puzzle)
  while not probes.open.is_empty() {
    if probes.run(time_limit.unlimited) { return true }
  }

  false
}

test "they rule out a list just if the plain search rules out one of its lengths" (seed: u64) {
  var rng = random.new(seed)
  given = random_rule(edit rng, 4, rng.between(30, 70))
  puzzle = Puzzle { ..puzzle_of("2-4", ["2n-2", "2n"][rng.below(2)]), is_exact: rng.chance(0.5) }
  expect is_ruled_out<1>(given, puzzle) == [2, 3, 4].any(length => {
    model.first_table(given, puzzle.only(length), Order.rising(4)) is none
  })
}

test "a lone length is left to the search itself" {
  expect not is_ruled_out<1>(entries.parse("|G. -> *", 4).rule, puzzle_of("3"))
}

test "a long list doesn't hold up the next pass" {
  var probes = Probes.new<1>(mazoyer_rule(), puzzle_of("2-200"))
  probes.at = front_size
  expect not probes.run(time_limit.unlimited) and probes.front_rounds == growth
}

// Leaves the first length's probe just one more round.
fn Probes.skip_to_last_round(edit self) {
  @front_rounds = max_rounds / w
  @probe = Probe { ..Probe.new<w>(@given, @puzzle.only(@open[0])), rounds: max_rounds / w - 1 }
}

test "a hard length is given up in the end" {
  var probes = Probes.new<64>(Rule.new(4), puzzle_of("5,40"))
  probes.skip_to_last_round()
  expect not probes.run(time_limit.unlimited) and probes.open == [5]
}

test "a chain that's too long for its sweep is run as a check would run it" {
  (deadline, is_late) = each(("997", true), ("998", false))
  var probes = Probes.new<64>(mazoyer_rule(16), puzzle_of("2,500", deadline))
  probes.skip_to_last_round()
  expect probes.run(time_limit.unlimited) == is_late
}
