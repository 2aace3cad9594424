import random
import ./entries
import ./helpers { lacking, limit_of_readings, mazoyer, mazoyer_rule, random_rule }
import ./time_limit { unlimited }

const spreading = "|G. -> G, G.. -> G, G.| -> G, |GG -> G, GG. -> G, GGG -> G, GG| -> G"

test "a loop of any length is found where it begins, if the deadline allows" {
  for tick in 1..=14 {
    for first in 0..tick {
      // A lone cell counts through the states.
      var rule = Rule.new(16)
      for at in 0..tick {
        next = if at + 1 < tick { at + 1 } else { first }
        rule.choose(View { left: wall, own: Symbol(at + 1), right: wall }, Symbol(next + 1))
      }

      table = WideTable.new(rule)
      for deadline in 0..tick {
        expect find(table, 1, deadline, unlimited) == Run { tick: deadline, ending: :late }
      }

      for deadline in tick..40 {
        expect find(table, 1, deadline, unlimited) == Run { tick, ending: :repeats(first) }
      }
    }
  }
}

test "a flash just after the deadline is late" {
  table = WideTable.new(mazoyer_rule(each(6, 7)))
  expect find(table, 70, 137, unlimited) == Run { tick: 137, ending: :late }
  expect find(table, 70, 138, unlimited) == Run { tick: 138, ending: :together }
}

test "any table ends as it does in the plain run" (seed: u64) {
  var rng = random.new(seed)
  rule = random_rule(edit rng, rng.between(3, 16), rng.between(90, 100))
  (length, deadline) = (rng.between(1, 6), rng.between(-2, 30))
  expect find(WideTable.new(rule), length, deadline, unlimited) == chain.run(rule, length, deadline)
}

test "a table that never flashes ends as it does in the plain run" (seed: u64) {
  var rng = random.new(seed), rule = Rule.new(rng.between(3, 8))
  for view in rule.views() {
    if not view.is_quiet() { rule.choose(view, Symbol(rng.below(rule.states - 1))) }
  }

  table = WideTable.new(rule)
  length = if rng.chance(0.8) { rng.between(1, 6) } else { rng.between(62, 67) }
  last = chain.run(rule, length, 150).tick
  for deadline in [last - 1, last, 150] {
    expect find(table, length, deadline, unlimited) == chain.run(rule, length, deadline)
  }
}

test "time may run out at any reading of the clock, and no ending is given then" {
  (entries_text, deadline) =
    each((mazoyer, 1000), (lacking("GGG"), 1000), (spreading, 1000), (spreading, 80))

  rule = entries.parse(entries_text, 6).rule
  (table, limit) = (WideTable.new(rule), TimeLimit { end: Clock.monotonic() + 1s })
  expect find(table, 70, deadline, limit) == chain.run(rule, 70, deadline)

  readings = Clock.monotonic.calls.size - 1
  expect readings > 1
  for in_time in 0..readings {
    expect find(table, 70, deadline, limit_of_readings(in_time)) fails OutOfTime {}
  }
}
