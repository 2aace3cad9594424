import ./entries
import ./helpers { mazoyer_rule }

test "Mazoyer's table flashes at tick 2n-2, and no sooner" {
  rule = mazoyer_rule()
  for length in 2..=40 {
    expect run(rule, length, 1000) == Run { tick: 2 * length - 2, ending: :together }
    expect run(rule, length, 2 * length - 2).ending is :together
    expect run(rule, length, 2 * length - 3) == Run { tick: 2 * length - 3, ending: :late }
  }
}

test "a cell that flashes alone is early" {
  rule = entries.parse("|G. -> G, G.| -> *", 3).rule
  expect run(rule, 2, 5) == Run { tick: 1, ending: :early(2) }
}

test "a blank entry is named" {
  rule = entries.parse("|G. -> *", 3).rule
  view = View { left: touched, own: rest, right: wall }
  expect run(rule, 2, 5) == Run { tick: 1, ending: :missing(view) }
}

test "one cell sees two walls, and can't flash as it's touched" {
  rule = entries.parse("|G| -> *", 3).rule
  expect run(rule, 1, 1) == Run { tick: 1, ending: :together }
  expect run(rule, 1, each(0, -3)) == Run { tick: 0, ending: :late }
}

test "a row that repeats by the deadline ends the run" {
  rule = entries.parse("|G| -> A, |A| -> B, |B| -> A", 5).rule
  expect run(rule, 1, each(3, 4, 100)) == Run { tick: 3, ending: :repeats(1) }
  expect run(rule, 1, 2) == Run { tick: 2, ending: :late }
}
