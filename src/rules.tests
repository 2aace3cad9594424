const helper_a: Symbol = 2
const start = View { left: wall, own: touched, right: rest }

test "a new table only keeps resting cells at rest" {
  rule = Rule.new(3)
  expect rule.views().size == 3 * 2 * 3
  filled = rule.views().filter(view => rule.next(view) != blank)
  expect filled.map(view => view.letters()) == ["...", "..|", "|..", "|.|"]
  expect filled.all(view => rule.next(view) == rest)
}

test "an entry can be repeated, but not changed" {
  var rule = Rule.new(4)
  rule.choose(start, helper_a)
  rule.choose(start, helper_a)
  expect rule.choose(start, flash) fails :already_chosen
  expect rule.next(start) == helper_a
}

test "a resting cell can't wake by itself" {
  var rule = Rule.new(4)
  view = View { left: each(rest, wall), own: rest, right: each(rest, wall) }
  expect rule.choose(view, each(touched, flash)) fails :wakes_rest
}

test "an entry has to fit the table" {
  var rule = Rule.new(3)
  expect rule.choose(start, helper_a) fails :too_few_states
  expect rule.choose(View { ..start, right: helper_a }, rest) fails :too_few_states
  expect rule.choose(View { ..start, right: flash }, rest) fails :misplaced
  expect rule.choose(View { ..start, own: wall }, rest) fails :misplaced
  expect rule.choose(start, wall) fails :misplaced
}

test "each symbol has its own letter" (symbol: Symbol) {
  expect symbol_for("{letter(symbol)}"[0]) == symbol
}
