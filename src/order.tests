fn Order.all_of(self, entry: Entry, states: States) -> List<Symbol> {
  var untried = states, tried = List<Symbol>()
  while untried != 0 {
    state = @next(entry, untried)
    tried.push(state)
    untried &= ~only(state)
  }

  tried
}

test "any order tries each state once" (salt: u32, own_odds: u8, hinted: Symbol) {
  states = only(0) | only(2) | only(3) | only(rules.flash)
  var order = Order.rising(5)
  expect order.all_of(7, states) == [0, 2, 3, rules.flash]
  order.shuffle(salt, own_odds)
  order.hint(7, hinted)
  for entry in 0..100 {
    expect order.all_of(Entry(entry), states).sorted() == [0, 2, 3, rules.flash]
  }
}
