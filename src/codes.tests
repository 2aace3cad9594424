import random
import ./helpers { random_rule }

// Returns what the table has for this view, from a lane that the view picks.
fn CodeTable.look_up(self, view: View) -> (u8, Mark) {
  lane = Int(view.left + view.right) % lanes
  var left = [u8(wall); lanes], own = [u8(wall); lanes], right = [u8(wall); lanes]
  (left[lane], own[lane], right[lane]) = (view.left, view.own, view.right)
  (codes, marks) = @read(@entries(left, own, right))
  (codes[lane], marks[lane])
}

test "each view has an entry of its own" {
  states = each(3..=16)
  for view in Rule.new(states).views() { expect view_of(entry_of(view, states), states) == view }
}

test "a wall stays a wall, whatever is on its left" {
  rule = Rule.new(each(3..=16))
  table = CodeTable.new(rule)
  for left in rule.neighbors() {
    expect table.look_up(View { left, own: wall, right: wall }) == (wall, 0)
  }
}

test "a choice replaces the later ones, and keeps the earlier ones and the given entries" {
  states = each(3, 4, 5, 6, 7, 9)
  var rng = random.new(states)
  given = random_rule(edit rng, states, 20)
  open = given.views().filter(view => given.next(view) == rules.blank)
  var table = CodeTable.new(given), chosen = List<(View, Symbol)>()
  for kept_percent in [0, 100, 50, 0] {
    chosen.truncate(chosen.size * kept_percent / 100)
    unchosen = open.filter(view => not chosen.any(((other, _)) => other == view))
    if unchosen.is_empty() { table.reopen_from(chosen.size) }
    for view in rng.sample(unchosen, (2 * unchosen.size).ceil_div(3)) {
      state = if rng.chance(0.2) { rules.flash } else { Symbol(rng.below(states - 1)) }
      table.choose(chosen.size, entry_of(view, states), state)
      chosen.push((view, state))
    }

    for view in given.views() {
      expect table.look_up(view) == match chosen.find_where(((other, _)) => other == view) {
        some(depth) => (code_of(chosen[depth].1), Mark(depth + 1))
        none => (code_of(given.next(view)), 0)
      }
    }
  }

  table.reopen_from(0)
  expect table == CodeTable.new(given)
}
