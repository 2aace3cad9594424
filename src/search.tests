import random
import ./entries
import ./helpers { mazoyer, puzzle_of }
import ./model
import ./solution

const rest_first = Order { cell: :leftmost, state: :rest }

fn searched(given: Rule, puzzle: Puzzle, order: Order = rest_first) -> Rule? {
  if puzzle.rushed_length() is not none { return none }
  var search = Search.new<4>(given, puzzle, order), rule = copy given
  loop {
    match search.run(50) {
      :searching => {}
      :exhausted => return none
      :found => break
    }
  }

  for (view, state) in search.chosen() {
    expect rule.next(view) == rules.blank
    rule.choose(view, state)
  }

  rule
}

// A jump that went too far would skip the plain search's table, so the two have to be the same one.
// A frugal search meets tables in another order, so it only has to find one whenever there is one.
fn expect_same_table(given: Rule, asked: Puzzle, order: Order = rest_first) {
  puzzle = Puzzle { ..asked, is_exact: each(false, true) }
  found = searched(given, puzzle, order)
  expected = model.first_table(given, puzzle, order)
  if order.is_frugal {
    expect (found is none) == (expected is none)
    if found is some(rule) { _ = solution.check(rule, puzzle) }
  } else {
    expect found.map(rule => entries.format(rule)) == expected.map(rule => entries.format(rule))
  }
}

test "with three states, it finds the plain search's table" {
  lengths = each("1", "2", "3", "5", "1-3", "2-3", "2-4", "2,5", "3-6")
  expect_same_table(
    Rule.new(3),
    puzzle_of(lengths, each("0", "n-1", "n", "2n-3", "2n-2", "2n", "7")),
  )
}

test "with some entries given, it finds the plain search's table" (seed: u64, order: Order) {
  var rng = random.new(seed), given = Rule.new(rng.between(4, 5))
  states = given.waiting_states() + [rules.flash]
  for view in given.views() {
    if not view.is_quiet() and rng.below(3) == 0 {
      given.choose(view, states[rng.below(states.size)])
    }
  }

  lengths = ["2-3", "3", "1-3", "2,4"][rng.below(4)]
  expect_same_table(given, puzzle_of(lengths, ["2n-2", "n+1", "n+2"][rng.below(3)]), order)
}

test "it fills the holes in Mazoyer's table as the plain search does" (seed: u64, order: Order) {
  whole = entries.parse(mazoyer, 6)
  var rng = random.new(seed), given = Rule.new(6)
  for view in whole.views() {
    if whole.next(view) != rules.blank and rng.below(16) > 0 {
      given.choose(view, whole.next(view))
    }
  }

  puzzle = puzzle_of("2-7")
  expect searched(given, puzzle, order) is not none
  expect_same_table(given, puzzle, order)
}

// Mazoyer's unused entries are filled in, or a wrong guess would open up a search of them all.
test "a chain of several words resumes from the right row" {
  whole = entries.parse(mazoyer, 6)
  var given = Rule.new(6)
  for view in whole.views() {
    if ["AAA", "BBB", "CCC"].has(view.letters()) { continue }
    given.choose(view, if whole.next(view) == rules.blank { rules.flash } else { whole.next(view) })
  }

  puzzle = puzzle_of(each("2-12,15", "29,30", "45"))
  expect searched(given, puzzle) is not none
  expect_same_table(given, puzzle)
}

test "a state that only the given entries' views mention isn't taken for a spare one" {
  // The first cell can flash at tick 2 only if the second has become B.
  given = entries.parse("|G. -> G, |GG -> G, |GA -> G", 5)
  puzzle = puzzle_of("2", "2")
  expect searched(given, puzzle) is not none
  expect_same_table(given, puzzle)
}

test "cutting a cycle short loses no table" {
  expect_same_table(Rule.new(3), puzzle_of(each("2", "3", "2-3", "2-4", "3-5"), each("9", "20")))
}

test "a distant deadline isn't waited for" {
  expect searched(Rule.new(4), puzzle_of("2-5", "2000000000")) is not none
  expect searched(
    entries.parse("|G. -> ., G.| -> G, |.G -> G, .G| -> .", 4),
    puzzle_of("2", "2000000000"),
  ) is none
}

test "a long run keeps its rows as it drops the stale ones" {
  // The touch crosses the chain, and only then is anything left to choose.
  given = entries.parse("|G. -> G, G.. -> G, |GG -> G, GGG -> G, GG. -> G", 3)
  expect_same_table(given, puzzle_of(each("30", "40"), "n+2"))
}
