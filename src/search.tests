import random
import ./chain
import ./entries
import ./helpers { mazoyer_rule, puzzle_of, random_rule }
import ./model
import ./solution

type Ordering = rest_first | shuffled(u32)

fn Ordering.order(self, states: rules.StateCount) -> Order {
  var order = Order.rising(states)
  if self is :shuffled(salt) { order.shuffle(salt, 120) }
  order
}

fn Search.chosen(self) -> List<(rules.View, Symbol)> {
  @picks().map(pick => (codes.view_of(pick.entry, @table.states), pick.state))
}

// Steps one row, and returns whether the search goes on.
fn Search.goes_on(edit self) -> Bool {
  var steps = 1
  @run(edit steps) is :searching | :entered(_)
}

fn searched(given: Rule, puzzle: Puzzle, ordering: Ordering = :rest_first) -> Rule? {
  if puzzle.rushed_length() is not none { return none }
  var search = Search.new<4>(given, puzzle), rule = copy given
  search.order = ordering.order(given.states)
  loop {
    var steps = 200
    match search.run(edit steps) {
      :searching | :entered(_) => {}
      :gave_up => panic("it has no limit")
      :exhausted => return none
      :found => break
    }
  }

  for (view, state) in search.chosen() {
    expect rule.next(view) == rules.blank
    rule.choose(view, state)
  }

  rule
}

// A jump that went too far would skip the plain search's table, so the two have to be the same one.
fn expect_same_table(given: Rule, asked: Puzzle, ordering: Ordering = :rest_first) {
  puzzle = Puzzle { ..asked, is_exact: each(false, true) }
  found = searched(given, puzzle, ordering)
  expected = model.first_table(given, puzzle, ordering.order(given.states))
  expect found.map(rule => entries.format(rule)) == expected.map(rule => entries.format(rule))
}

test "with three states, it finds the plain search's table" {
  lengths = each("1", "2", "3", "5", "1-3", "2-3", "2-4", "2,5", "3-6")
  expect_same_table(
    Rule.new(3),
    puzzle_of(lengths, each("0", "n-1", "n", "2n-3", "2n-2", "2n", "7")),
  )
}

test "with some entries given, it finds the plain search's table" (seed: u64, is_shuffled: Bool) {
  ordering: Ordering = if is_shuffled { :shuffled(u32.wrap(seed)) } else { :rest_first }
  var rng = random.new(seed)
  given = random_rule(edit rng, each(4, 5), 33)
  lengths = ["2-3", "3", "1-3", "2,4"][rng.below(4)]
  expect_same_table(given, puzzle_of(lengths, ["2n-2", "n+1", "n+2"][rng.below(3)]), ordering)
}

test "with too many states for shuffles, it finds the plain search's table" (seed: u64) {
  var rng = random.new(seed)
  given = random_rule(edit rng, rng.between(7, 8), 80)
  lengths = ["2-3", "3", "2,4"][rng.below(3)]
  expect_same_table(given, puzzle_of(lengths, "n+1"), :shuffled(u32.wrap(seed)))
}

// Its unused entries are filled in too, or a wrong guess would open up a search of them all.
fn mazoyer_without(holes: [Text]) -> Rule {
  whole = mazoyer_rule()
  var given = Rule.new(6)
  for view in whole.views() {
    if holes.has(view.letters()) { continue }
    given.choose(view, if whole.next(view) == rules.blank { rules.flash } else { whole.next(view) })
  }

  given
}

test "it fills the holes in Mazoyer's table as the plain search does" (
  seed: u64,
  is_shuffled: Bool,
) {
  ordering: Ordering = if is_shuffled { :shuffled(u32.wrap(seed)) } else { :rest_first }
  var rng = random.new(seed)
  given = mazoyer_without(rng.sample(Rule.new(6).views(), 16).map(view => view.letters()))
  puzzle = puzzle_of("2-7")
  expect searched(given, puzzle, ordering) is not none
  expect_same_table(given, puzzle, ordering)
}

test "a chain of several words resumes from the right row" {
  given = mazoyer_without(["AAA", "BBB", "CCC"])
  puzzle = puzzle_of(each("2-12,15", "29,30", "45"))
  expect searched(given, puzzle) is not none
  expect_same_table(given, puzzle)
}

test "a search jumps between short rows and long ones" {
  given = mazoyer_without(["AAA", "CB|", "B.C", "CC."])
  puzzle = puzzle_of(each("4,16,17", "3,18,33"))
  expect searched(given, puzzle) is not none
  expect_same_table(given, puzzle)
}

test "a state that only the given entries' views mention isn't taken for a spare one" {
  // The first cell can flash at tick 2 only if the second has become B.
  given = entries.parse("|G. -> G, |GG -> G, |GA -> G", 5).rule
  puzzle = puzzle_of("2", "2")
  expect searched(given, puzzle) is not none
  expect_same_table(given, puzzle)
}

test "cutting a cycle short loses no table" {
  expect_same_table(Rule.new(3), puzzle_of(each("2", "3", "2-3", "2-4", "3-5"), each("9", "20")))
}

test "a distant deadline isn't waited for" {
  expect searched(Rule.new(4), puzzle_of("2-5", "2000000000")) is not none
  expect searched(
    entries.parse("|G. -> ., G.| -> G, |.G -> G, .G| -> .", 4).rule,
    puzzle_of("2", "2000000000"),
  ) is none
}

test "a long run keeps its rows as it drops the stale ones" {
  // The touch crosses the chain, and only then is anything left to choose.
  given = entries.parse("|G. -> G, G.. -> G, |GG -> G, GGG -> G, GG. -> G", 3).rule
  expect_same_table(given, puzzle_of(each("30", "40"), "n+2"))
}

// Too little blame seldom changes the answer, since another table is usually left to find. So this
// checks the blame itself: with only the blamed choices, no state that was given up on can work.
fn expect_blame_is_enough(given: Rule, puzzle: Puzzle, ordering: Ordering, steps: Int) {
  var search = Search.new<1>(given, puzzle)
  search.order = ordering.order(given.states)
  for _ in 0..steps {
    if not search.goes_on() { return }
    choice = search.choices.last() else continue
    chosen = search.chosen()
    var blamed = copy given
    for depth, (view, state) in chosen {
      if choice.blame.without(ChoiceSet.only<1>(depth)) != choice.blame {
        blamed.choose(view, state)
      }
    }

    (view, current) = chosen[chosen.size - 1]
    for state in given.waiting_states() + [rules.flash] {
      if state == current or choice.untried & only(state) != 0 { continue }
      var candidate = copy blamed
      candidate.choose(view, state)
      expect model.first_table(candidate, puzzle, search.order) is none
    }
  }
}

test "the blamed choices alone rule out each state that's given up on" {
  ordering =
    each(Ordering.rest_first, :shuffled(1), :shuffled(2), :shuffled(3), :shuffled(4), :shuffled(5))
  (states, lengths, deadline) = each(
    (3, "2-3", "9"),
    (3, "3-4", "12"),
    (3, "4", "6"),
    (3, "5", "12"),
    (4, "2", "9"),
    (4, "3", "7"),
    (4, "4", "5"),
  )

  puzzle = Puzzle { ..puzzle_of(lengths, deadline), is_exact: each(false, true) }
  expect_blame_is_enough(Rule.new(states), puzzle, ordering, 200)
}

test "the blame is enough with entries given, too" {
  set_time_limit(120s)
  for seed in 0..1500 {
    var rng = random.new(seed)
    given = random_rule(edit rng, 4, rng.between(40, 80))
    ordering: Ordering = if rng.below(6) == 0 {
      :rest_first
    } else {
      :shuffled(u32.wrap(rng.next()))
    }

    lengths = ["2-3", "3", "3-4", "4", "5", "6"][rng.below(6)]
    expect_blame_is_enough(given, puzzle_of(lengths, "{rng.between(5, 24)}"), ordering, 100)
  }
}

fn views_in(row: [Symbol]) -> List<rules.View> {
  List.filled_by(row.size - 2, at => rules.View {
    left: row[at],
    own: row[at + 1],
    right: row[at + 2],
  })
}

// A row that it has just started or jumped back to hasn't read its entries yet.
fn Search.with_row_read(take self) -> Search<w> {
  if @choices.last() is some(last) { @table.choose(@choices.size - 1, last.entry, last.state) }
  _ = packed.read<w>(edit @words[@row.at..@row.end()], @table)
  self
}

test "a cycle is judged by the current chain's past, and blamed on all of it" {
  var search = Search.new<1>(Rule.new(4), puzzle_of(each("2-5", "3-6"), each("9", "40")))
  for _ in 0..1500 {
    if not search.goes_on() { return }
    var rule = Rule.new(4)
    chosen = search.chosen()
    for (view, state) in chosen { rule.choose(view, state) }

    length = search.row.length
    var row = chain.first_row(length), past = List<List<Symbol>>(), used = ChoiceSet.empty<1>()
    for _ in 0..search.row.tick {
      for depth, (view, _) in chosen {
        if views_in(row).has(view) { used = used.union(ChoiceSet.only<1>(depth)) }
      }

      row = chain.next_row(rule, row)
      past.push(copy row[1..length + 1])
    }

    expect search.with_row_read().all_causes() == used
    if not search.landmark.codes.is_empty() {
      expect past.has(List.filled_by(length, cell => Symbol(search.landmark.codes[0][cell])))
    }
  }
}

test "a restart forgets the last one's entries, and takes its own as given" (seed: u64) {
  var rng = random.new(seed), search = Search.new<1>(Rule.new(4), puzzle_of("2-3"))
  for _ in 0..3 {
    given = random_rule(edit rng, 4, 33)
    views = given.views().filter(view => given.next(view) != rules.blank and not view.is_quiet())
    assumed = views.map(view => Pick { entry: codes.entry_of(view, 4), state: given.next(view) })
    search.restart(assumed, 2, Int.max_value())
    var fresh = Search.new<1>(given, puzzle_of("2-3"))
    while fresh.goes_on() { expect search.goes_on() }
    expect not search.goes_on()
    expect search.picks() == assumed + fresh.picks()
  }
}

// Tiny rounds make the searches hand over their work, and their blame, as often as they can.
fn swept(given: Rule, puzzle: Puzzle, steps: Int) -> Rule? {
  if puzzle.rushed_length() is not none { return none }
  var sweep = Sweep.new<4>(given, puzzle)
  loop {
    match sweep.run(steps) {
      :searching => {}
      :exhausted => return none
      :found(picks) => {
        var rule = copy given
        for pick in picks {
          rule.choose(codes.view_of(pick.entry, given.states), pick.state)
        }

        return solution.plain_check(rule, puzzle).rule
      }
    }
  }
}

fn expect_same_verdict(given: Rule, puzzle: Puzzle, steps: Int) {
  expect (swept(given, puzzle, steps) is none) == (searched(given, puzzle) is none)
}

test "a sweep finds a table whenever one search alone does" {
  for seed in 0..1500 {
    var rng = random.new(seed)
    given = random_rule(edit rng, 4, rng.between(20, 60))
    lengths = ["2-3", "3-4", "4", "2-4", "5", "3,5"][rng.below(6)]
    asked = puzzle_of(lengths, ["2n-2", "2n", "n+2"][rng.below(3)])
    expect_same_verdict(given, Puzzle { ..asked, is_exact: rng.chance(0.5) }, 1 << rng.below(8))
  }
}

// A few puzzles would take one search hours.
fn is_quick(given: Rule, puzzle: Puzzle) -> Bool {
  var search = Search.new<4>(given, puzzle), steps = 20_000
  while steps > 0 {
    if search.run(edit steps) is :found | :exhausted { return true }
  }

  false
}

// With more states, some are spare and aren't tried. Above six, the table has another form.
test "a sweep agrees with one search alone when there are more states" (seed: u64) {
  var rng = random.new(seed)
  given = random_rule(edit rng, rng.between(5, 8), rng.between(55, 85))
  lengths = ["2-3", "3-4", "4", "2-4", "3,5", "2,17"][rng.below(6)]
  asked = puzzle_of(lengths, ["2n-2", "2n", "n+2"][rng.below(3)])
  puzzle = Puzzle { ..asked, is_exact: rng.chance(0.5) }
  if is_quick(given, puzzle) { expect_same_verdict(given, puzzle, 1 << rng.below(8)) }
}

test "a sweep mends Mazoyer's table, for chains of one word or several" (seed: u64) {
  var rng = random.new(seed)
  given = mazoyer_without(rng.sample(Rule.new(6).views(), 8).map(view => view.letters()))
  puzzle = puzzle_of("2-6,{rng.between(7, 40)}")
  expect swept(given, puzzle, 1 << rng.below(8)) is not none
}

test "a sweep rules out a puzzle without trying every spare state" {
  // The first cell sees the same at either length, so it flashes while the third still rests.
  given = entries.parse("G.| -> ., G.. -> .", each(5, 6, 8)).rule
  expect swept(given, puzzle_of("2"), 16) is not none
  expect swept(given, puzzle_of("2-3"), each(1, 16, 256)) is none
}

test "a choice isn't spent until each state is ruled out, or is as spare as one that is" {
  var search = Search.new<1>(entries.parse("AA| -> A", 6).rule, puzzle_of("3"))
  expect search.goes_on() and search.choices.size == 1
  (letters, is_spent) = each(
    (".GABC*", true),
    (".GAB*", true),
    (".GAC*", true),
    (".GA*", false),
    (".GB*", false),
    (".GABC", false),
  )
  search.choices[0].ruled_out = 0
  for byte in letters.bytes {
    search.choices[0].ruled_out |= only(rules.symbol_for(byte) else panic("it's a letter"))
  }

  expect search.has_ruled_out_all(0) == is_spent
}

test "the blame that a sweep's searches pass to each other is enough" {
  for seed in 0..300 {
    var rng = random.new(seed)
    given = random_rule(edit rng, 4, rng.between(40, 70))
    puzzle = puzzle_of(["2-3", "3-4", "4", "5"][rng.below(4)], "{rng.between(5, 9)}")
    var sweep = Sweep.new<1>(given, puzzle)
    for _ in 0..60 {
      if sweep.run(40) is not :searching { break }

      // Any state that no search has, or has yet to try, must fail by the blamed choices alone.
      busy = sweep.workers.filter(worker => worker.is_busy).map(worker => worker.search)
      for search in busy {
        depth = search.floor - 1
        choice = search.choices.get(depth) else continue
        var pending: States = 0, blame = choice.blame, blamed = copy given
        for other in busy {
          if search.agreement(other) < depth { continue }
          pending |= other.choices[depth].untried | only(other.picks()[depth].state)
          blame = blame.union(other.choices[depth].blame)
        }

        for at, (view, state) in search.chosen() {
          if blame.without(ChoiceSet.only<1>(at)) != blame { blamed.choose(view, state) }
        }

        for state in given.waiting_states() + [rules.flash] {
          if pending & only(state) != 0 { continue }
          var candidate = copy blamed
          candidate.choose(codes.view_of(choice.entry, given.states), state)
          expect searched(candidate, puzzle) is none
        }
      }
    }
  }
}
