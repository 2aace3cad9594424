import random
import ./helpers { puzzle_of, random_rule, slipped }
import ./model
import ./order { Order }

fn is_solvable(rule: Rule, puzzle: Puzzle) -> Bool {
  model.first_table(rule, puzzle, Order.rising(rule.states)) is not none
}

// Asks the plain search whether it's enough to delete at most this many of these entries.
fn can_delete(rule: Rule, views: [View], most: Int, puzzle: Puzzle) -> Bool {
  if is_solvable(rule, puzzle) { return true }
  if most == 0 { return false }
  for at, deleted in views {
    var rest = Rule.new(rule.states)
    for view in rule.views() {
      if view != deleted and rule.next(view) != blank { rest.choose(view, rule.next(view)) }
    }

    if can_delete(rest, views[at + 1..], most - 1, puzzle) { return true }
  }

  false
}

fn changed_views(given: Rule, table: Rule) -> List<View> {
  given.views().filter(view => given.next(view) != blank and table.next(view) != given.next(view))
}

test "a repair is as small as deleting entries in turn would show" (seed: u64) {
  var rng = random.new(seed)
  (states, lengths) = [(3, "2"), (3, "2-3"), (3, "4"), (4, "2-3"), (4, "3"), (5, "2")][rng.below(6)]
  deadline = ["2n-2", "2n-1"][rng.below(2)]
  puzzle = Puzzle { ..puzzle_of(lengths, deadline), is_exact: rng.below(2) == 0 }
  rule = random_rule(edit rng, states, if states == 3 { 80 } else { 120 / states })
  if is_solvable(rule, puzzle) { return }

  typed = rule.views().filter(view => rule.next(view) != blank)
  marked = Set.of(typed.filter(_ => rng.below(5) == 0))
  loose = typed.filter(view => not view.is_quiet() and not marked.has(view))
  most = rng.between(1, if states == 3 { 4 } else { 2 })
  repair = find(Entries { rule, marked }, puzzle, most, time_limit.unlimited) else {
    expect not can_delete(rule, loose, most, puzzle)
    return
  }

  changed = changed_views(rule, repair.solution.rule)
  expect changed.size == repair.size <= most and changed.all(view => loose.has(view))
  expect solution.plain_check(repair.solution.rule, puzzle).rule.states == states
  expect not can_delete(rule, loose, repair.size - 1, puzzle)
}

// Every entry that two cells need is wrong.
const all_wrong = "|G. -> ., G.| -> ., |GG -> ., GG| -> ., |.G -> ., .G| -> ."

fn size_of_repair(text: Str, most: Int) -> Int? {
  find(entries.parse(text, 3), puzzle_of("2"), most, time_limit.unlimited)?.size
}

test "a firm entry is never changed, even if that takes more changes or leaves none" {
  expect size_of_repair(all_wrong, 9) == 2
  expect size_of_repair(all_wrong, 1) is none
  expect size_of_repair("{all_wrong}, |G. -> .!", 9) == 3
  expect size_of_repair("{all_wrong}, |G. -> .!, G.| -> .!", 9) is none
}

test "the suspects are just the entries behind a failure" {
  given = entries.parse(slipped("|G. -> *"), 6)
  var pass = Pass {
    given: given.rule,
    puzzle: puzzle_of("2-20"),
    limit: time_limit.unlimited,
    rounds: first_rounds,
  }

  var views = given.rule.views().filter(view => given.rule.next(view) != blank)
  count = pass.bring_suspects_forward(Rule.new(6), edit views)
  expect views[..count].map(view => view.letters()) == ["|G."] and views.size == 121
}

test "two slips in Mazoyer's table are both found" {
  given = entries.parse(slipped("G.. -> *", slipped("GG. -> *")), 6)
  repair = find(given, puzzle_of("2-20"), 9, time_limit.unlimited) else panic("there's a repair")
  expect repair.changes(given).map(change => "{change}")
    == ["line 4: change G.. -> * to C", "line 11: change GG. -> * to B"]
}

// Ruling out some of the other changes would take far longer than a test may run.
test "a hard change doesn't hold up an easy one" {
  given = entries.parse(slipped(".CA -> C"), 6)
  expect find(given, puzzle_of("2-20"), 1, time_limit.unlimited)?.size == 1
}

test "a repair that has no time claims nothing" {
  limit = TimeLimit { end: Clock.monotonic() }
  expect find(entries.parse(all_wrong, 3), puzzle_of("2"), 9, limit) fails OutOfTime {}
}
