// Looks for the fewest of a student's entries that have to change before a table can work.
//
// It tries one change, then two, and so on. Each change is to a suspect: one of a few entries that
// can't all stay. A table with those changes needs an ordinary search, which may be quick or take
// for ever. So a pass gives each table only so many rounds, and the next pass gives more.
part proofs/repair

import ./checker
import ./entries { Entries, Place }
import ./puzzle { Puzzle }
import ./rules { Rule, Symbol, View, blank, flash }
import ./search
import ./solution { Solution, is_answer, is_impossible, solves }
import ./solver
import ./time_limit { OutOfTime, TimeLimit }

const first_rounds = 4

// Most tables go wrong almost at once, so each gets a glance before a proper search.
const glance_steps = 1024
const glances_per_round = 32

// The tables that a pass left undecided share this many times its work in the next one.
const growth = 4

// A pass does this many times the work that's then spent on asking whether any change could help.
const work_per_aside = 4

pub spec fn is_repair(rule: Rule, given: Entries, puzzle: Puzzle) -> Bool {
  is_variant(rule, given) and solves(rule, puzzle)
}

// The table has a result for each given entry, which for a firm one is the given result.
spec fn is_variant(rule: Rule, given: Entries) -> Bool {
  rule.states == given.rule.states and every view: View {
    if given.rule.next(view) != blank {
      rule.next(view) != blank
        and if given.marked.has(view) or view.is_quiet() {
          rule.next(view) == given.rule.next(view)
        }
    }
  }
}

// How many of the given entries have a different result in this table.
pub spec fn change_count(rule: Rule, given: Rule) -> Int {
  given.views().count(view => given.next(view) != blank and rule.next(view) != given.next(view))
}

pub spec fn needs_at_least(count: Int, given: Entries, puzzle: Puzzle) -> Bool {
  every rule: Rule {
    if is_repair(rule, given, puzzle) { change_count(rule, given.rule) >= count }
  }
}

pub data Change { line: Int, view: View, from: Symbol, to: Symbol }

pub Change is Shown {
  fn text(self) -> Text {
    "line {@line}: change {@view.letters()} -> {rules.letter(@from)} to {rules.letter(@to)}"
  }
}

// A table that works, and how many of the given entries it changes.
pub data Repair { solution: Solution, size: Int }

// Returns what to edit in the student's file, in the file's order.
pub fn Repair.changes(self, given: Entries) -> List<Change> {
  // Each line that has a changed entry is listed, with the table's result, and nothing else is.
  claim every change: Change {
    result.has(change)
      == (given.places.has(Place { line: change.line, view: change.view })
        and change.from == given.rule.next(change.view)
        and change.to == @solution.rule.next(change.view)
        and change.from != change.to)
  }

  given.places.filter_map(place => {
    Place { line, view } = place
    (from, to) = (given.rule.next(view), @solution.rule.next(view))
    if from == to { none } else { Change { line, view, from, to } }
  })
}

// Returns a smallest repair, unless it would take more than this many changes.
pub fn find(given: Entries, puzzle: Puzzle, most: Int, limit: TimeLimit) -> Repair? {
  proved require is_impossible(given.rule, puzzle)
  claim before solver.solve(_, asked, _, _, _) { asked == puzzle }
  claim before checker.check_within(_, asked, _) { asked == puzzle }
  claim if succeeds and result is some(repair) {
    is_repair(repair.solution.rule, given, puzzle)
      and repair.size == change_count(repair.solution.rule, given.rule)
      and 1 <= repair.size <= most
      and needs_at_least(repair.size, given, puzzle)
  }

  claim if succeeds and result is none { needs_at_least(most + 1, given, puzzle) }
  claim if fails OutOfTime(_) { limit.has_run_out() }

  (firm, loose) = firm_and_loose(given)
  for size in 1..most + 1 {
    invariant needs_at_least(size, given, puzzle)

    var rounds = first_rounds
    loop {
      var pass = Pass { given: given.rule, puzzle, limit, rounds }
      if pass.explore(firm, loose, size) is some(solution) { return Repair { solution, size } }
      if pass.undecided_count == 0 and size == most { return none }
      if pass.is_hopeless(firm) { return none }
      if pass.undecided_count == 0 { break }
      rounds = growth * pass.work / (glances_per_round * pass.undecided_count)
    }
  }

  none
}

// Returns the table of the firm entries, and the views of the others.
fn firm_and_loose(given: Entries) -> (Rule, List<View>) {
  claim every rule: Rule {
    is_variant(rule, given) == has_results(rule, result.0, result.1)
  }

  claim every rule: Rule {
    if is_variant(rule, given) {
      change_count(rule, given.rule) == differences(rule, given.rule, result.1)
    }
  }

  views = given.rule.views()
  firm = views.filter(view => given.rule.next(view) != blank and given.is_firm(view))
  loose = views.filter(view => given.rule.next(view) != blank and not given.is_firm(view))
  (with_given(Rule.new(given.rule.states), given.rule, firm), loose)
}

type Pass {
  given: Rule,
  puzzle: Puzzle,
  limit: TimeLimit,
  rounds: Int,    // for each table
  work: Int = 0,  // in glances, and not in time, so that every machine finds the same repair
  undecided_count: Size = 0,
}

// Tries each table that keeps the settled entries, and changes just this many of the loose ones.
fn Pass.explore(edit self, settled: Rule, loose: [View], changes: Size) -> Solution? {
  claim before solver.solve(_, asked, _, _, _) { asked == old @puzzle }
  claim before checker.check_within(_, asked, _) { asked == old @puzzle }
  claim @is_like(old self) and @undecided_count >= old @undecided_count
  claim if fails OutOfTime(_) { @limit.has_run_out() }
  claim if succeeds and result is some(solution) {
    is_way(solution.rule, settled, loose, @puzzle)
      and differences(solution.rule, @given, loose) == changes
  }

  claim if succeeds and result is none and @undecided_count == old @undecided_count {
    every rule: Rule {
      if is_way(rule, settled, loose, @puzzle) { differences(rule, @given, loose) != changes }
    }
  }

  if changes > loose.size { return none }
  if changes == 0 { return @attempt(with_given(settled, @given, loose)) }

  // Each suspect in turn is the first that changes.
  var kept = copy settled, views = copy loose
  suspect_count = @bring_suspects_forward(settled, edit views)
  spec undecided_count = @undecided_count
  proof order_is_ignored(views, loose, settled, @given, @puzzle)
  for at, view in views[..suspect_count] {
    invariant @is_like(old self)
      and @undecided_count >= undecided_count
      and kept.states == settled.states
    invariant every rule: Rule {
      rule.keeps(kept) == has_given(rule, settled, @given, views[..at])
    }

    invariant if @undecided_count == undecided_count {
      every rule: Rule {
        if is_way(rule, settled, views, @puzzle) and differences(rule, @given, views) == changes {
          rule.keeps(kept)
        }
      }
    }

    prove every rule: Rule {
      if rule.keeps(kept) and rule.next(view) != @given.next(view) {
        differences(rule, @given, views) == 1 + differences(rule, @given, views[at + 1..])
      }
    } by {
      first_change(rule, @given, views, at)
    }

    states = kept.waiting_states() + [flash]
    prove every state: Symbol {
      if rules.is_state(state, kept.states) { states.has(state) }
    }

    for tried, state in states {
      invariant if @undecided_count == undecided_count {
        every rule: Rule {
          if is_way(rule, settled, views, @puzzle) and differences(rule, @given, views) == changes {
            rule.keeps(kept)
              and (rule.next(view) == @given.next(view) or not states[..tried].has(rule.next(view)))
          }
        }
      }

      if state == @given.next(view) { continue }
      changed = with_entry(kept, view, state)
      if @explore(changed, views[at + 1..], changes - 1) is some(solution) { return solution }
    }

    kept = with_entry(kept, view, @given.next(view))
  }

  none
}

// Says whether the firm entries alone rule out every table, if a short search can tell.
fn Pass.is_hopeless(self, firm: Rule) -> Bool {
  claim if succeeds and result { is_impossible(firm, @puzzle) }
  claim if fails OutOfTime(_) { @limit.has_run_out() }

  rounds = @work / (glances_per_round * work_per_aside)
  var aside = Pass { given: @given, puzzle: @puzzle, limit: @limit, rounds }
  aside.attempt(firm) is none and aside.undecided_count == 0
}

// Moves some entries that can't all stay to the front, and returns how many there are. They're as
// few as glances can show, and otherwise all.
fn Pass.bring_suspects_forward(edit self, settled: Rule, edit views: [View]) -> Size {
  claim @is_like(old self) and @undecided_count == old @undecided_count
  claim if fails OutOfTime(_) { @limit.has_run_out() }
  claim is_permutation(views, old views)
  claim if succeeds {
    result == views.size
      or (result < views.size and cannot_all_stay(views[..result], settled, @given, @puzzle))
  }

  if not @glance(with_given(settled, @given, views)) { return views.size }

  // It lets entries go from the back, faster as it succeeds, and moves one that it can't spare to
  // the front.
  var needed: Size = 0, count = views.size, stride = 1
  while needed < count {
    // The first `count` are always enough to rule out every table.
    invariant cannot_all_stay(views[..count], settled, @given, @puzzle)

    fewer = max(needed, count - stride)
    if @glance(with_given(settled, @given, views[..fewer])) {
      (count, stride) = (fewer, 2 * stride)
    } else if fewer < count - 1 {
      stride = 1
    } else {
      spec before = views
      views[needed..count].rotate_right(1)
      prove views[needed] == before[count - 1]
      prove every i in needed..count - 1 { views[i + 1] == before[i] }
      (needed, stride) = (needed + 1, 1)
    }
  }

  count
}

// Says whether it's soon clear that no table keeps these entries.
fn Pass.glance(edit self, rule: Rule) -> Bool {
  claim @is_like(old self) and @undecided_count == old @undecided_count
  claim if succeeds and result { is_impossible(rule, @puzzle) }
  claim if fails OutOfTime(_) { @limit.has_run_out() }

  if @limit.is_reached() { fail OutOfTime {} }
  @work += 1
  search.is_soon_ruled_out(rule, @puzzle, glance_steps)
}

fn Pass.attempt(edit self, rule: Rule) -> Solution? {
  claim @is_like(old self) and @undecided_count >= old @undecided_count
  claim if succeeds and result is some(solution) { is_answer(solution.rule, rule, @puzzle) }
  claim if succeeds and result is none and @undecided_count == old @undecided_count {
    is_impossible(rule, @puzzle)
  }

  claim if fails OutOfTime(_) { @limit.has_run_out() }

  if @glance(rule) { return none }
  var rounds = 1
  answer = solver.solve(rule, @puzzle, @limit, max_rounds: @rounds, after_round: _ => {
    rounds += 1
  }) catch _ {
    @work += glances_per_round * @rounds
    @undecided_count += 1
    return none
  }

  @work += glances_per_round * rounds
  if answer is :solved(solution) { solution } else { none }
}

// Adds the given entries for these views.
fn with_given(take rule: Rule, given: Rule, views: [View]) -> Rule {
  claim every other: Rule {
    other.keeps(result) == has_given(other, old rule, given, views)
  }

  for view in views { rule = with_entry(rule, view, given.next(view)) }

  rule
}

fn with_entry(take rule: Rule, view: View, state: Symbol) -> Rule {
  claim state != blank and result.states == old rule.states
  claim every other: Rule {
    other.keeps(result) == (other.keeps(old rule) and other.next(view) == state)
  }

  rule.choose(view, state) catch _ { panic("each entry is settled only once") }
  rule
}
