// Looks for the fewest of a student's entries that have to change before a table can work.
//
// It tries one change, then two, and so on. Each change is to a suspect: one of a few entries that
// can't all stay. A table with those changes needs an ordinary search, which may be quick or take
// for ever. So a pass gives each table only so many rounds, and the next pass gives more.
import ./entries { Entries, Place }
import ./puzzle { Puzzle }
import ./reasons { is_answer, is_impossible }
import ./rules { Rule, Symbol, View, blank, flash }
import ./search
import ./solution { Solution, solves }
import ./solver
import ./time_limit { OutOfTime, TimeLimit }

const first_rounds = 4

// Most tables go wrong almost at once, so each gets a glance before a proper search.
const glance_steps = 1024
const glances_per_round = 32

// The tables that a pass left undecided share this many times its work in the next one.
const growth = 4

// A pass does this many times the work that's then spent on asking whether any change could help.
const work_per_aside = 4

// The table works, and has a result for each given entry, which for a firm one is the given result.
pub spec fn is_repair(rule: Rule, given: Entries, puzzle: Puzzle) -> Bool {
  solves(rule, puzzle) and rule.states == given.rule.states and every view: View {
    if given.rule.next(view) != blank {
      rule.next(view) != blank
        and if given.marked.has(view) or view.is_quiet() {
          rule.next(view) == given.rule.next(view)
        }
    }
  }
}

// How many of the given entries have a different result in this table.
pub spec fn change_count(rule: Rule, given: Rule) -> Int {
  given.views().count(view => given.next(view) != blank and rule.next(view) != given.next(view))
}

pub spec fn needs_at_least(count: Int, given: Entries, puzzle: Puzzle) -> Bool {
  every rule: Rule {
    if is_repair(rule, given, puzzle) { change_count(rule, given.rule) >= count }
  }
}

pub data Change { line: Int, view: View, from: Symbol, to: Symbol }

pub Change is Shown {
  fn text(self) -> Text {
    "line {@line}: change {@view.letters()} -> {rules.letter(@from)} to {rules.letter(@to)}"
  }
}

// A table that works, and how many of the given entries it changes.
pub data Repair { table: Solution, size: Int }

// Returns what to edit in the student's file, in the file's order.
pub fn Repair.changes(self, given: Entries) -> List<Change> {
  given.places.filter_map(place => {
    Place { line, view } = place
    (from, to) = (given.rule.next(view), @table.rule.next(view))
    if from == to { none } else { Change { line, view, from, to } }
  })
}

// Returns a smallest repair, unless it would take more than this many changes.
pub fn find(given: Entries, puzzle: Puzzle, most: Int, limit: TimeLimit) -> Repair? {
  proved require is_impossible(given.rule, puzzle)
  claim if succeeds and result is some(repair) {
    is_repair(repair.table.rule, given, puzzle)
      and repair.size == change_count(repair.table.rule, given.rule)
      and 1 <= repair.size <= most
      and needs_at_least(repair.size, given, puzzle)
  }

  claim if succeeds and result is none { needs_at_least(most + 1, given, puzzle) }
  claim if fails OutOfTime(_) { limit.has_run_out() }

  typed = given.rule.views().filter(view => given.rule.next(view) != blank)
  loose = typed.filter(view => not given.is_firm(view))
  firm =
    with_given(Rule.new(given.rule.states), given.rule, typed.filter(view => given.is_firm(view)))
  for size in 1..most + 1 {
    var rounds = first_rounds
    loop {
      var pass = Pass { given: given.rule, puzzle, limit, rounds }
      if pass.explore(firm, loose, size) is some(table) { return Repair { table, size } }
      if pass.undecided_count == 0 and size == most { return none }
      if pass.is_hopeless(firm) { return none }
      if pass.undecided_count == 0 { break }
      rounds = growth * pass.work / (glances_per_round * pass.undecided_count)
    }
  }

  none
}

type Pass {
  given: Rule,
  puzzle: Puzzle,
  limit: TimeLimit,
  rounds: Int,    // for each table
  work: Int = 0,  // in glances, and not in time, so that every machine finds the same repair
  undecided_count: Size = 0,
}

// Tries each table that keeps the settled entries, and changes just this many of the loose ones.
fn Pass.explore(edit self, settled: Rule, loose: [View], changes: Size) -> Solution? {
  if changes > loose.size { return none }
  if changes == 0 { return @attempt(with_given(settled, @given, loose)) }

  // Each suspect in turn is the first that changes.
  var kept = copy settled, views = copy loose
  suspect_count = @bring_suspects_forward(settled, edit views)
  for at, view in views[..suspect_count] {
    for state in kept.waiting_states() + [flash] {
      if state == @given.next(view) { continue }
      changed = with_entry(kept, view, state)
      if @explore(changed, views[at + 1..], changes - 1) is some(table) { return table }
    }

    kept = with_entry(kept, view, @given.next(view))
  }

  none
}

// Says whether the firm entries alone rule out every table, if a short search can tell.
fn Pass.is_hopeless(self, firm: Rule) -> Bool {
  rounds = @work / (glances_per_round * work_per_aside)
  var aside = Pass { given: @given, puzzle: @puzzle, limit: @limit, rounds }
  aside.attempt(firm) is none and aside.undecided_count == 0
}

// Moves some entries that can't all stay to the front, and returns how many there are. They're as
// few as glances can show, and otherwise all.
fn Pass.bring_suspects_forward(edit self, settled: Rule, edit views: [View]) -> Size {
  if not @glance(with_given(settled, @given, views)) { return views.size }

  // The first `count` can't all stay. It lets the last of them go, faster while that's still so,
  // and moves one that it can't spare to the front.
  var needed: Size = 0, count = views.size, stride = 1
  while needed < count {
    fewer = max(needed, count - stride)
    if @glance(with_given(settled, @given, views[..fewer])) {
      (count, stride) = (fewer, 2 * stride)
    } else if fewer < count - 1 {
      stride = 1
    } else {
      views[needed..count].rotate_right(1)
      (needed, stride) = (needed + 1, 1)
    }
  }

  count
}

// Says whether it's soon clear that no table keeps these entries.
fn Pass.glance(edit self, rule: Rule) -> Bool {
  if @limit.is_reached() { fail OutOfTime {} }
  @work += 1
  search.is_soon_ruled_out(rule, @puzzle, glance_steps)
}

fn Pass.attempt(edit self, rule: Rule) -> Solution? {
  if @glance(rule) { return none }
  var rounds = 1
  answer = solver.solve(rule, @puzzle, _ => {
    rounds += 1
    rounds <= @rounds and not @limit.is_reached()
  }) catch _ {
    @work += glances_per_round * @rounds
    @undecided_count += 1
    return none
  }

  @work += glances_per_round * rounds
  if answer is :solved(table) { table } else { none }
}

// Adds the given entries for these views.
fn with_given(take rule: Rule, given: Rule, views: [View]) -> Rule {
  for view in views {
    rule.choose(view, given.next(view)) catch _ { panic("each entry is settled only once") }
  }

  rule
}

fn with_entry(take rule: Rule, view: View, state: Symbol) -> Rule {
  rule.choose(view, state) catch _ { panic("each entry is settled only once") }
  rule
}
