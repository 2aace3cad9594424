// Runs the search, and accepts what it finds only after the plain check.
import ./puzzle { Length, Puzzle }
import ./rules { Rule, Symbol, View }
import ./search { Search }
import ./solution { Solution }

const cell_steps_per_round = 1 << 20

pub type Answer =
  | solved(Solution)
  | impossible
  | rushed(Length)  // it's impossible, because this length's deadline is too soon for any table

// The search was stopped with no answer. This is the longest chain that it had started.
pub data Stopped { furthest: Length }

// Every few milliseconds, it calls `keeps_going` with the longest chain that it has started.
pub fn solve(given: Rule, puzzle: Puzzle, keeps_going: fn(Length) -> Bool) -> Answer {
  claim if succeeds and result is :solved(found) {
    found.puzzle == puzzle and keeps(found.rule, given)
  }

  if puzzle.rushed_length() is some(length) { return :rushed(length) }
  chosen = search_for(given, puzzle, keeps_going) else return :impossible
  var rule = copy given
  for (view, state) in chosen {
    invariant keeps(rule, given)

    rule.choose(view, state) catch refusal { panic("the search broke a rule: {refusal.message}") }
  }

  :solved(solution.check(rule, puzzle) catch flaw {
    panic("the search's table fails for n = {flaw.length}")
  })
}

// The table has the states that were asked for, and every entry that was given.
spec fn keeps(rule: Rule, given: Rule) -> Bool {
  rule.states == given.states and every view: View {
    if given.next(view) != rules.blank { rule.next(view) == given.next(view) }
  }
}

// Every cell carries a bit for each open entry, so the narrowest set that holds them is fastest.
fn search_for(
  given: Rule,
  puzzle: Puzzle,
  keeps_going: fn(Length) -> Bool,
) -> List<(View, Symbol)>? {
  open_count = given.views().count(view => given.next(view) == rules.blank)
  match open_count.ceil_div(64) {
    0..=1 => search_with<1>(given, puzzle, keeps_going)
    2 => search_with<2>(given, puzzle, keeps_going)
    3..=4 => search_with<4>(given, puzzle, keeps_going)
    5..=8 => search_with<8>(given, puzzle, keeps_going)
    9..=16 => search_with<16>(given, puzzle, keeps_going)
    else => search_with<64>(given, puzzle, keeps_going)
  }
}

fn search_with<w>(
  given: Rule,
  puzzle: Puzzle,
  keeps_going: fn(Length) -> Bool,
) -> List<(View, Symbol)>? {
  var search = Search.new<w>(given, puzzle)
  loop {
    match search.run(cell_steps_per_round) {
      :searching => if not keeps_going(search.furthest) {
        fail Stopped { furthest: search.furthest }
      }
      :found => return search.chosen()
      :exhausted => return none
    }
  }
}
