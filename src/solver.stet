// Runs the search, and accepts what it finds only after the plain check.
import ./puzzle { Length, Puzzle }
import ./rules { Rule, Symbol, View }
import ./search { Order, Progress, Search }
import ./solution { Solution }

// One order may be thousands of times luckier than another, so these race on separate cores. Each
// covers every table by itself. Rounds are counted in cell steps and not in time, so the same one
// wins on every machine.
const orders = [
  Order { cell: :leftmost, state: :rest },
  Order { cell: :leftmost, state: :rest, is_frugal: true },
  Order { cell: :leftmost, state: :own },
  Order { cell: :rightmost, state: :own },
]

const first_round_steps = 1 << 10
const max_round_steps = 1 << 21

pub type Answer =
  | solved(Solution)
  | impossible
  | rushed(Length)  // it's impossible, because this length's deadline is too soon for any table

// The search was stopped with no answer. This is the longest chain that it had started.
pub data Stopped { furthest: Length }

// Between rounds, it calls `keeps_going` with the longest chain that it has started.
pub fn solve(given: Rule, puzzle: Puzzle, keeps_going: fn(Length) -> Bool) -> Answer {
  claim if succeeds and result is :solved(found) {
    found.puzzle == puzzle and keeps(found.rule, given)
  }

  if puzzle.rushed_length() is some(length) { return :rushed(length) }
  chosen = search_for(given, puzzle, keeps_going) else return :impossible
  var rule = copy given
  for (view, state) in chosen {
    invariant keeps(rule, given)

    rule.choose(view, state) catch refusal { panic("the search broke a rule: {refusal.message}") }
  }

  :solved(solution.check(rule, puzzle) catch flaw {
    panic("the search's table fails for n = {flaw.length}")
  })
}

// The table has the states that were asked for, and every entry that was given.
spec fn keeps(rule: Rule, given: Rule) -> Bool {
  rule.states == given.states and every view: View {
    if given.next(view) != rules.blank { rule.next(view) == given.next(view) }
  }
}

// Every cell carries a bit for each open entry, so the narrowest set that holds them is fastest.
fn search_for(
  given: Rule,
  puzzle: Puzzle,
  keeps_going: fn(Length) -> Bool,
) -> List<(View, Symbol)>? {
  open_count = given.views().count(view => given.next(view) == rules.blank)
  match open_count.ceil_div(64) {
    0..=1 => search_with<1>(given, puzzle, keeps_going)
    2 => search_with<2>(given, puzzle, keeps_going)
    3..=4 => search_with<4>(given, puzzle, keeps_going)
    5..=8 => search_with<8>(given, puzzle, keeps_going)
    9..=16 => search_with<16>(given, puzzle, keeps_going)
    else => search_with<64>(given, puzzle, keeps_going)
  }
}

fn search_with<w>(
  given: Rule,
  puzzle: Puzzle,
  keeps_going: fn(Length) -> Bool,
) -> List<(View, Symbol)>? {
  var racers = orders.map(order => Racer { search: Search.new<w>(given, puzzle, order) })
  var cell_steps = first_round_steps
  loop {
    racers.parallel_each((_, edit racer) => { racer.progress = racer.search.run(cell_steps) })
    for racer in racers {
      match racer.progress {
        :searching => {}
        :found => return racer.search.chosen()
        :exhausted => return none
      }
    }

    furthest = racers.map(racer => racer.search.furthest).max() else panic("there are racers")
    if not keeps_going(furthest) { fail Stopped { furthest } }
    cell_steps = min(2 * cell_steps, max_round_steps)
  }
}

type Racer<w> { search: Search<w>, progress: Progress = :searching }
