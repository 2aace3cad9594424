// A plain search for the tests to compare with. It runs every chain again after each choice, and
// backtracks one choice at a time.
import ./order { Order }
import ./codes
import ./puzzle { Puzzle }
import ./rules { Rule, Symbol, View, blank, flash, rest, touched, wall }

type ChainOutcome = works | broken | needs(View)

fn try_chain(rule: Rule, length: Int, deadline: Int, is_exact: Bool) -> ChainOutcome {
  var cells = List.filled_by(length, at => if at == 0 { touched } else { rest })
  for tick in 1..=deadline {
    views = List.filled_by(length, at => View {
      left: cells.get(at - 1) else wall,
      own: cells[at],
      right: cells.get(at + 1) else wall,
    })

    cells = views.map(view => rule.next(view))
    if cells.any(cell => cell < wall) and (cells.has(flash) or tick == deadline) { return :broken }
    if is_exact and tick < deadline and cells.has(flash) { return :broken }
    if views.first_where(view => rule.next(view) == blank) is some(open) { return :needs(open) }
    if cells.has(flash) { return :works }
  }

  :broken
}

// Returns the first table that works, in this order.
pub fn first_table(rule: Rule, puzzle: Puzzle, states_order: Order) -> Rule? {
  for span in puzzle.lengths.spans {
    for length in span.first..=span.last {
      match try_chain(rule, length, puzzle.deadline.tick(length), puzzle.is_exact) {
        :works => {}
        :broken => return none
        :needs(view) => {
          for state in states_to_try(rule, view, states_order) {
            var longer = copy rule
            longer.choose(view, state) catch _ { panic("the entry was blank") }
            if first_table(longer, puzzle, states_order) is some(table) { return table }
          }

          return none
        }
      }
    }
  }

  rule
}

// Returns every state. Of those that the table doesn't mention, all but the lowest come last.
fn states_to_try(rule: Rule, view: View, states_order: Order) -> List<Symbol> {
  var named = order.only(rest) | order.only(touched) | order.only(flash)
  for other in rule.views() {
    next = rule.next(other)
    if next == blank { continue }
    for symbol in [other.left, other.own, other.right, next] { named |= order.only(symbol) }
  }

  var spare = rule.waiting_states().filter(state => named & order.only(state) == 0)
  var untried = named & ~order.only(wall), states = List<Symbol>()
  if not spare.is_empty() { untried |= order.only(spare.remove(0)) }
  while untried != 0 {
    state = states_order.next(codes.entry_of(view, rule.states), untried)
    untried &= ~order.only(state)
    states.push(state)
  }

  states + spare
}
