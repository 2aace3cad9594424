// A plain search for the tests to compare with. It runs every chain again after each choice, and
// backtracks one choice at a time.
import ./puzzle { Puzzle }
import ./rules { Rule, View, blank, flash, rest, touched, wall }
import ./search { Order }

type Trial = works | broken | needs(View)

fn try_chain(rule: Rule, length: Int, deadline: Int, is_exact: Bool, order: Order) -> Trial {
  var cells = List.filled_by(length, at => if at == 0 { touched } else { rest })
  for tick in 1..=deadline {
    views = List.filled_by(length, at => View {
      left: cells.get(at - 1) else wall,
      own: cells[at],
      right: cells.get(at + 1) else wall,
    })

    cells = views.map(view => rule.next(view))
    if cells.any(cell => cell < wall) and (cells.has(flash) or tick == deadline) { return :broken }
    if is_exact and tick < deadline and cells.has(flash) { return :broken }
    open = views.filter(view => rule.next(view) == blank)
    if not open.is_empty() {
      return :needs(open[if order.cell is :leftmost { 0 } else { open.size - 1 }])
    }

    if cells.has(flash) { return :works }
  }

  :broken
}

// Returns the first table that works, in this order.
pub fn first_table(rule: Rule, puzzle: Puzzle, order: Order) -> Rule? {
  for span in puzzle.lengths.spans {
    for length in span.first..=span.last {
      match try_chain(rule, length, puzzle.deadline.tick(length), puzzle.is_exact, order) {
        :works => {}
        :broken => return none
        :needs(view) => {
          favorite = match order.state {
            :rest => rest
            :touched => touched
            :own => view.own
          }

          for state in (rule.waiting_states() + [flash]).sorted_by(state => state != favorite) {
            var longer = copy rule
            longer.choose(view, state) catch _ { panic("the entry was blank") }
            if first_table(longer, puzzle, order) is some(table) { return table }
          }

          return none
        }
      }
    }
  }

  rule
}
