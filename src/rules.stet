// The symbols that cells are drawn with, and the table that says what each cell does next.

// A symbol is a position in this text. The first 15 are the states that a waiting cell can be in.
pub const letters = ".GABCDEHIJKLMNO|*?"
const symbol_count = 18

pub type Symbol = u8 where it < symbol_count

pub const rest: Symbol = 0
pub const touched: Symbol = 1
pub const wall: Symbol = 15  // what an end cell sees on its open side
pub const flash: Symbol = 16
pub const blank: Symbol = 17  // an entry that nobody has chosen

// This counts rest, touched and flash. Four bits hold the 15 waiting states and the wall.
pub type StateCount = Int where 3 <= it <= 16

pub fn letter(symbol: Symbol) -> Char { Char(letters[symbol]) }

pub fn symbol_for(byte: u8) -> Symbol? {
  claim every symbol: Symbol { (result == symbol) == (letters[symbol] == byte) }

  letters.bytes.find(byte).map(at => Symbol(at))
}

// What a cell sees: its own state and its two neighbors'.
pub data View { left: Symbol, own: Symbol, right: Symbol }

pub fn View.letters(self) -> Text { "{letter(@left)}{letter(@own)}{letter(@right)}" }

pub fn View.is_quiet(self) -> Bool {
  @own == rest and (@left == rest or @left == wall) and (@right == rest or @right == wall)
}

// A table with this many states has room for the view.
pub spec fn View.fits(self, states: Int) -> Bool {
  @own < states - 1 and is_neighbor(@left, states) and is_neighbor(@right, states)
}

pub spec fn is_neighbor(symbol: Int, states: Int) -> Bool { symbol < states - 1 or symbol == wall }

pub spec fn is_state(symbol: Int, states: Int) -> Bool { symbol < states - 1 or symbol == flash }

type NextStates = [[[Symbol; symbol_count]; symbol_count]; symbol_count]

// A table of entries, some of which may be blank.
pub type Rule { pub readonly states: StateCount, entries: NextStates }
  // A resting cell with resting neighbors stays at rest, at either end too.
  claim @entries[rest][rest][rest] == rest and @entries[wall][rest][wall] == rest
  claim @entries[wall][rest][rest] == rest and @entries[rest][rest][wall] == rest
  // No entry uses more states than the table has.
  claim every view: View {
    next = @entries[view.left][view.own][view.right]
    next == blank or (view.fits(@states) and is_state(next, @states))
  }

// Returns a table that's blank, apart from the entries that keep resting cells at rest.
pub fn Rule.new(states: StateCount) -> Rule {
  claim result.states == states
  claim every view: View {
    result.next(view) == if view.is_quiet() { rest } else { blank }
  }

  var entries: NextStates = [[[blank; symbol_count]; symbol_count]; symbol_count]
  entries[rest][rest][rest] = rest
  entries[wall][rest][rest] = rest
  entries[rest][rest][wall] = rest
  entries[wall][rest][wall] = rest
  Rule { states, entries }
}

pub fn Rule.next(self, view: View) -> Symbol {
  claim result == blank or (view.fits(@states) and is_state(result, @states))

  @entries[view.left][view.own][view.right]
}

// It has the other's states, and every entry that the other has filled in.
pub spec fn Rule.keeps(self, given: Rule) -> Bool {
  @states == given.states and every view: View {
    if given.next(view) != blank { @next(view) == given.next(view) }
  }
}

// The table that has these two states' letters swapped, and rest wherever this one is blank.
pub spec fn Rule.renamed(self, a: Symbol, b: Symbol) -> Rule {
  opaque

  require a == b or (rest < a < @states - 1 and rest < b < @states - 1)
  claim result.states == @states
  claim every view: View { result.next(view) == @renamed_next(view, a, b) }

  var table = @entries
  for left in 0..symbol_count {
    invariant every view: View {
      if view.left < left {
        table[view.left][view.own][view.right] == @renamed_next(view, a, b)
      }
    }

    for own in 0..symbol_count {
      invariant every view: View {
        if view.left < left or (view.left == left and view.own < own) {
          table[view.left][view.own][view.right] == @renamed_next(view, a, b)
        }
      }

      for right in 0..symbol_count {
        invariant every view: View {
          if view.left < left
              or (view.left == left
                and (view.own < own or (view.own == own and view.right < right))) {
            table[view.left][view.own][view.right] == @renamed_next(view, a, b)
          }
        }

        table[left][own][right] =
          @renamed_next(View { left: Symbol(left), own: Symbol(own), right: Symbol(right) }, a, b)
      }
    }
  }

  prove every view: View {
    if view.is_quiet() { table[view.left][view.own][view.right] == rest }
  }

  prove View { left: rest, own: rest, right: rest }.is_quiet()
  Rule { states: @states, entries: table }
}

pub spec fn Rule.renamed_next(self, view: View, a: Symbol, b: Symbol) -> Symbol {
  if not view.fits(@states) { return blank }
  next = @next(View {
    left: swapped(view.left, a, b),
    own: swapped(view.own, a, b),
    right: swapped(view.right, a, b),
  })

  if next == blank { rest } else { swapped(next, a, b) }
}

pub spec fn swapped(symbol: Symbol, a: Symbol, b: Symbol) -> Symbol {
  if symbol == a { b } else if symbol == b { a } else { symbol }
}

// Returns the states that a cell can be in before it flashes.
pub fn Rule.waiting_states(self) -> List<Symbol> { List.filled_by(@states - 1, at => Symbol(at)) }

// Returns all that a cell can see on one side.
pub fn Rule.neighbors(self) -> List<Symbol> {
  claim every symbol: Symbol { result.has(symbol) == is_neighbor(symbol, @states) }

  @waiting_states() + [wall]
}

// Returns every view that the table has room for.
pub fn Rule.views(self) -> List<View> {
  claim every view: View { result.has(view) == view.fits(@states) }
  claim every j in 0..result.size {
    every i in 0..j { result[i] != result[j] }
  }

  var views = List<View>()
  (owns, neighbors) = (@waiting_states(), @neighbors())
  for i, own in owns {
    invariant every view: View { views.has(view) == (view.fits(@states) and view.own < i) }

    for j, left in neighbors {
      invariant every view: View {
        views.has(view)
          == (view.fits(@states)
            and (view.own < i or (view.own == own and neighbors[..j].has(view.left))))
      }

      for k, right in neighbors {
        invariant every view: View {
          views.has(view)
            == (view.fits(@states)
              and (view.own < i
                or (view.own == own
                  and (neighbors[..j].has(view.left)
                    or (view.left == left and neighbors[..k].has(view.right))))))
        }

        views.push(View { left, own, right })
      }
    }
  }

  views
}

pub table Refusal | message: LogLine {
  not_a_state     | "? marks a missing entry, and isn't a state"
  misplaced       | "| can only be a neighbor, and * can only come after the arrow"
  too_few_states  | "this uses a state that --states leaves no room for"
  wakes_rest      | "a resting cell with resting neighbors has to stay at rest"
  already_chosen  | "this entry already has a different state"
}

// What the refusal's message says is true of this entry.
spec fn Refusal.is_true_of(self, rule: Rule, view: View, next: Symbol) -> Bool {
  match self {
    :not_a_state => [view.left, view.own, view.right, next].has(blank)
    :misplaced => view.own == wall or next == wall or [view.left, view.own, view.right].has(flash)
    :too_few_states => any symbol in [view.left, view.own, view.right, next] {
      rule.states - 1 <= symbol < wall
    }
    :wakes_rest => view.is_quiet() and next != rest
    :already_chosen => rule.next(view) != blank and rule.next(view) != next
  }
}

// Fills in a blank entry. This is the only way to change a table.
pub fn Rule.choose(edit self, view: View, next: Symbol) {
  claim @states == old @states
  claim succeeds
    == (view.fits(@states)
      and is_state(next, @states)
      and ((old self).next(view) == blank or (old self).next(view) == next))
  claim if succeeds { @next(view) == next }
  claim if fails refusal { refusal.is_true_of(old self, view, next) }
  claim every other: View {
    if other != view or (old self).next(other) != blank { @next(other) == (old self).next(other) }
  }

  symbols = [view.left, view.own, view.right, next]
  if symbols.has(blank) { fail Refusal.not_a_state }
  if view.left > wall or view.own >= wall or view.right > wall or next == wall {
    fail Refusal.misplaced
  }

  if symbols.any(symbol => @states - 1 <= symbol < wall) { fail Refusal.too_few_states }
  if view.is_quiet() and next != rest { fail Refusal.wakes_rest }
  if @next(view) != blank and @next(view) != next { fail Refusal.already_chosen }
  @entries[view.left][view.own][view.right] = next
}
