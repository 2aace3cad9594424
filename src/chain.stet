// Says what one chain does, and runs it the plain way, a cell at a time. That shares no stepping
// code with the search or the check, which the tests compare with it.
import ./puzzle { Length }
import ./rules { Rule, Symbol, View, blank, flash, rest, touched, wall }

// The puzzle's definition. Cells are numbered from 1, and cell 1 is touched at tick 0.
pub spec fn state_at(rule: Rule, length: Int, tick: Int, cell: Int) -> Symbol {
  claim result < rule.states - 1 or result >= wall
  claim (result == wall) == (cell < 1 or cell > length)

  if cell < 1 or cell > length { return wall }
  if tick <= 0 {
    return if cell == 1 { touched } else { rest }
  }

  rule.next(View {
    left: state_at(rule, length, tick - 1, cell - 1),
    own: state_at(rule, length, tick - 1, cell),
    right: state_at(rule, length, tick - 1, cell + 1),
  })
}

// Every cell flashes at this tick. Before it, none has flashed or needed a blank entry.
pub spec fn flashes_together(rule: Rule, length: Int, tick: Int) -> Bool {
  (every cell in 1..=length { state_at(rule, length, tick, cell) == flash })
    and every earlier in 0..tick { is_waiting_at(rule, length, earlier) }
}

pub spec fn is_waiting_at(rule: Rule, length: Int, tick: Int) -> Bool {
  every cell in 1..=length { state_at(rule, length, tick, cell) < wall }
}

pub spec fn has_waited(rule: Rule, length: Int, tick: Int) -> Bool {
  every earlier in 0..=tick { is_waiting_at(rule, length, earlier) }
}

pub spec fn are_same_rows(rule: Rule, length: Int, a: Int, b: Int) -> Bool {
  every cell in 1..=length {
    state_at(rule, length, a, cell) == state_at(rule, length, b, cell)
  }
}

// No row before this tick repeats an earlier one.
pub spec fn is_fresh_before(rule: Rule, length: Int, tick: Int) -> Bool {
  every later in 0..tick {
    every earlier in 0..later { not are_same_rows(rule, length, earlier, later) }
  }
}

// The run goes on to this tick, and no further: a cell has flashed or needed a blank entry, or the
// deadline has come.
pub spec fn ends_at(rule: Rule, length: Int, deadline: Int, tick: Int) -> Bool {
  0 <= tick <= max(deadline, 0)
    and (every earlier in 0..tick { is_waiting_at(rule, length, earlier) })
    and (tick >= deadline or not is_waiting_at(rule, length, tick))
}

// A row has a wall at each end, so cell 1 is at index 1.
spec fn is_row_at(row: [Symbol], rule: Rule, length: Int, tick: Int) -> Bool {
  row.size == length + 2
    and every cell in 0..row.size { row[cell] == state_at(rule, length, tick, cell) }
}

pub fn first_row(length: Length) -> List<Symbol> {
  var row = List.filled(length + 2, rest)
  row[0] = wall
  row[1] = touched
  row[length + 1] = wall
  row
}

pub fn next_row(rule: Rule, row: [Symbol]) -> List<Symbol> {
  claim result.size == row.size
  claim every cell in 0..row.size {
    result[cell] == if 0 < cell < row.size - 1 { rule.next(view_of(row, cell)) } else { wall }
  }

  var next = List.filled(row.size, wall)
  for cell in 1..row.size - 1 { next[cell] = rule.next(view_of(row, cell)) }
  next
}

fn view_of(row: [Symbol], cell: Int) -> View {
  View { left: row[cell - 1], own: row[cell], right: row[cell + 1] }
}

pub type Ending =
  | together       // every cell flashed
  | early(Int)     // this cell flashed, and another didn't
  | missing(View)  // a cell needed this entry, which is blank
  | repeats(Int)   // the row was the one that first appeared at this tick
  | late           // no cell had flashed by the deadline, and no row had repeated

pub data Run { tick: Int, ending: Ending }

// The chain ends at this tick, in this way, and no sooner.
pub spec fn Run.is_of(self, rule: Rule, length: Int, deadline: Int) -> Bool {
  0 <= @tick <= max(deadline, 0)
    and (every earlier in 0..@tick { is_waiting_at(rule, length, earlier) })
    and is_fresh_before(rule, length, @tick)
    and match @ending {
      :together => 1 <= @tick and flashes_together(rule, length, @tick)
      :early(_) => not is_waiting_at(rule, length, @tick)
        and not flashes_together(rule, length, @tick)
        and every cell in 1..=length { state_at(rule, length, @tick, cell) != blank }
      :missing(_) =>
        not is_waiting_at(rule, length, @tick) and not flashes_together(rule, length, @tick)
      :repeats(first) => 0 <= first < @tick and are_same_rows(rule, length, first, @tick)
      :late => @tick >= deadline
        and is_waiting_at(rule, length, @tick)
        and is_fresh_before(rule, length, @tick + 1)
    }
}

// Steps a chain until a cell flashes or needs a blank entry, a row repeats or the deadline comes.
// It keeps every row.
pub fn run(rule: Rule, length: Length, deadline: Int) -> Run {
  claim result.is_of(rule, length, deadline)

  var rows: List<List<Symbol>> = [first_row(length)], tick = 0
  while tick < deadline {
    // The rows are the ones that the puzzle's definition gives.
    invariant 0 <= tick <= max(deadline, 0) and rows.size == tick + 1
    invariant every at, row in rows { is_row_at(row, rule, length, at) }

    // No cell has flashed so far, and no row has repeated.
    invariant every earlier in 0..=tick { is_waiting_at(rule, length, earlier) }
    invariant is_fresh_before(rule, length, tick + 1)

    row = rows[tick]
    next = next_row(rule, row)
    tick += 1
    prove is_row_at(next, rule, length, tick)
    prove every at, earlier in rows { (earlier == next) == are_same_rows(rule, length, at, tick) }
    if ending_of(row, next) is some(ending) { return Run { tick, ending } }
    if rows.find(next) is some(first) { return Run { tick, ending: :repeats(first) } }
    rows.push(next)
  }

  Run { tick, ending: :late }
}

// Returns none if every cell is still waiting.
fn ending_of(row: [Symbol], next: [Symbol]) -> Ending? {
  require row.size == next.size, next.size >= 3
  claim (result is none) == every cell in 1..next.size - 1 { next[cell] < wall }
  claim (result is some(:together)) == every cell in 1..next.size - 1 { next[cell] == flash }
  claim if result is some(:early(_)) {
    every cell in 1..next.size - 1 { next[cell] != blank }
  }

  cells = next[1..next.size - 1]
  if cells.all(state => state < wall) { return none }
  if cells.all(state => state == flash) { return :together }
  if cells.find(blank) is some(at) { return :missing(view_of(row, at + 1)) }
  :early(next.find(flash) else panic("a table never turns a cell into a wall"))
}
