// Steps long rows 64 cells at a time, with a byte for each cell of a vector.
import masks
import ./chain { ends_at, is_waiting_at, state_at }
import ./proofs/signals
import ./puzzle { Length }
import ./rules { Rule, Symbol, View, flash, rest, touched, wall }

pub const block_size = 64

// A view's index has four bits for each of its symbols.
const index_count = 1 << 12

// Up to this many states, a table fits in three vectors.
const max_vector_states = 6

// A view's place in those vectors is the sum of its symbols' weights. It's a number in base six,
// whose digits are the cell's own symbol, its right neighbor's and its left one's. Each waiting
// state is its own digit, and the wall is the last.
const wall_digit = max_vector_states - 1
const right_unit = max_vector_states
const own_unit = max_vector_states * right_unit

// A wall always has a wall on its right. So its own weight takes that neighbor's off again, and its
// places follow straight after the others, in the last vector.
const first_wall_place = wall_digit * own_unit
const right_wall_weight = wall_digit * right_unit
const own_wall_weight = first_wall_place - right_wall_weight

const own_weights = weights(own_unit, for_wall: own_wall_weight)
const right_weights = weights(right_unit, for_wall: right_wall_weight)

inline fn left_weight(symbol: u8) -> u8 { min(symbol, wall_digit) }

fn weights(unit: u8, for_wall: u8) -> [u8; block_size] {
  var table = [u8(0); block_size]
  for state in 0..wall_digit { table[state] = unit * u8(state) }
  table[wall] = for_wall
  table
}

pub type WideTable {
  pub readonly rule: ProofOnly<Rule>,
  fits_vectors: Bool,
  vectors: [Block; 3],
  by_index: [u8; index_count],
}
  claim every view: View {
    if view.fits(@rule.states) {
      @by_index[index_of(view.left, view.own, view.right)] == @rule.next(view)
        and if @fits_vectors {
          vector_at(@vectors, place_of(view.left, view.own, view.right)) == @rule.next(view)
        }
    }
  }
  claim if @fits_vectors { @rule.states <= max_vector_states and keeps_walls(@vectors) }

spec fn index_of(left: u8, own: u8, right: u8) -> Int {
  left % 16 + 16 * (own % 16) + 256 * (right % 16)
}

spec fn place_of(left: u8, own: u8, right: u8) -> u8 {
  left_weight(left) +% own_weights[own & 63] +% right_weights[right & 63]
}

spec fn vector_at(vectors: [Block; 3], place: u8) -> u8 {
  vectors[if place < 64 { 0 } else if place < 128 { 1 } else { 2 }][place & 63]
}

spec fn keeps_walls(vectors: [Block; 3]) -> Bool {
  every k in first_wall_place - 2 * block_size..block_size { vectors[2][k] == wall }
}

proof fn place_is_sum(left: u8, own: u8, right: u8) {
  require own < wall_digit or own == wall, right < wall_digit or right == wall
  claim place_of(left, own, right)
    == min(left, wall_digit)
      + right_unit * min(right, wall_digit)
      + if own == wall { own_wall_weight } else { own_unit * own }
}

pub fn WideTable.new(rule: Rule) -> WideTable {
  claim result.rule == rule

  fits_vectors = rule.states <= max_vector_states
  var vectors = [[u8(wall); block_size]; 3], by_index = [u8(wall); index_count]
  views = rule.views()
  prove every view: View {
    if fits_vectors and view.fits(rule.states) {
      place_of(view.left, view.own, view.right)
        == min(view.left, wall_digit)
          + right_unit * min(view.right, wall_digit)
          + own_unit * view.own
    }
  } by {
    place_is_sum(view.left, view.own, view.right)  // So no two views share a place.
  }

  for at, view in views {
    invariant every done in views[..at] {
      if fits_vectors {
        vector_at(vectors, place_of(done.left, done.own, done.right)) == rule.next(done)
      }
    }

    prove view.fits(rule.states)
    by_index[Int(view.left) | (Int(view.own) << 4) | (Int(view.right) << 8)] = rule.next(view)
    if fits_vectors {
      place = own_weights[view.own] + right_weights[view.right] + left_weight(view.left)
      prove place == place_of(view.left, view.own, view.right)
      vectors[place / block_size][place % block_size] = rule.next(view)
    }
  }

  WideTable { rule: proof_only(rule), fits_vectors, vectors, by_index: by_index }
}

// A row is a wall, whole blocks of cells that are filled out with walls, and one more wall.
pub type Chain { pub readonly length: Length, row: List<u8> }
  claim @row.size % block_size == 2 and @length <= @row.size - 2 < @length + block_size
  claim @row[0] == wall and every cell in @length + 1..@row.size { @row[cell] == wall }

// Cells are numbered from 1 here.
pub spec fn Chain.state(self, cell: Int) -> u8 { @row.get(cell) else wall }

// From this cell on, the row is the one that the puzzle's definition gives.
pub spec fn Chain.shows(self, rule: Rule, tick: Int, first: Int) -> Bool {
  every cell in max(first, 1)..=@length { @state(cell) == state_at(rule, @length, tick, cell) }
}

pub fn Chain.new(length: Length) -> Chain {
  claim result.length == length
  claim every rule: Rule { result.shows(rule, 0, 1) }

  var row = List.filled(length.round_up(block_size) + 2, u8(wall))
  row[1..length + 1].fill(rest)
  row[1] = touched
  Chain { length, row }
}

// Cells are numbered from 0 here.
pub inline fn Chain.cells(self) -> edit [u8] { @row[1..@length + 1] }

// Returns the cells, and the walls that fill out their last block.
pub inline fn Chain.blocks(self) -> [u8] { @row[1..@row.size - 1] }

pub inline fn Chain.has_row_of(self, other: Chain) -> Bool {
  claim if @length == other.length {
    result == every cell in 1..=@length { @state(cell) == other.state(cell) }
  }

  @row == other.row
}

// Cells are numbered from 1 here.
pub fn Chain.view_of(self, cell: Int) -> View {
  View { left: Symbol(@row[cell - 1]), own: Symbol(@row[cell]), right: Symbol(@row[cell + 1]) }
}

// Returns the tick at which a cell first flashes or needs a blank entry, or else the deadline.
pub simd fn last_tick(table: WideTable, length: Length, deadline: Int) -> Int {
  claim ends_at(table.rule, length, deadline, result)

  var chain = Chain.new(length), tick = 0
  while tick < deadline {
    tick += 1
    if chain.step(table, 0, tick) { break }
  }

  tick
}

// Steps to this tick, and returns whether a cell has flashed or needed a blank entry. Cells before
// `first`, which starts a block, are left stale.
pub inline fn Chain.step(edit self, table: WideTable, first: Size, tick: Int) -> Bool {
  proved require tick >= 1, first % block_size == 0, first < min(tick + 1, @length)
  proved require @shows(table.rule, tick - 1, first)
  proved require every cell in max(first, 1)..=@length {
    state_at(table.rule, @length, tick - 1, cell) < wall
  }

  claim @length == old @length and @shows(table.rule, tick, first + 1)
  claim result
    == any cell in first + 1..=@length { state_at(table.rule, @length, tick, cell) > wall }

  // The cells that the touch hasn't reached stay at rest.
  count = min(tick + 1, @length)
  spec (rule, length, before) = (table.rule, @length, @row)
  prove every cell in count + 1..=length {
    state_at(rule, length, tick - 1, cell) == rest and state_at(rule, length, tick, cell) == rest
  } by {
    signals.rests_ahead(rule, length, tick - 1, cell)
  }

  prove every cell in first + 1..before.size - 1 {
    table.looks_up(
      before[cell - 1],
      before[cell],
      before[cell + 1],
      state_at(rule, length, tick, cell),
    )
  }

  if table.fits_vectors {
    step_blocks(table.vectors, edit @row[first..count.round_up(block_size) + 2])
  } else {
    step_cells(table.by_index, edit @row[first..count + 2])
  }
}

spec fn WideTable.looks_up(self, left: u8, own: u8, right: u8, next: u8) -> Bool {
  (own == wall or @by_index[index_of(left, own, right)] == next)
    and if @fits_vectors { vector_at(@vectors, place_of(left, own, right)) == next }
}

type Block = [u8; block_size]

inline fn step_blocks(vectors: [Block; 3], edit row: [u8]) -> Bool {
  proved require row.size % block_size == 2
  claim row[0] == old row[0] and row[row.size - 1] == old row[row.size - 1]
  claim every cell in 1..row.size - 1 { row[cell] == vector_at(vectors, place_at(old row, cell)) }
  claim result == any cell in 1..row.size - 1 { row[cell] >= flash }

  var at: Size = 0, seen = [u8(0); block_size], places = places_in(row)
  loop {
    invariant at % block_size == 0 and at + block_size + 2 <= row.size and row[0] == old row[0]
    invariant every cell in 1..at + 1 { row[cell] == vector_at(vectors, place_at(old row, cell)) }
    invariant every cell in at + 1..row.size { row[cell] == (old row)[cell] }
    invariant every k in 0..block_size { places[k] == place_at(old row, at + 1 + k) }
    invariant (any k in 0..block_size { seen[k] >= flash })
      == any cell in 1..at + 1 { row[cell] >= flash }

    var states = [u8(0); block_size]
    for k in 0..block_size { states[k] = vectors[2][places[k] & 63] }
    for part in reverse 0..2 {
      invariant every k in 0..block_size {
        states[k]
          == if places[k] < block_size * (part + 1) {
            vectors[part][places[k] & 63]
          } else {
            vector_at(vectors, places[k])
          }
      }

      for k in 0..block_size {
        state = vectors[part][places[k] & 63]
        states[k] = if places[k] < u8(block_size * (part + 1)) { state } else { states[k] }
      }
    }

    prove every k in 0..block_size { states[k] == vector_at(vectors, places[k]) }
    for k in 0..block_size { seen[k] |= states[k] }
    if at + 2 * block_size + 2 > row.size {
      for k in 0..block_size { row[at + 1 + k] = states[k] }
      return masks.bitmask_x64(k => seen[k] >= flash) != 0
    }

    // The next block has to see this one's last cell before it changes.
    places = places_in(row[at + block_size..])
    for k in 0..block_size { row[at + 1 + k] = states[k] }
    at += block_size
  }
}

spec fn place_at(row: [u8], cell: Int) -> u8 {
  require 0 < cell < row.size - 1

  place_of(row[cell - 1], row[cell], row[cell + 1])
}

inline fn places_in(row: [u8]) -> Block {
  require row.size >= block_size + 2
  claim every k in 0..block_size { result[k] == place_at(row, k + 1) }

  var places = [u8(0); block_size]
  for k in 0..block_size {
    places[k] =
      left_weight(row[k]) +% own_weights[row[k + 1] & 63] +% right_weights[row[k + 2] & 63]
  }

  places
}

fn step_cells(by_index: [u8; index_count], edit row: [u8]) -> Bool {
  proved require row.size >= 2, every symbol in row { symbol <= wall }
  claim row[0] == old row[0] and row[row.size - 1] == old row[row.size - 1]
  claim every cell in 1..row.size - 1 {
    row[cell] == by_index[index_of((old row)[cell - 1], (old row)[cell], (old row)[cell + 1])]
  }

  claim result == any cell in 1..row.size - 1 { row[cell] >= flash }

  var window = (u32(row[0]) << 4) | (u32(row[1]) << 8), seen: u8 = 0
  for cell in 1..row.size - 1 {
    invariant row[0] == old row[0] and window >> 4 == (old row)[cell - 1] + 16 * (old row)[cell]

    window = (window >> 4) | (u32(row[cell + 1]) << 8)
    row[cell] = by_index[window]
    seen |= row[cell]
  }

  seen >= flash
}
