// Steps long rows 64 cells at a time, with a byte for each cell of a vector.
import masks
import ./puzzle { Length }
import ./rules { Rule, flash, rest, touched, wall }

pub const block_size = 64
const entry_count = 1 << 12

// Up to this many states, a table fits in three vectors.
const max_vector_states = 6

// A view's place in those vectors is the sum of its symbols' weights. A wall always has a wall on
// its right, so its places can follow straight after the others.
const own_weights = weights(36, for_wall: 150)
const right_weights = weights(6, for_wall: 30)

inline fn left_weight(symbol: u8) -> u8 { min(symbol, 5) }

fn weights(unit: u8, for_wall: u8) -> [u8; block_size] {
  var table = [u8(0); block_size]
  for state in 0..max_vector_states - 1 { table[state] = unit * u8(state) }
  table[wall] = for_wall
  table
}

pub type Table { fits_vectors: Bool, vectors: [[u8; block_size]; 3], by_entry: [u8; entry_count] }

pub fn Table.new(rule: Rule) -> Table {
  fits_vectors = rule.states <= max_vector_states
  var vectors = [[u8(wall); block_size]; 3], by_entry = [u8(wall); entry_count]
  for view in rule.views() {
    by_entry[Int(view.left) | (Int(view.own) << 4) | (Int(view.right) << 8)] = rule.next(view)
    if fits_vectors {
      place = own_weights[view.own] + right_weights[view.right] + left_weight(view.left)
      vectors[place / block_size][place % block_size] = rule.next(view)
    }
  }

  Table { fits_vectors, vectors, by_entry }
}

// A row is a wall, whole blocks of cells that are filled out with walls, and one more wall.
pub type Chain { pub readonly length: Length, row: List<u8> }

pub fn Chain.new(length: Length) -> Chain {
  var row = List.filled(length.round_up(block_size) + 2, u8(wall))
  row[1..length + 1].fill(rest)
  row[1] = touched
  Chain { length, row }
}

// Cells are numbered from 0 here.
pub inline fn Chain.cells(self) -> edit [u8] { @row[1..@length + 1] }

// Returns the cells, and the walls that fill out their last block.
pub inline fn Chain.blocks(self) -> [u8] { @row[1..@row.size - 1] }

// Returns the tick at which a cell first flashes or needs a blank entry, or else the deadline.
pub simd fn last_tick(table: Table, length: Length, deadline: Int) -> Int {
  var chain = Chain.new(length), tick = 0
  while tick < deadline {
    tick += 1
    if chain.step(table, 0, tick) { break }
  }

  tick
}

// Steps to this tick, and returns whether a cell has flashed or needed a blank entry. Cells before
// `first`, which starts a block, are left stale.
pub inline fn Chain.step(edit self, table: Table, first: Size, tick: Int) -> Bool {
  // The cells that the touch hasn't reached stay at rest.
  count = min(tick + 1, @length)
  if table.fits_vectors {
    step_blocks(table.vectors, edit @row[first..count.round_up(block_size) + 2])
  } else {
    step_cells(table.by_entry, edit @row[first..count + 2])
  }
}

type Block = [u8; block_size]

inline fn step_blocks(vectors: [Block; 3], edit row: [u8]) -> Bool {
  var at: Size = 0, seen = [u8(0); block_size], places = places_in(row)
  loop {
    var states = [u8(0); block_size]
    for k in 0..block_size { states[k] = vectors[2][places[k] & 63] }
    for part in reverse 0..2 {
      for k in 0..block_size {
        state = vectors[part][places[k] & 63]
        states[k] = if places[k] < u8(block_size * (part + 1)) { state } else { states[k] }
      }
    }

    for k in 0..block_size { seen[k] |= states[k] }
    if at + 2 * block_size + 2 > row.size {
      for k in 0..block_size { row[at + 1 + k] = states[k] }
      return masks.bitmask_x64(k => seen[k] >= flash) != 0
    }

    // The next block has to see this one's last cell before it changes.
    places = places_in(row[at + block_size..])
    for k in 0..block_size { row[at + 1 + k] = states[k] }
    at += block_size
  }
}

inline fn places_in(row: [u8]) -> Block {
  require row.size >= block_size + 2

  var places = [u8(0); block_size]
  for k in 0..block_size {
    places[k] =
      left_weight(row[k]) +% own_weights[row[k + 1] & 63] +% right_weights[row[k + 2] & 63]
  }

  places
}

fn step_cells(by_entry: [u8; entry_count], edit row: [u8]) -> Bool {
  var window = (u32(row[0]) << 4) | (u32(row[1]) << 8), seen: u8 = 0
  for cell in 1..row.size - 1 {
    window = (window >> 4) | (u32(row[cell + 1]) << 8)
    row[cell] = by_entry[window]
    seen |= row[cell]
  }

  seen >= flash
}
