// Steps long rows 64 cells at a time, with a byte for each cell of a vector.
import masks
import ./puzzle { Length }
import ./rules { Rule, flash, rest, touched, wall }

pub const block_size = 64
const entry_count = 1 << 12

// Up to this many states, a table fits in three vectors.
const max_vector_states = 6

// A view's place in those vectors is the sum of its symbols' weights. A wall's own weight puts it
// past their end.
const own_weights: [u8; 16] = [0, 36, 72, 108, 144, 0, 0, 0, 0, 0, 0, 0, 0, 0, 0, 192]
const left_weights: [u8; 16] = [0, 6, 12, 18, 24, 0, 0, 0, 0, 0, 0, 0, 0, 0, 0, 30]

inline fn right_weight(symbol: u8) -> u8 { min(symbol, 5) }

pub type Table { fits_vectors: Bool, vectors: [[u8; block_size]; 3], by_entry: [u8; entry_count] }

pub fn Table.new(rule: Rule) -> Table {
  fits_vectors = rule.states <= max_vector_states
  var vectors = [[u8(0); block_size]; 3], by_entry = [u8(wall); entry_count]
  for view in rule.views() {
    by_entry[Int(view.left) | (Int(view.own) << 4) | (Int(view.right) << 8)] = rule.next(view)
    if fits_vectors {
      place = own_weights[view.own] + left_weights[view.left] + right_weight(view.right)
      vectors[place / block_size][place % block_size] = rule.next(view)
    }
  }

  Table { fits_vectors, vectors, by_entry }
}

// A row is a wall, whole blocks of cells that are filled out with walls, and one more wall.
pub type Chain { pub readonly length: Length, row: List<u8>, spare_row: List<u8> }

pub fn Chain.new(length: Length) -> Chain {
  var chain = Chain { length, row: resting_row(length), spare_row: resting_row(length) }
  chain.row[1] = touched
  chain
}

fn resting_row(length: Length) -> List<u8> {
  var row = List.filled(length.round_up(block_size) + 2, u8(rest))
  row[0] = wall
  row[length + 1..].fill(wall)
  row
}

// Cells are numbered from 0 here.
pub inline fn Chain.cells(self) -> edit [u8] { @row[1..@length + 1] }

// Returns the cells, and the walls that fill out their last block.
pub inline fn Chain.blocks(self) -> [u8] { @row[1..@row.size - 1] }

// Returns the tick at which a cell first flashes or needs a blank entry, or else the deadline.
pub fn last_tick(table: Table, length: Length, deadline: Int) -> Int {
  var chain = Chain.new(length), tick = 0
  while tick < deadline {
    tick += 1
    if chain.step(table, 0, tick) { break }
  }

  tick
}

// Steps to this tick, and returns whether a cell has flashed or needed a blank entry. Cells before
// `first`, which starts a block, are left stale.
pub inline fn Chain.step(edit self, table: Table, first: Size, tick: Int) -> Bool {
  // The cells that the touch hasn't reached stay at rest.
  end = min(tick + 1, @length).round_up(block_size) + 2
  has_stopped = if table.fits_vectors {
    step_blocks(table.vectors, @row[first..end], edit @spare_row[first..end])
  } else {
    step_cells(table.by_entry, @row[first..min(end, @length + 2)], edit @spare_row[first..])
  }

  swap(edit @row, edit @spare_row)
  has_stopped
}

simd fn step_blocks(vectors: [[u8; block_size]; 3], row: [u8], edit next: [u8]) -> Bool {
  require row.size == next.size

  var at: Size = 0, seen = [u8(0); block_size]
  while at + block_size + 2 <= row.size {
    var places = [u8(0); block_size], states = [u8(wall); block_size]
    for k in 0..block_size {
      places[k] = left_weights[row[at + k] & 15]
        + own_weights[row[at + k + 1] & 15]
        + right_weight(row[at + k + 2])
    }

    for part in reverse 0..3 {
      for k in 0..block_size {
        state = vectors[part][places[k] & 63]
        states[k] = if places[k] < u8(block_size * (part + 1)) { state } else { states[k] }
      }
    }

    for k in 0..block_size { next[at + 1 + k] = states[k] }
    for k in 0..block_size { seen[k] |= states[k] }
    at += block_size
  }

  masks.bitmask_x64(k => seen[k] >= flash) != 0
}

fn step_cells(by_entry: [u8; entry_count], row: [u8], edit next: [u8]) -> Bool {
  var window = (u32(row[0]) << 4) | (u32(row[1]) << 8), seen: u8 = 0
  for cell in 1..row.size - 1 {
    window = (window >> 4) | (u32(row[cell + 1]) << 8)
    next[cell] = by_entry[window]
    seen |= next[cell]
  }

  seen >= flash
}
