// Rows packed into 128-bit words, which are stepped whole. The last is filled out with walls.
import masks
import ./choice_set { ChoiceSet }
import ./codes { Bytes, Entry, Small, Table, flashes, is_open, lanes }
import ./puzzle { Length }
import ./rules { rest, touched, wall }

// For each cell, 64 bits of the set of choices that were used anywhere in its past.
type Plane = [u64; lanes]

pub type Word<w> {
  causes: [Plane; w],
  entries: [u16; lanes],  // the entry that gives each cell its code
  pub readonly codes: Bytes,
}

pub inline fn word_count(length: Length) -> Int { (length + lanes - 1) / lanes }

pub fn Word.empty<w>() -> Word<w> {
  Word { causes: [[0; lanes]; w], entries: [0; lanes], codes: [wall; lanes] }
}

// Each of these has a bit for each cell.
pub data Cells { waiting: u16, flashing: u16, open: u16 }

inline fn cells_of(codes: Bytes) -> Cells {
  Cells {
    waiting: ~masks.bitmask_x16(k => codes[k] >= wall),
    flashing: masks.bitmask_x16(k => codes[k] == flashes),
    open: masks.bitmask_x16(k => codes[k] == is_open),
  }
}

inline fn has_stopped(codes: Bytes) -> Bool { masks.bitmask_x16(k => codes[k] >= 0x80) != 0 }

pub inline fn Word.cells(self) -> Cells { cells_of(@codes) }

pub inline fn Word.entry(self, cell: masks.Lane16) -> Entry { @entries[cell] }

pub inline fn Word.causes_of(self, cell: masks.Lane16) -> ChoiceSet<w> {
  ChoiceSet.of<w>(part => @causes[part][cell])
}

inline fn lefts(codes: Bytes, before: u8) -> Bytes {
  var left = [u8(0); lanes]
  for k in 0..lanes {
    left[k] = if k == 0 { before } else { codes[k - 1] }
  }

  left
}

inline fn rights(codes: Bytes, after: u8) -> Bytes {
  var right = [u8(0); lanes]
  for k in 0..lanes {
    right[k] = if k == lanes - 1 { after } else { codes[k + 1] }
  }

  right
}

// A wall gathers causes too, but only ones that its neighbor has already.
inline fn spread(causes: Plane) -> Plane {
  var wider = [u64(0); lanes]
  for k in 0..lanes {
    wider[k] = causes[max(k - 1, 0)] | causes[k] | causes[min(k + 1, lanes - 1)]
  }

  wider
}

inline fn bit_for(mark: u64, part: Size) -> u64 {
  place = mark -% u64(64 * part + 1)
  if place < 64 { u64(1) << place } else { 0 }
}

// Writes a chain's row at tick 1, but leaves its entries to be read.
pub inline fn start<w>(edit row: [Word<w>], table: Table, length: Length) {
  for at, edit word in row {
    count = u8(min(length - lanes * at, lanes))
    first = if at == 0 { touched } else { rest }
    var codes = [u8(0); lanes]
    for k in 0..lanes {
      codes[k] = if k == 0 { first } else { rest }
    }

    for k in 0..lanes {
      codes[k] = if u8(k) >= count { wall } else { codes[k] }
    }

    before = if at == 0 { wall } else { rest }
    after = if lanes * (at + 1) >= length { wall } else { rest }
    word.entries = table.entries(lefts(codes, before), codes, rights(codes, after))
    for part in 0..w { word.causes[part] = [0; lanes] }
  }
}

// Reads the row's entries again. Returns whether a cell has flashed or is open.
pub inline fn read<w>(edit row: [Word<w>], table: Table) -> Bool {
  var is_stopped = false
  for edit word in row {
    (codes, marks) = table.read(word.entries)
    word.codes = codes
    is_stopped |= has_stopped(codes)
    for part in 0..w {
      var causes = word.causes[part]
      for k in 0..lanes { causes[k] |= bit_for(marks[k], part) }
      word.causes[part] = causes
    }
  }

  is_stopped
}

// Moves a row of waiting cells on a tick, but leaves its entries to be read.
pub inline fn advance<w>(edit row: [Word<w>], table: Table) {
  for at in 0..row.size {
    before = if at == 0 { wall } else { row[at - 1].codes[lanes - 1] }
    after = if at + 1 == row.size { wall } else { row[at + 1].codes[0] }
    codes = row[at].codes
    row[at].entries = table.entries(lefts(codes, before), codes, rights(codes, after))
  }

  for part in 0..w {
    var before: u64 = 0
    for at in 0..row.size {
      after = if at + 1 == row.size { 0 } else { row[at + 1].causes[part][0] }
      causes = row[at].causes[part]
      last = row[at].causes[part][lanes - 1]
      for k in 0..lanes {
        left = if k == 0 { before } else { causes[k - 1] }
        right = if k == lanes - 1 { after } else { causes[k + 1] }
        row[at].causes[part][k] = left | causes[k] | right
      }

      before = last
    }
  }
}

// Does all of that in registers, for a row of one word. It reads the word at `from`, steps it while
// every cell waits, and writes it at `to`. Returns its cells, and how many ticks it moved on.
pub inline fn run_word<w>(
  edit words: [Word<w>],
  from: Size,
  to: Size,
  table: Small,
  max_ticks: Int,
) -> (Cells, Int) {
  var causes = [[u64(0); lanes]; w], entries = [u8(0); lanes], ticks = 0
  for k in 0..lanes { entries[k] = u8.wrap(words[from].entries[k]) }
  for part in 0..w { causes[part] = words[from].causes[part] }
  loop {
    codes = table.codes_of(entries)
    marks = table.marks_of(entries)
    for part in 0..w {
      for k in 0..lanes { causes[part][k] |= bit_for(marks[k], part) }
    }

    if has_stopped(codes) | (ticks >= max_ticks) {
      edit word = words[to]
      for part in 0..w {
        for k in 0..lanes { word.causes[part][k] = causes[part][k] }
      }

      for k in 0..lanes { word.entries[k] = entries[k] }
      word.codes = codes
      return (cells_of(codes), ticks)
    }

    entries = table.entries(lefts(codes, wall), codes, rights(codes, wall))
    for part in 0..w { causes[part] = spread(causes[part]) }
    ticks += 1
  }
}
