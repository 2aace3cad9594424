// Rows packed into words, at four bits to a cell.
//
// A word holds 14 cells, between copies of the cell before them and the cell after them. So each
// cell's view is 12 adjacent bits of one word, and those bits are its index in the search's table.
import ./puzzle { Length }
import ./rules { Symbol, View }

const cells_per_word = 14
const wall = u64(rules.wall)

pub const entry_count = 1 << 12
pub type Entry = Int where 0 <= it < entry_count

pub fn entry_of(view: View) -> Entry {
  require view.left <= rules.wall, view.own <= rules.wall, view.right <= rules.wall

  Int(view.left) | (Int(view.own) << 4) | (Int(view.right) << 8)
}

pub fn view_of(entry: Entry) -> View {
  View { left: Symbol(entry & 15), own: Symbol((entry >> 4) & 15), right: Symbol(entry >> 8) }
}

pub inline fn word_count(length: Length) -> Int { (length + cells_per_word - 1) / cells_per_word }

// Cells are numbered from 0 here.
pub inline fn entry_at(words: [u64], cell: Size) -> Entry {
  Int((words[cell / cells_per_word] >> (4 * (cell % cells_per_word))) & 0xfff)
}

pub fn write_first_row(edit words: [u64], length: Length) {
  words[..word_count(length)].fill(0)  // Rest is 0.
  words[0] = wall | (u64(rules.touched) << 4)
  words[word_count(length) - 1] |= wall << (4 * ((length - 1) % cells_per_word + 2))
}

// Writes the row after `from`. Each cell gets the low four bits of `next(cell, entry)`.
pub inline fn step(from: [u64], edit to: [u64], length: Length, next: fn(Int, Entry) -> u8) {
  var at = 0, first = 0, before = wall
  loop {
    count = min(length - first, cells_per_word)
    var window = from[at], word: u64 = 0
    for cell in first..first + count {
      // Cells enter at the top of the word, which needs no shift by a variable.
      word = (word >> 4) | (u64(next(cell, Int(window & 0xfff))) <<% 60)
      window >>= 4
    }

    first += count
    if first == length {
      word = (((word >> 4) | (wall << 60)) >> (4 * (cells_per_word - count))) | before
    } else {
      word = (word >> 4) | before
    }

    to[at] = word
    if at > 0 { to[at - 1] |= (word >> 4) <<% 60 }
    if first == length { return }
    before = word >> 56
    at += 1
  }
}
