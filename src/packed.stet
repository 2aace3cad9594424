// Rows packed into 128-bit words, which are stepped whole. The last is filled out with walls.
part proofs/packed

import masks
import ./chain { state_at }
import ./choice_set { ChoiceSet }
import ./codes {
  Bytes, Entry, Slot, Small, CodeTable, code_of, entry_limit, max_small_states, flashes,
  is_entry_for, is_open, lanes,
}
import ./proofs/reasons { Case }
import ./puzzle { Length }
import ./rules { Rule, rest, touched, wall }

// For each cell, 64 bits of the set of choices that were used anywhere in its past.
type Plane = [u64; lanes]

pub type Word<w> {
  causes: [Plane; w],
  pub readonly entries: [u16; lanes],  // the entry that gives each cell its code
  pub readonly codes: Bytes,
}

pub inline fn word_count(length: Length) -> Int { (length + lanes - 1) / lanes }

pub fn Word.empty<w>() -> Word<w> {
  Word { causes: [[0; lanes]; w], entries: [0; lanes], codes: [wall; lanes] }
}

// Each of these has a bit for each cell.
pub data Cells { waiting: u16, flashing: u16, open: u16 }

// Which cells to pick out of a row.
pub data Kinds { waiting: Bool = false, flashing: Bool = false }

pub inline fn Cells.select(self, kinds: Kinds) -> u16 {
  (if kinds.flashing { @flashing } else { 0 }) | (if kinds.waiting { @waiting } else { 0 })
}

inline fn cells_of(codes: Bytes) -> Cells {
  claim result.describe(codes)

  Cells {
    waiting: ~masks.bitmask_x16(k => codes[k] >= wall),
    flashing: masks.bitmask_x16(k => codes[k] == flashes),
    open: masks.bitmask_x16(k => codes[k] == is_open),
  }
}

inline fn has_stopped(codes: Bytes) -> Bool {
  claim result or goes_on(codes)

  masks.bitmask_x16(k => codes[k] >= 0x80) != 0
}

pub inline fn Word.cells(self) -> Cells {
  claim result.describe(@codes)

  cells_of(@codes)
}

pub inline fn Word.entry(self, cell: masks.Lane16) -> Entry { @entries[cell] }

pub inline fn Word.causes_of(self, cell: masks.Lane16) -> ChoiceSet<w> {
  claim result == @lane(cell)

  ChoiceSet.of<w>(part => @causes[part][cell])
}

inline fn lefts(codes: Bytes, before: u8) -> Bytes {
  claim every k in 0..lanes {
    result[k] == if k == 0 { before } else { codes[k - 1] }
  }

  var left = [u8(0); lanes]
  for k in 0..lanes {
    left[k] = if k == 0 { before } else { codes[k - 1] }
  }

  left
}

inline fn rights(codes: Bytes, after: u8) -> Bytes {
  claim every k in 0..lanes {
    result[k] == if k == lanes - 1 { after } else { codes[k + 1] }
  }

  var right = [u8(0); lanes]
  for k in 0..lanes {
    right[k] = if k == lanes - 1 { after } else { codes[k + 1] }
  }

  right
}

// A wall gathers causes too, but only ones that its neighbor has already.
inline fn spread(causes: Plane) -> Plane {
  claim is_spread(result, causes, causes[0], causes[lanes - 1])

  var wider = [u64(0); lanes]
  for k in 0..lanes {
    wider[k] = causes[max(k - 1, 0)] | causes[k] | causes[min(k + 1, lanes - 1)]
  }

  wider
}

inline fn bit_for(mark: u64, part: Size) -> u64 {
  place = mark -% u64(64 * part + 1)
  if place < 64 { u64(1) << place } else { 0 }
}

// Writes a chain's row at tick 1, but leaves its entries to be read.
pub inline fn start<w>(edit row: [Word<w>], table: CodeTable, length: Length) {
  claim every scene: Scene {
    if scene.length == length
        and scene.tick == 1
        and scene.case.given.states == table.states
        and row.size == word_count(length) {
      are_aimed(row, scene)
    }
  } by {
    first_row_is_aimed(row, scene)
  }

  for at, edit word in row {
    invariant every i in 0..at {
      if lanes * i < length { row[i].is_first(i, length, table.states) }
    }

    count = u8(min(length - lanes * at, lanes))
    first = if at == 0 { touched } else { rest }
    var codes = [u8(0); lanes]
    for k in 0..lanes {
      codes[k] = if k == 0 { first } else { rest }
    }

    for k in 0..lanes {
      codes[k] = if u8(k) >= count { wall } else { codes[k] }
    }

    before = if at == 0 { wall } else { rest }
    after = if lanes * (at + 1) >= length { wall } else { rest }
    word.entries = table.entries(lefts(codes, before), codes, rights(codes, after))
    for part in 0..w { word.causes[part] = [0; lanes] }
    prove if lanes * at < length { word.is_first(at, length, table.states) }
  }
}

// Reads the row's entries again. Returns whether a cell has flashed or is open.
pub inline fn read<w>(edit row: [Word<w>], table: CodeTable) -> Bool {
  claim result or every word in row { goes_on(word.codes) }
  claim every scene: Scene {
    if are_aimed(old row, scene)
        and table.is_current(scene.case)
        and scene.case.picks.size <= 64 * w {
      are_read(row, scene)
    }
  }

  var is_stopped = false
  for at, edit word in row {
    invariant every i in at..row.size { row[i] == (old row)[i] }
    invariant every scene: Scene {
      if are_aimed(old row, scene)
          and table.is_current(scene.case)
          and scene.case.picks.size <= 64 * w {
        every i in 0..at { row[i].is_read(scene, i) }
      }
    }

    spec before = word
    (codes, marks) = table.read(word.entries)
    word.codes = codes
    is_stopped |= has_stopped(codes)
    for part in 0..w {
      invariant are_marked(word.causes, before.causes, marks, part)

      var causes = word.causes[part]
      for k in 0..lanes { causes[k] |= bit_for(marks[k], part) }
      word.causes[part] = causes
    }

    prove every scene: Scene {
      if before.is_aimed(scene, at)
          and table.is_current(scene.case)
          and scene.case.picks.size <= 64 * w {
        word.is_read(scene, at)
      }
    } by {
      word_is_read(word, before, marks, scene, at)
    }
  }

  is_stopped
}

// Moves a row of waiting cells on a tick, but leaves its entries to be read.
pub inline fn advance<w>(edit row: [Word<w>], table: CodeTable) {
  claim every scene: Scene {
    if are_read(old row, scene)
        and scene.case.given.states == table.states
        and every word in old row { goes_on(word.codes) } {
      are_aimed(row, scene.later(1))
    }
  } by {
    next_row_is_aimed(row, old row, scene)
  }

  for at in 0..row.size {
    invariant every i, word in row {
      word.codes == (old row)[i].codes and word.causes == (old row)[i].causes
    }

    invariant every i in 0..at {
      follow(
        row[i].entries,
        (old row)[i].codes,
        code_before(old row, i),
        code_after(old row, i),
        table.states,
      )
    }

    before = if at == 0 { wall } else { row[at - 1].codes[lanes - 1] }
    after = if at + 1 == row.size { wall } else { row[at + 1].codes[0] }
    codes = row[at].codes
    row[at].entries = table.entries(lefts(codes, before), codes, rights(codes, after))
  }

  spec aimed = row
  for part in 0..w {
    invariant every i, word in row { word.entries == aimed[i].entries }
    invariant every i, word in row {
      every other in 0..w {
        has_spread(word.causes[other], old row, i, other, other < part)
      }
    }

    var before: u64 = 0
    for at in 0..row.size {
      invariant before == cause_before(old row, at, part)
      invariant every i, word in row { word.entries == aimed[i].entries }
      invariant every i, word in row {
        every other in 0..w {
          has_spread(
            word.causes[other],
            old row,
            i,
            other,
            other < part or (other == part and i < at),
          )
        }
      }

      after = if at + 1 == row.size { 0 } else { row[at + 1].causes[part][0] }
      causes = row[at].causes[part]
      last = row[at].causes[part][lanes - 1]
      for k in 0..lanes {
        left = if k == 0 { before } else { causes[k - 1] }
        right = if k == lanes - 1 { after } else { causes[k + 1] }
        row[at].causes[part][k] = left | causes[k] | right
      }

      prove is_spread(row[at].causes[part], causes, before, after)
      before = last
    }
  }
}

// Reads the row, and steps it while every cell waits and steps remain. Returns how many ticks it
// moved on.
pub inline fn run_row<w>(
  edit row: [Word<w>],
  table: CodeTable,
  max_ticks: Int,
  edit steps: Int,
) -> Int {
  claim result >= 0
  claim every scene: Scene {
    if are_aimed(old row, scene)
        and table.is_current(scene.case)
        and scene.case.picks.size <= 64 * w {
      are_read(row, scene.later(result))
    }
  }

  var ticks = 0
  loop {
    invariant every scene: Scene {
      if are_aimed(old row, scene)
          and table.is_current(scene.case)
          and scene.case.picks.size <= 64 * w {
        are_aimed(row, scene.later(ticks))
      }
    }

    if read<w>(edit row, table) or ticks >= max_ticks or steps <= 0 { return ticks }
    advance<w>(edit row, table)
    ticks += 1
    steps -= row.size
  }
}

// Returns the union of the words' cells.
pub inline fn cells_in<w>(row: [Word<w>]) -> Cells {
  claim result.sum_up(row)

  var cells = Cells { waiting: 0, flashing: 0, open: 0 }
  for at, word in row {
    invariant cells.sum_up(row[..at])
      and (at > 0 or cells == Cells { waiting: 0, flashing: 0, open: 0 })

    more = word.cells()
    cells = Cells {
      waiting: cells.waiting | more.waiting,
      flashing: cells.flashing | more.flashing,
      open: cells.open | more.open,
    }
  }

  cells
}

// Does all of that in registers, for a row of one word. It reads the word at `from`, steps it while
// every cell waits, and writes it at `to`. Returns its cells, and how many ticks it moved on.
pub inline fn run_word<w>(
  edit words: [Word<w>],
  from: Size,
  to: Size,
  table: Small,
  max_ticks: Int,
) -> (Cells, Int) {
  claim words.size == old words.size
    and to < words.size
    and result.0.describe(words[to].codes)
    and result.1 >= 0
  claim every at, word in words { at == to or word == (old words)[at] }
  claim every scene: Scene {
    if from < words.size and may_run((old words)[from], table, scene) {
      words[to].is_read(scene.later(result.1), 0)
    }
  }

  var causes = [[u64(0); lanes]; w], entries = [u8(0); lanes], ticks = 0
  for k in 0..lanes { entries[k] = u8.wrap(words[from].entries[k]) }
  for part in 0..w { causes[part] = words[from].causes[part] }
  spec first = words[from]
  prove every scene: Scene {
    if may_run(first, table, scene) { word_of(causes, entries, first.codes).is_aimed(scene, 0) }
  } by {
    narrow_word_is_aimed(word_of(causes, entries, first.codes), first, scene)
  }

  loop {
    invariant ticks >= 0 and words == old words
    invariant every scene: Scene {
      if may_run(first, table, scene) {
        word_of(causes, entries, first.codes).is_aimed(scene.later(ticks), 0)
      }
    }

    spec aimed = word_of(causes, entries, first.codes)
    codes = table.codes_of(entries)
    marks = table.marks_of(entries)
    for part in 0..w {
      invariant are_marked(causes, aimed.causes, widened(marks), part)

      for k in 0..lanes {
        invariant every other in 0..w {
          every j in 0..lanes {
            was = aimed.causes[other][j]
            causes[other][j]
              == if other < part or (other == part and j < k) {
                was | bit_for(marks[j], other)
              } else {
                was
              }
          }
        }

        causes[part][k] |= bit_for(marks[k], part)
      }
    }

    spec current = word_of(causes, entries, codes)
    prove every k in 0..lanes {
      if table.states <= max_small_states and current.entries[k] < entry_limit(table.states) {
        table.slot(current.entries[k]) == Slot { code: current.codes[k], mark: widened(marks)[k] }
      }
    }

    prove every scene: Scene {
      if may_run(first, table, scene) { current.is_read(scene.later(ticks), 0) }
    } by {
      word_is_read(current, aimed, widened(marks), scene.later(ticks), 0)
    }

    if has_stopped(codes) | (ticks >= max_ticks) {
      edit word = words[to]
      for part in 0..w {
        invariant every other in 0..part {
          every j in 0..lanes { word.causes[other][j] == causes[other][j] }
        }

        for k in 0..lanes {
          invariant every other in 0..=part {
            every j in 0..lanes {
              if other < part or j < k { word.causes[other][j] == causes[other][j] }
            }
          }

          word.causes[part][k] = causes[part][k]
        }
      }

      for k in 0..lanes {
        invariant every j in 0..k { word.entries[j] == entries[j] }

        word.entries[k] = entries[k]
      }

      word.codes = codes
      prove every part in 0..w { word.causes[part] == causes[part] }
      prove word.causes == current.causes and word.entries == current.entries
      prove word == current
      return (cells_of(codes), ticks)
    }

    entries = table.entries(lefts(codes, wall), codes, rights(codes, wall))
    for part in 0..w {
      invariant every other in 0..w {
        was = current.causes[other]
        if other < part {
          is_spread(causes[other], was, was[0], was[lanes - 1])
        } else {
          causes[other] == was
        }
      }

      causes[part] = spread(causes[part])
    }

    spec next = word_of(causes, entries, first.codes)
    prove if table.states <= max_small_states {
      follow(next.entries, current.codes, wall, wall, table.states)
    }

    prove every part in 0..w {
      was = current.causes[part]
      is_spread(next.causes[part], was, was[0], was[lanes - 1])
    }

    proof spread_inherits(next, current)
    prove every scene: Scene {
      if may_run(first, table, scene) { next.is_aimed(scene.later(ticks + 1), 0) }
    } by {
      next_word_is_aimed(next, current, wall, wall, scene.later(ticks), 0)
    }

    ticks += 1
  }
}
