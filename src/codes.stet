// The search's form of a table, which looks up 16 cells at once.
part proofs/codes

import ./proofs/reasons { Case }
import ./rules { Rule, StateCount, Symbol, View, wall }

// An entry is a view's number, with a digit for each symbol. The base is the number of states.
const max_entries = 1 << 12
pub type Entry = u16 where it < max_entries

// The views of a waiting cell have the entries below this.
pub spec fn entry_count(states: Int) -> Int { states * states * (states - 1) }

pub fn entry_of(view: View, states: StateCount) -> Entry {
  claim if view.fits(states) {
    result < entry_count(states) and view_at(result, states) == view
  }

  Entry(
    digit_of(view.left, states)
      + states * (digit_of(view.right, states) + states * digit_of(view.own, states))
  )
}

pub fn view_of(entry: Entry, states: StateCount) -> View {
  claim if entry < entry_count(states) { result == view_at(entry, states) }

  View {
    left: symbol_of(Int(entry) % states, states),
    own: symbol_of(Int(entry) / states / states, states),
    right: symbol_of(Int(entry) / states % states, states),
  }
}

// This is `view_of` for claims, so it has a value for any entry.
pub spec fn view_at(entry: Entry, states: StateCount) -> View {
  opaque

  claim result.fits(states)

  (left, right) = (entry % states, entry / states % states)
  View {
    left: if left == states - 1 { wall } else { Symbol(left) },
    own: Symbol(min(entry / states / states, states - 2)),
    right: if right == states - 1 { wall } else { Symbol(right) },
  }
}

inline fn digit_of(symbol: Symbol, states: StateCount) -> Int { min(Int(symbol), states - 1) }

inline fn symbol_of(digit: Int, states: StateCount) -> Symbol {
  if digit == states - 1 { wall } else { Symbol(digit) }
}

// A cell's code is its symbol, but with the top bit set if it has flashed or its entry is open.
pub const flashes: u8 = 0x80 | rules.flash
pub const is_open: u8 = 0x80 | rules.blank

pub inline fn code_of(symbol: Symbol) -> u8 { symbol | ((symbol & 0x10) << 3) }

pub const lanes = 16
pub type Bytes = [u8; lanes]

// An entry's mark is one more than the depth of the choice that filled it, or 0 if none did.
pub type Mark = u16

// A page is as many entries as one shuffle can read.
const page_size = 64
type Page = [u8; page_size]

pub const max_small_states = 6

// A table of up to six states, which fits in three pages.
pub type Small {
  pub readonly states: StateCount,
  page_count: Int,
  // An entry is the sum of its symbols' weights.
  left_weights: Bytes,
  right_weights: Bytes,
  own_weights: Bytes,
  codes: [Page; 3],
  marks: [Page; 3],
}
  claim if @states <= max_small_states {
    entry_limit(@states) <= page_size * @page_count <= 3 * page_size
      and are_weights(@left_weights, @right_weights, @own_weights, @states)
  }

fn Small.new(states: StateCount) -> Small {
  claim result.states == states
  claim every entry in 0..3 * page_size { result.slot(entry) == Slot { code: wall, mark: 0 } }

  var small = Small {
    states,
    page_count: (states * states * (states - 1) + states).ceil_div(page_size),
    left_weights: [0; lanes],
    right_weights: [0; lanes],
    own_weights: [0; lanes],
    codes: [[wall; page_size]; 3],
    marks: [[0; page_size]; 3],
  }

  if states > max_small_states { return small }
  for symbol in 0..wall + 1 {
    digit = digit_of(symbol, states)
    small.left_weights[symbol] = u8(digit)
    small.right_weights[symbol] = u8(states * digit)
    small.own_weights[symbol] = u8(states * states * digit)
  }

  // A wall always has a wall on its right, so its entries can follow straight after the others.
  small.own_weights[wall] -= small.right_weights[wall]
  small
}

// No sum of weights is past the last page, so none wraps.
pub inline fn Small.entries<n>(self, left: [u8; n], own: [u8; n], right: [u8; n]) -> [u8; n] {
  claim if @states <= max_small_states {
    every k in 0..n { is_entry_for(result[k], left[k], own[k], right[k], @states) }
  }

  var entries = [u8(0); n]
  for k in 0..n {
    entries[k] =
      @own_weights[own[k] & 15] +% @left_weights[left[k] & 15] +% @right_weights[right[k] & 15]
  }

  prove every k in 0..n {
    if @states <= max_small_states { is_entry_for(entries[k], left[k], own[k], right[k], @states) }
  } by {
    weights_add_up(self, left[k], own[k], right[k])
  }

  entries
}

pub inline fn Small.codes_of<n>(self, entries: [u8; n]) -> [u8; n] {
  claim every k in 0..n {
    if @states <= max_small_states and entries[k] < entry_limit(@states) {
      result[k] == @slot(entries[k]).code
    }
  }

  @read(@codes, entries)
}

pub inline fn Small.marks_of<n>(self, entries: [u8; n]) -> [u8; n] {
  claim every k in 0..n {
    if @states <= max_small_states and entries[k] < entry_limit(@states) {
      result[k] == @slot(entries[k]).mark
    }
  }

  @read(@marks, entries)
}

inline fn Small.read<n>(self, pages: [Page; 3], entries: [u8; n]) -> [u8; n] {
  claim every k in 0..n {
    if entries[k] < page_size * min(@page_count, 3) {
      result[k] == pages[entries[k] / page_size][entries[k] % page_size]
    }
  }

  var found = [u8(0); n]
  for k in 0..n { found[k] = pages[0][entries[k] & 63] }
  for page in 1..3 {
    invariant every k in 0..n {
      if entries[k] < page_size * min(@page_count, page) {
        found[k] == pages[entries[k] / page_size][entries[k] % page_size]
      }
    }

    if page < @page_count {
      for k in 0..n {
        byte = pages[page][entries[k] & 63]
        found[k] = if entries[k] & u8(page_size * page) == 0 { found[k] } else { byte }
      }
    }
  }

  found
}

// Fills in an entry, and reopens all that have this mark or a later one. It rewrites whole pages,
// since a shuffle would have to wait for a store of one byte.
pub inline fn Small.choose(edit self, entry: u8, state: Symbol, mark: u8) {
  claim @states == old @states
  claim every case: Case {
    if (old self).is_right(case) and mark == case.picks.size + 1 and entry < entry_count(@states) {
      @is_current(case.with_pick(entry, state))
    }
  }

  claim every other in 0..page_size * min(@page_count, 3) {
    @slot(other) == slot_after((old self).slot(other), other == entry, state, mark)
  }

  code = code_of(state)
  for page in 0..3 {
    invariant every other in 0..3 * page_size {
      @slot(other)
        == if other < page_size * min(@page_count, page) {
          slot_after((old self).slot(other), other == entry, state, mark)
        } else {
          (old self).slot(other)
        }
    }

    if page < @page_count {
      for k in 0..page_size {
        invariant every other in 0..3 * page_size {
          @slot(other)
            == if other < page_size * page + k {
              slot_after((old self).slot(other), other == entry, state, mark)
            } else {
              (old self).slot(other)
            }
        }

        is_chosen = u8(page_size * page + k) == entry
        stays = @marks[page][k] < mark
        @codes[page][k] = if is_chosen { code } else if stays { @codes[page][k] } else { is_open }
        @marks[page][k] = if is_chosen { mark } else if stays { @marks[page][k] } else { 0 }
      }
    }
  }
}

pub data Slot { code: u8, mark: Mark }

// It uses `small` if it can, and otherwise `slots` and `chosen`.
pub type CodeTable {
  pub readonly states: StateCount,
  pub readonly small: Small,
  slots: List<Slot>,
  chosen: List<Entry>,
}
  claim @small.states == @states

pub fn CodeTable.new(given: Rule) -> CodeTable {
  claim result.states == given.states
  claim every case: Case {
    if case.given == given and case.picks.size == 0 { result.is_current(case) }
  }

  states = given.states
  var table = CodeTable { states, small: Small.new(states), slots: [], chosen: [] }
  if not table.is_small() {
    table.slots.grow_to(states.pow(3), Slot { code: wall, mark: 0 })
  }

  views = given.views()
  prove entry_limit(states) <= if table.is_small() { 3 * page_size } else { table.slots.size } by {
    cases states
  }

  for at, view in views {
    invariant every entry in 0..entry_limit(states) {
      slot = table.slot(entry)
      slot.mark == 0
        and if entry >= entry_count(states) {
          slot.code == wall
        } else {
          if views[..at].has(view_at(Entry(entry), states)) {
            slot.code == code_of(given.next(view_at(Entry(entry), states)))
          }
        }
    }

    spec given_entry = entry_of(view, states)
    prove every entry in 0..entry_count(states) {
      if view_at(Entry(entry), states) == view { entry == given_entry }
    } by {
      views_differ(Entry(entry), given_entry, states)
    }

    table.give(entry_of(view, states), given.next(view))
  }

  table
}

// Takes back a copy of `small` that has had choices made in it.
pub inline fn CodeTable.set_small(edit self, small: Small) {
  proved require small.states == @states

  @small = small
}

pub inline fn CodeTable.is_small(self) -> Bool { @states <= max_small_states }

// Sets an entry that no choice has filled.
pub inline fn CodeTable.give(edit self, entry: Entry, symbol: Symbol) {
  claim @states == old @states and @chosen == old @chosen and @slots.size == old @slots.size
  claim every other in 0..entry_limit(@states) {
    was = (old self).slot(other)
    @slot(other) == if other == entry { Slot { ..was, code: code_of(symbol) } } else { was }
  }

  if @is_small() {
    @small.codes[entry / page_size][entry % page_size] = code_of(symbol)
  } else {
    @slots[entry].code = code_of(symbol)
  }
}

pub inline fn CodeTable.code(self, entry: Entry) -> u8 {
  if @is_small() { @small.codes[entry / page_size][entry % page_size] } else { @slots[entry].code }
}

// Makes the choice at this depth, in place of any that were at or beyond it.
pub inline fn CodeTable.choose(edit self, depth: Size, entry: Entry, state: Symbol) {
  claim @states == old @states
  claim every case: Case {
    if (old self).is_right(case) and case.picks.size == depth and entry < entry_count(@states) {
      @is_current(case.with_pick(entry, state))
    }
  }

  if @is_small() { return @small.choose(u8(entry), state, u8(depth + 1)) }
  @reopen_from(depth)
  @chosen.push(entry)
  @slots[entry] = Slot { code: code_of(state), mark: Mark(depth + 1) }
}

pub inline fn CodeTable.reopen_from(edit self, depth: Size) {
  claim @states == old @states
  claim if not @is_small() {
    @chosen == (old @chosen)[..depth]
      and @slots.size == old @slots.size
      and every entry, slot in @slots {
        slot
          == if any later in (old @chosen)[depth..] { later == entry } {
            Slot { code: is_open, mark: 0 }
          } else {
            (old @slots)[entry]
          }
      }
  }

  no_entry = u8.max_value()
  if @is_small() { return @small.choose(no_entry, rules.blank, u8(depth + 1)) }
  for entry in @chosen[depth..] { @slots[entry] = Slot { code: is_open, mark: 0 } }
  @chosen.truncate(depth)
}

pub inline fn CodeTable.entries(self, left: Bytes, own: Bytes, right: Bytes) -> [u16; lanes] {
  claim every k in 0..lanes { is_entry_for(result[k], left[k], own[k], right[k], @states) }

  var entries = [u16(0); lanes]
  if @is_small() {
    narrow = @small.entries(left, own, right)
    for k in 0..lanes { entries[k] = narrow[k] }
    return entries
  }

  (base, top) = (u16(@states), u8(@states - 1))
  for k in 0..lanes {
    entries[k] =
      u16(min(left[k], top)) +% base *% (u16(min(right[k], top)) +% base *% u16(min(own[k], top)))
  }

  prove every k in 0..lanes { is_entry_for(entries[k], left[k], own[k], right[k], @states) } by {
    digits_add_up(entries[k], left[k], own[k], right[k], @states)
  }

  entries
}

// Returns the entries' codes and marks.
pub inline fn CodeTable.read(self, entries: [u16; lanes]) -> (Bytes, [Mark; lanes]) {
  claim every k in 0..lanes {
    if entries[k] < entry_limit(@states) {
      @slot(entries[k]) == Slot { code: result.0[k], mark: result.1[k] }
    }
  }

  if not @is_small() { return read_slots(@slots, entries) }
  var narrow = [u8(0); lanes], marks = [Mark(0); lanes]
  for k in 0..lanes { narrow[k] = u8.wrap(entries[k]) }
  narrow_marks = @small.marks_of(narrow)
  for k in 0..lanes { marks[k] = narrow_marks[k] }
  (@small.codes_of(narrow), marks)
}

fn read_slots(slots: [Slot], entries: [u16; lanes]) -> (Bytes, [Mark; lanes]) {
  var codes = [u8(0); lanes], marks = [Mark(0); lanes]
  for k in 0..lanes {
    (codes[k], marks[k]) = (slots[entries[k]].code, slots[entries[k]].mark)
  }

  (codes, marks)
}
