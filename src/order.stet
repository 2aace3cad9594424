// The order in which a search tries the states for an entry.
import ./packed { Entry, entry_count }
import ./rules { Symbol }

// A bit for each Symbol.
pub type States = u32

pub inline fn only(symbol: Symbol) -> States { u32(1) << symbol }

// How often, out of 256, a shuffled order starts with an entry's hint, and otherwise with the
// cell's own state. Cells that keep their states draw simple patterns, which use up few entries.
const hint_odds = 154
const own_odds = 180

pub type Order { salt: u64?, hints: [Symbol; entry_count] }

pub fn Order.rising() -> Order { Order { salt: none, hints: [rules.blank; entry_count] } }

// Changes to the order that this salt stands for, with no hints.
pub fn Order.shuffle(edit self, salt: u64) {
  @salt = salt
  @hints.fill(rules.blank)
}

pub inline fn Order.hint(edit self, entry: Entry, state: Symbol) { @hints[entry] = state }

// Returns the first of these states.
pub inline fn Order.next(self, entry: Entry, untried: States) -> Symbol {
  salt = @salt else return Symbol(untried.trailing_zeros())
  dice = scramble(salt +% u64(entry))
  hinted = if dice & 255 < hint_odds { only(@hints[entry]) & untried } else { 0 }
  own = if (dice >> 8) & 255 < own_odds { only(packed.view_of(entry).own) & untried } else { 0 }
  favorite = if hinted != 0 { hinted } else { own }
  if favorite != 0 { return Symbol(favorite.trailing_zeros()) }

  // Each of the others draws a lot, which has the state in its low byte.
  var states = untried, lowest = u64.max_value()
  while states != 0 {
    state = u64(states.trailing_zeros())
    lowest = min(lowest, (scramble(dice +% state) <<% 8) | state)
    states &= states - 1
  }

  Symbol(lowest & 255)
}

pub inline fn scramble(bits: u64) -> u64 {
  spread = bits *% 0x9e37_79b9_7f4a_7c15
  mixed = (spread ^ (spread >> 32)) *% 0xbf58_476d_1ce4_e5b9
  mixed ^ (mixed >> 32)
}
