// The order in which a search tries the states for an entry.
import ./codes { Entry }
import ./rules { StateCount, Symbol }

// A bit for each Symbol.
pub type States = u32

pub inline fn only(symbol: Symbol) -> States {
  claim every other in 0..32 { has_bit32(result, other) == (other == symbol) }

  u32(1) << symbol
}

// How often, out of 256, a shuffled order starts with an entry's hint.
const hint_odds = 170

// Each entry's states are tried in rising order from its first, and then from rest.
pub type Order { pub readonly states: StateCount, firsts: List<u8>, salt: u32 = 0 }
  claim @firsts.size == codes.entry_count(@states)

pub fn Order.rising(states: StateCount) -> Order {
  Order { states, firsts: List.filled(states * states * (states - 1), rules.rest) }
}

// Changes to the order that this salt stands for, with no hints. It starts with the cell's own
// state `own_odds` times out of 256, and otherwise with any.
pub simd fn Order.shuffle(edit self, salt: u32, own_odds: u8) {
  @salt = salt
  (states, per_state) = (u32(@states), @states * @states)
  for own in 0..@states - 1 {
    for at, edit first in @firsts[own * per_state..][..per_state] {
      dice = roll(salt, u32.wrap(own * per_state + at))
      first = if dice & 255 < own_odds { u8(own) } else { u8(((dice >> 16) * states) >> 16) }
    }
  }
}

pub inline fn Order.hint(edit self, entry: Entry, state: Symbol) {
  @firsts[entry] = if (roll(@salt, entry) >> 8) & 255 < hint_odds { state } else { @firsts[entry] }
}

// Returns the first of these states.
pub inline fn Order.next(self, entry: Entry, untried: States) -> Symbol {
  claim entry < codes.entry_count(@states)

  first = @firsts[entry] & 31
  Symbol((first + untried.rotate_right(first).trailing_zeros()) & 31)
}

inline fn roll(salt: u32, number: u32) -> u32 {
  spread = (salt +% number) *% 0x9e37_79b1
  mixed = (spread ^ (spread >> 15)) *% 0x85eb_ca6b
  mixed ^ (mixed >> 13)
}
