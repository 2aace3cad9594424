// Spots a partial table that's bound to fail, however its open entries are filled.
import ./packed { entry_count }
import ./puzzle { Length, Puzzle }
import ./rules
import ./search { flashes, is_open, waits }

// Longer chains than the first few seldom show anything more.
const chain_count = 4

const wall = waits | rules.wall

// Runs a few chains, from this length up, around the cells that depend on an open entry. It only
// guides the scouts, so it may miss a failure, and it stops at tick 3n whatever the deadline is.
pub fn is_doomed(codes: [u8; entry_count], puzzle: Puzzle, from: Length) -> Bool {
  var length = from, row = List<u8>()
  for _ in 0..chain_count {
    row.clear()
    row.grow_to(length + 2, waits | rules.rest)
    (row[0], row[1], row[length + 1]) = (wall, waits | rules.touched, wall)
    if goes_wrong(codes, edit row, puzzle.earliest(length), puzzle.deadline.tick(length)) {
      return true
    }

    length = puzzle.lengths.after(length) else return false
  }

  false
}

fn goes_wrong(codes: [u8; entry_count], edit row: [u8], earliest: Int, deadline: Int) -> Bool {
  length = row.size - 2
  for tick in 1..=3 * length {
    // The cells that the touch hasn't reached stay at rest.
    seen = step(codes, edit row[..min(length, tick + 1) + 2])
    if seen & flashes != 0 { return tick < earliest or seen & waits != 0 }
    if seen & waits == 0 { return false }
    if tick >= deadline { return true }
  }

  false
}

// Returns the new codes or'd together.
inline fn step(codes: [u8; entry_count], edit row: [u8]) -> u8 {
  var left = row[0], own = row[1], seen: u8 = 0
  for cell in 1..row.size - 1 {
    right = row[cell + 1]
    known = codes[Int(left & 15) | (Int(own & 15) << 4) | (Int(right & 15) << 8)]
    code = if (left | own | right) & is_open != 0 { is_open } else { known }
    row[cell] = code
    seen |= code
    (left, own) = (own, right)
  }

  seen
}
