// Spots a partial table that's bound to fail, however its open entries are filled.
import ./codes { Table, flashes, is_open }
import ./puzzle { Length, Puzzle }
import ./rules { View, rest, touched, wall }

// Longer chains than the first few seldom show anything more.
const chain_count = 4

// Runs a few chains, from this length up, around the cells that depend on an open entry. It only
// guides the scouts, so it may miss a failure, and it stops at tick 3n whatever the deadline is.
pub fn is_doomed(table: Table, puzzle: Puzzle, from: Length) -> Bool {
  var length = from, row = List<u8>()
  for _ in 0..chain_count {
    row.clear()
    row.grow_to(length + 2, rest)
    (row[0], row[1], row[length + 1]) = (wall, touched, wall)
    if goes_wrong(table, edit row, puzzle.earliest(length), puzzle.deadline.tick(length)) {
      return true
    }

    length = puzzle.lengths.after(length) else return false
  }

  false
}

fn goes_wrong(table: Table, edit row: [u8], earliest: Int, deadline: Int) -> Bool {
  length = row.size - 2
  for tick in 1..=3 * length {
    // The cells that the touch hasn't reached stay at rest.
    (has_waiting, has_flashing) = step(table, edit row[..min(length, tick + 1) + 2])
    if has_flashing { return tick < earliest or has_waiting }
    if not has_waiting { return false }
    if tick >= deadline { return true }
  }

  false
}

// Returns whether a cell waits, and whether one flashes.
inline fn step(table: Table, edit row: [u8]) -> (Bool, Bool) {
  var left = row[0], own = row[1], has_waiting = false, has_flashing = false
  for cell in 1..row.size - 1 {
    right = row[cell + 1]
    known = table.code(
      codes.entry_of(
        View { left: left & 15, own: if own > wall { rest } else { own }, right: right & 15 },
        table.states,
      )
    )
    code = if (left | own | right) > wall { is_open } else { known }
    row[cell] = code
    has_waiting |= code < wall
    has_flashing |= code == flashes
    (left, own) = (own, right)
  }

  (has_waiting, has_flashing)
}
