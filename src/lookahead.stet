// Spots a partial table that's bound to fail, however its open entries are filled.
import masks
import cpu/simd512
import ./codes { CodeTable, flashes, is_open }
import ./puzzle { Length, Puzzle }
import ./rules { View, rest, touched, wall }

// Longer chains than the first few seldom show anything more.
const chain_count = 5

// A look can't be interrupted, so it leaves out any chain that would hold up a time limit.
const max_length = 256

const block_size = 64

// The chains lie end to end in one row, with a wall between each two. This is where one of them is.
type Stretch { start: Size, end: Size, earliest: Int, deadline: Int }

// What a step saw anywhere in the row.
type Sighting { has_waiting: Bool, has_flashing: Bool }

// Runs a few chains, from this length up, around the cells that depend on an open entry. It only
// guides the scouts, so it may miss a failure, and it stops at tick 3n whatever the deadline is.
pub simd fn is_doomed(table: CodeTable, puzzle: Puzzle, from: Length) -> Bool {
  simd512.enable()
  chains = lay_out(puzzle, from)
  last = chains.last() else return false
  var row = List.filled(last.end.round_up(block_size) + 2, u8(wall))
  for chain in chains {
    row[chain.start..chain.end].fill(rest)
    row[chain.start] = touched
  }

  var next = copy row
  for tick in 1..=3 * (last.end - last.start) {
    seen = step(table, row, edit next)
    swap(edit row, edit next)
    if seen.has_flashing or tick >= chains[0].deadline {
      for chain in chains {
        if (seen.has_flashing or tick == chain.deadline) and chain.goes_wrong(edit row, tick) {
          return true
        }
      }
    }

    if not seen.has_waiting { break }
  }

  false
}

fn lay_out(puzzle: Puzzle, from: Length) -> List<Stretch> {
  var chains = List<Stretch>(), length = from, start = 1
  chains.reserve(chain_count)
  while chains.size < chain_count and length <= max_length {
    (earliest, deadline) = (puzzle.earliest(length), puzzle.deadline.tick(length))
    chains.push(Stretch { start, end: start + length, earliest, deadline })
    start += length + 1
    length = puzzle.lengths.after(length) else break
  }

  chains
}

// A chain that has flashed in good time is walled up.
inline fn Stretch.goes_wrong(self, edit row: [u8], tick: Int) -> Bool {
  edit cells = row[@start..@end]
  has_waiting = cells.any(code => code < wall)
  if not cells.has(flashes) { return has_waiting and tick == @deadline }
  cells.fill(wall)
  has_waiting or tick < @earliest
}

inline fn step(table: CodeTable, row: [u8], edit next: [u8]) -> Sighting {
  var waiting: u64 = 0, flashing: u64 = 0
  for at in 0..row.size - 2 by block_size {
    window = row[at..][..block_size + 2]
    var left = [u8(0); block_size], own = [u8(0); block_size], right = [u8(0); block_size]
    for k in 0..block_size {
      (left[k], own[k], right[k]) = (window[k], window[k + 1], window[k + 2])
    }

    var found = if table.is_small() {
      table.small.codes_of(table.small.entries(left, own, right))
    } else {
      look_up_singly(table, window)
    }

    for k in 0..block_size {
      known = if (left[k] | own[k] | right[k]) > wall { is_open } else { found[k] }
      found[k] = if own[k] == wall { wall } else { known }
    }

    next[at + 1..][..block_size].copy_from(found)
    waiting |= masks.bitmask_x64(k => found[k] < wall)
    flashing |= masks.bitmask_x64(k => found[k] == flashes)
  }

  Sighting { has_waiting: waiting != 0, has_flashing: flashing != 0 }
}

fn look_up_singly(table: CodeTable, window: [u8]) -> [u8; block_size] {
  var found = [is_open; block_size]
  for k in 0..block_size {
    (left, own, right) = (window[k], window[k + 1], window[k + 2])
    if (left | right) <= wall and own < wall {
      found[k] = table.code(codes.entry_of(View { left, own, right }, table.states))
    }
  }

  found
}
