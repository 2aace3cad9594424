// What follows, for every table, from news moving only one cell a tick.
import ../chain { Run, are_same_rows, flashes_together, is_waiting_at, state_at }
import ../puzzle { Length, Puzzle }
import ../rules { Rule, blank, flash, rest, wall }
import ../solution { solves }

// A cell that the touch hasn't reached is still at rest.
pub proof fn rests_ahead(rule: Rule, length: Int, tick: Int, cell: Int) {
  require 0 <= tick, tick + 1 < cell <= length
  decreases tick
  claim state_at(rule, length, tick, cell) == rest

  if tick > 0 {
    rests_ahead(rule, length, tick - 1, cell - 1)
    rests_ahead(rule, length, tick - 1, cell)
    if cell < length { rests_ahead(rule, length, tick - 1, cell + 1) }
  }
}

// A cell can't tell its chain from a longer one until word comes back from the far end.
pub proof fn same_until_echo(rule: Rule, short: Int, long: Int, tick: Int, cell: Int) {
  require cell <= short <= long, 0 <= tick <= max(2 * short - 2 - cell, 0)
  decreases tick
  claim state_at(rule, short, tick, cell) == state_at(rule, long, tick, cell)

  if tick > 0 and cell == short {
    rests_ahead(rule, short, tick, cell)
  } else if tick > 0 {
    same_until_echo(rule, short, long, tick - 1, cell - 1)
    same_until_echo(rule, short, long, tick - 1, cell)
    same_until_echo(rule, short, long, tick - 1, cell + 1)
  }
}

// A chain that flashes together waits before that tick, and is blank ever after.
pub proof fn flashes_once(rule: Rule, length: Int, flash_tick: Int, tick: Int, cell: Int) {
  require flashes_together(rule, length, flash_tick), 0 <= flash_tick
  require 0 <= tick, 1 <= cell <= length
  decreases tick
  claim (state_at(rule, length, tick, cell) < wall) == (tick < flash_tick)
  claim (state_at(rule, length, tick, cell) == flash) == (tick == flash_tick)
  claim (state_at(rule, length, tick, cell) == blank) == (tick > flash_tick)

  if tick > flash_tick { flashes_once(rule, length, flash_tick, tick - 1, cell) }
}

// No table that solves the puzzle flashes before `Puzzle.earliest`.
pub proof fn none_is_earlier(rule: Rule, puzzle: Puzzle, length: Length, tick: Int) {
  require solves(rule, puzzle), puzzle.lengths.has(length)
  require 0 <= tick, flashes_together(rule, length, tick)
  claim puzzle.earliest(length) <= tick <= puzzle.deadline.tick(length)

  longest = puzzle.lengths.longest()

  // Otherwise the longest chain's first cell would flash while its last still rests.
  if tick < 2 * length - 2 and tick < longest - 1 {
    same_until_echo(rule, length, longest, tick, 1)
    rests_ahead(rule, longest, tick, longest)
    prove every other in 1..=puzzle.deadline.tick(longest) {
      not flashes_together(rule, longest, other)
    } by {
      if flashes_together(rule, longest, other) {
        flashes_once(rule, longest, other, tick, 1)
        flashes_once(rule, longest, other, tick, longest)
      }
    }
  }
}

pub proof fn rushed_is_impossible(rule: Rule, puzzle: Puzzle, length: Length) {
  require puzzle.lengths.has(length), puzzle.deadline.tick(length) < puzzle.earliest(length)
  claim not solves(rule, puzzle)

  if solves(rule, puzzle) {
    prove solution.works_at(rule, puzzle, length)
    prove every tick in 1..=puzzle.deadline.tick(length) {
      not flashes_together(rule, length, tick)
    } by {
      if flashes_together(rule, length, tick) { none_is_earlier(rule, puzzle, length, tick) }
    }
  }
}

// In an answer, each cell is at the same stage as the first, and flashes neither early nor late.
pub proof fn keeps_time(rule: Rule, puzzle: Puzzle, length: Length, tick: Int, cell: Int) {
  require solves(rule, puzzle), puzzle.lengths.has(length), 0 <= tick, 1 <= cell <= length

  spec (first, state) = (state_at(rule, length, tick, 1), state_at(rule, length, tick, cell))
  claim (state < wall) == (first < wall) and (state == flash) == (first == flash)
  claim if first < wall { tick < puzzle.deadline.tick(length) }
  claim if first == flash { puzzle.earliest(length) <= tick }

  flash_tick = flash_tick_of(rule, puzzle, length)
  flashes_once(rule, length, flash_tick, tick, cell)
  flashes_once(rule, length, flash_tick, tick, 1)
  none_is_earlier(rule, puzzle, length, flash_tick)
}

spec fn flash_tick_of(rule: Rule, puzzle: Puzzle, length: Length) -> Int {
  opaque

  require solves(rule, puzzle), puzzle.lengths.has(length)
  claim result >= 1 and flashes_together(rule, length, result)

  prove solution.works_at(rule, puzzle, length)

  for tick in 1..puzzle.deadline.tick(length) + 1 {
    if flashes_together(rule, length, tick) { return tick }
  }

  0
}

// An answer never has the same row twice, until it has flashed.
pub proof fn never_repeats(rule: Rule, puzzle: Puzzle, length: Length, earlier: Int, later: Int) {
  require solves(rule, puzzle), puzzle.lengths.has(length), 0 <= earlier < later
  require state_at(rule, length, earlier, 1) != blank
  claim not are_same_rows(rule, length, earlier, later)

  flash_tick = flash_tick_of(rule, puzzle, length)
  flashes_once(rule, length, flash_tick, earlier, 1)
  flashes_once(rule, length, flash_tick, later + flash_tick - earlier, 1)
  if are_same_rows(rule, length, earlier, later) {
    stay_the_same(rule, length, earlier, later, flash_tick - earlier)
  }
}

pub proof fn stay_the_same(rule: Rule, length: Int, a: Int, b: Int, ticks: Int) {
  require 0 <= a, 0 <= b, 0 <= ticks, are_same_rows(rule, length, a, b)
  decreases ticks
  claim are_same_rows(rule, length, a + ticks, b + ticks)

  if ticks > 0 { stay_the_same(rule, length, a, b, ticks - 1) }
}

// A chain whose row has repeated never flashes.
pub proof fn waits_forever(rule: Rule, length: Int, a: Int, b: Int, tick: Int) {
  require 0 <= a < b, 0 <= tick, are_same_rows(rule, length, a, b)
  require every earlier in 0..b { is_waiting_at(rule, length, earlier) }
  decreases tick
  claim is_waiting_at(rule, length, tick)

  if tick >= b {
    waits_forever(rule, length, a, b, tick - (b - a))
    stay_the_same(rule, length, a, b, tick - b)
  }
}

// A chain has only one loop, so a period of one of its rows is a period of any that comes back.
pub proof fn shares_period(rule: Rule, length: Int, a: Int, b: Int, other: Int, period: Int) {
  require 0 <= a < b, are_same_rows(rule, length, a, b)
  require 0 <= other, 0 <= period, are_same_rows(rule, length, other, other + period)
  decreases max(other - a, 0)
  claim are_same_rows(rule, length, a, a + period)

  if a >= other {
    stay_the_same(rule, length, other, other + period, a - other)
  } else {
    stay_the_same(rule, length, a, b, b - a)
    shares_period(rule, length, b, b + (b - a), other, period)
    stay_the_same(rule, length, a, b, period)
  }
}

// A chain that keeps the rules is never turned down.
pub proof fn run_finds_flash(rule: Rule, length: Length, deadline: Int, run: Run) {
  require run.is_of(rule, length, deadline)
  claim every tick in 1..=deadline {
    if flashes_together(rule, length, tick) { run.ending is :together and run.tick == tick }
  } by {
    if run.ending is :repeats(first) { waits_forever(rule, length, first, run.tick, tick) }
  }
}
