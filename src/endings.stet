// Finds how one chain's run ends, for each length that the survey leaves in doubt.
//
// A long run's rows wouldn't fit in memory. So it looks for a loop in laps that double in length,
// and remembers only the row that each lap starts from. That's Brent's method.
import ./chain { Ending, Run, are_same_rows, has_waited, is_fresh_before, is_waiting_at, state_at }
import ./proofs/signals
import ./puzzle { Length }
import ./rules { Rule, Symbol, View, blank, flash, wall }
import ./time_limit { OutOfTime, TimeLimit }
import ./wide { Chain, WideTable }

pub simd fn find(table: WideTable, length: Length, deadline: Int, limit: TimeLimit) -> Run {
  claim if succeeds { result.is_of(table.rule, length, deadline) } else { limit.has_run_out() }

  var walk = Walk.new(length)
  while walk.tick < deadline {
    start = walk.tick
    match walk.lap(table, min(start + 1, deadline - start), limit) {
      :stopped => return stopped_run(table, walk, limit)
      :returned => return first_repeat(table, length, proof_only(start), walk.tick - start, limit)
      :ran_on => {}
    }
  }

  // A row may have repeated unseen. If so, this one comes back within as many ticks again.
  last = walk.tick
  lap = walk.lap(table, last, limit)
  if lap is :returned {
    repeat = first_repeat(table, length, proof_only(last), walk.tick - last, limit)
    if repeat.tick <= deadline { return repeat }
  } else {
    prove every b in 0..=last {
      every a in 0..b { not are_same_rows(table.rule, length, a, b) }
    } by {
      if are_same_rows(table.rule, length, a, b) {
        signals.waits_forever(table.rule, length, a, b, walk.tick)
        signals.stay_the_same(table.rule, length, a, b, last - a)
      }
    }
  }

  Run { tick: last, ending: :late }
}

type Walk { chain: Chain, tick: Int }

fn Walk.new(length: Length) -> Walk { Walk { chain: Chain.new(length), tick: 0 } }

// It has this tick's row, and no cell flashed or needed a blank entry before that.
spec fn Walk.is_right(self, rule: Rule, length: Int) -> Bool {
  @chain.length == length
    and @tick >= 0
    and @chain.shows(rule, @tick, 1)
    and has_waited(rule, length, @tick - 1)
}

spec fn Walk.is_waiting(self, rule: Rule, length: Int) -> Bool {
  @is_right(rule, length) and is_waiting_at(rule, length, @tick)
}

// Returns whether a cell has flashed or needed a blank entry.
inline fn Walk.step(edit self, table: WideTable, limit: TimeLimit) -> Bool {
  proved require @is_waiting(table.rule, @chain.length)
  claim if fails { limit.has_run_out() }
  claim if succeeds {
    @tick == old @tick + 1 and @is_right(table.rule, old @chain.length)
  }

  claim if succeeds {
    result == not is_waiting_at(table.rule, @chain.length, @tick)
  }

  if limit.stops(@tick + 1) { fail OutOfTime {} }
  @tick += 1
  @chain.step(table, 0, @tick)
}

inline fn Walk.has_row_of(self, other: Walk, rule: ProofOnly<Rule>) -> Bool {
  proved require @is_right(rule, @chain.length), other.is_right(rule, @chain.length)
  claim result == are_same_rows(rule, @chain.length, other.tick, @tick)

  @chain.has_row_of(other.chain)
}

type Lap = stopped | returned | ran_on

// Steps until a cell flashes or needs a blank entry, this row comes back or these ticks are up.
inline fn Walk.lap(edit self, table: WideTable, ticks: Int, limit: TimeLimit) -> Lap {
  proved require @is_waiting(table.rule, @chain.length), ticks >= 0
  claim if fails { limit.has_run_out() }
  claim if succeeds {
    @is_right(table.rule, old @chain.length)
      and old @tick <= @tick <= old @tick + ticks
      and (result is :stopped) == not is_waiting_at(table.rule, @chain.length, @tick)
      and (result is not :ran_on or @tick == old @tick + ticks)
  }

  claim if succeeds and result is :returned {
    is_period(table.rule, @chain.length, old @tick, @tick - old @tick)
  }

  claim if succeeds and result is not :returned {
    every tick in old @tick + 1..=@tick {
      not are_same_rows(table.rule, @chain.length, old @tick, tick)
    }
  }

  start = copy self
  while @tick - start.tick < ticks {
    if @step(table, limit) { return :stopped }
    if @has_row_of(start, table.rule) { return :returned }
  }

  :ran_on
}

// This tick's row comes back after so many ticks, and no sooner.
spec fn is_period(rule: Rule, length: Int, tick: Int, period: Int) -> Bool {
  tick >= 0
    and period >= 1
    and are_same_rows(rule, length, tick, tick + period)
    and every other in tick + 1..tick + period { not are_same_rows(rule, length, tick, other) }
}

// Runs the chain again from the touch.
simd fn walk_to(table: WideTable, length: Length, tick: Int, limit: TimeLimit) -> Walk {
  proved require tick >= 0, has_waited(table.rule, length, tick)
  claim if fails { limit.has_run_out() }
  claim if succeeds {
    result.is_waiting(table.rule, length) and result.tick == tick
  }

  var walk = Walk.new(length)
  while walk.tick < tick { _ = walk.step(table, limit) }

  walk
}

// Two walks that are a period apart first agree where the loop begins.
simd fn first_repeat(
  table: WideTable,
  length: Length,
  in_loop: ProofOnly<Int>,
  period: Int,
  limit: TimeLimit,
) -> Run {
  proved require is_period(table.rule, length, in_loop, period),
    has_waited(table.rule, length, in_loop + period)
  claim if fails { limit.has_run_out() }
  claim if succeeds {
    result.ending is :repeats(_) and result.is_of(table.rule, length, in_loop + period)
  }

  spec rule = table.rule
  var behind = Walk.new(length), ahead = walk_to(table, length, period, limit)
  while not ahead.has_row_of(behind, table.rule) {
    invariant behind.tick <= in_loop and ahead.tick == behind.tick + period

    // No earlier row is in the loop.
    invariant every tick in 0..behind.tick { not are_same_rows(rule, length, tick, tick + period) }

    _ = behind.step(table, limit)
    _ = ahead.step(table, limit)
  }

  proof is_first_repeat(rule, length, in_loop, period, behind.tick)
  Run { tick: ahead.tick, ending: :repeats(behind.tick) }
}

proof fn is_first_repeat(rule: Rule, length: Int, in_loop: Int, period: Int, first: Int) {
  require is_period(rule, length, in_loop, period)
  require every tick in 0..first { not are_same_rows(rule, length, tick, tick + period) }
  claim is_fresh_before(rule, length, first + period)

  prove every b in 0..first + period {
    every a in 0..b { not are_same_rows(rule, length, a, b) }
  } by {
    if are_same_rows(rule, length, a, b) {
      signals.shares_period(rule, length, a, b, in_loop, period)
      signals.shares_period(rule, length, in_loop, in_loop + period, a, b - a)
    }
  }
}

fn stopped_run(table: WideTable, walk: Walk, limit: TimeLimit) -> Run {
  proved require walk.is_right(table.rule, walk.chain.length),
    not is_waiting_at(table.rule, walk.chain.length, walk.tick)
  claim if fails { limit.has_run_out() }
  claim if succeeds {
    result.is_of(table.rule, walk.chain.length, walk.tick) and result.ending is not :late
  }

  spec (rule, length) = (table.rule, walk.chain.length)
  prove every b in 0..walk.tick {
    every a in 0..b { not are_same_rows(rule, length, a, b) }
  } by {
    if are_same_rows(rule, length, a, b) { signals.waits_forever(rule, length, a, b, walk.tick) }
  }

  cells = walk.chain.cells()
  ending: Ending = if cells.all(state => state == flash) {
    :together
  } else if cells.find(blank) is some(at) {
    :missing(walk_to(table, walk.chain.length, walk.tick - 1, limit).chain.view_of(at + 1))
  } else {
    :early(1 + (cells.find(flash) else panic("a table never turns a cell into a wall")))
  }

  Run { tick: walk.tick, ending }
}
