// The time limit of a whole job. A check asks about it at every tick, a search after each round,
// and a repair at each glance.

// The clock is read this often. For the longest chains, that's every few hundredths of a second.
const ticks_per_reading = 64

pub data TimeLimit { end: MonotonicTime? }

pub fn TimeLimit.new(start: MonotonicTime, allowed: Duration?) -> TimeLimit {
  TimeLimit { end: allowed.map(duration => start + duration) }
}

pub const unlimited = TimeLimit { end: none }

pub data OutOfTime {}

// It was set, and the clock has been seen to reach it.
pub spec fn TimeLimit.has_run_out(self) -> Bool {
  @end is some(end) and any Clock.monotonic() returned now { now >= end }
}

pub inline fn TimeLimit.is_reached(self) -> Bool {
  claim if result { @has_run_out() }

  @end is some(end) and Clock.monotonic() >= end
}

// Says whether to give up before stepping to this tick. A run's first reading is for tick 1.
pub inline fn TimeLimit.stops(self, tick: Int) -> Bool {
  claim if result { @has_run_out() }

  tick % ticks_per_reading == 1 and @is_reached()
}
