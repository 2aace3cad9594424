// The time limit of a check, which each of its loops asks about at every tick, or of a repair.

// The clock is read this often. For the longest chains, that's every few hundredths of a second.
const ticks_per_reading = 64

pub data TimeLimit { end: MonotonicTime? }

pub const unlimited = TimeLimit { end: none }

pub data OutOfTime {}

// It was set, and the clock has been seen to reach it.
pub spec fn TimeLimit.has_run_out(self) -> Bool {
  @end is some(end) and any Clock.monotonic() returned now { now >= end }
}

pub inline fn TimeLimit.is_reached(self) -> Bool {
  claim if result { @has_run_out() }

  @end is some(end) and Clock.monotonic() >= end
}

// Says whether to give up before stepping to this tick. A run's first reading is for tick 1.
pub inline fn TimeLimit.stops(self, tick: Int) -> Bool {
  claim if result { @has_run_out() }

  tick % ticks_per_reading == 1 and @is_reached()
}
