// What a meter records.

// These are the widest bounds for which the length of every window fits in an Int.
pub const first_tick = -(1 << 62)
pub const last_tick = (1 << 62) - 1

// A moment, in whatever unit the caller's clock counts.
pub type Tick = Int where first_tick <= it <= last_tick

// A rate such as 0.1 is rounded before it gets here, and fitting rounds again. So in picking a
// rule, a difference of less than this part of a rate counts as a tie. Otherwise the same readings
// would get other rules in other units.
pub const rounding = 1e-13

// The rate is an amount per tick.
pub data Reading { tick: Tick, rate: F64 }

// Ticks are subtracted before they become floats, which can't hold a count of nanoseconds.
pub fn ticks_between(earlier: Reading, later: Reading) -> F64 { F64(later.tick - earlier.tick) }

pub spec fn is_in_order(readings: [Reading]) -> Bool {
  every at in 1..readings.size { readings[at - 1].tick <= readings[at].tick }
}

// Two readings at one tick are a pair, which gives the rates before and after a jump there.
pub spec fn is_first_of_pair(readings: [Reading], at: Int) -> Bool {
  0 <= at < readings.size - 1 and readings[at].tick == readings[at + 1].tick
}
