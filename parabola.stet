// Fits a parabola to a stretch, from the readings on either side of it.
import ./readings { Reading, rounding, ticks_between }
import ./stretch { dips }

// A neighbor's noise is magnified by how much closer it is than the stretch is long. One that's
// closer by more than this factor is ignored.
const max_crowding = 4.0

// An idle meter doesn't read exactly 0. A reading is a speck, and no sign of a flow the other way,
// beside one that's across zero from it and at least this many times as large.
const speck_factor = 100.0

// Returns the sag for the stretch that starts at `run[at]`, or none if it should be a straight
// line.
pub fn fit_sag(run: [Reading], at: Int) -> F64? {
  require 0 <= at < run.size - 1

  // Specks rule a parabola out for both of its stretches, wherever it would have been used.
  spec ticks = ticks_between(run[at], run[at + 1])
  claim if at >= 1 and ticks_between(run[at - 1], run[at]) * max_crowding >= ticks {
    result is none or not dips_with_specks_at_zero(run[at - 1], run[at], run[at + 1])
  }

  claim if at + 2 < run.size and ticks_between(run[at + 1], run[at + 2]) * max_crowding >= ticks {
    result is none or not dips_with_specks_at_zero(run[at], run[at + 1], run[at + 2])
  }

  (start, end) = (run[at], run[at + 1])
  width = ticks_between(start, end)
  before = if at >= 1 { ticks_between(run[at - 1], start) } else { 0.0 }
  after = if at + 2 < run.size { ticks_between(end, run[at + 2]) } else { 0.0 }
  has_left = at >= 1 and before * max_crowding >= width
  has_right = at + 2 < run.size and after * max_crowding >= width

  bend = if has_left and has_right {
    left = try usable_bend(run[at - 1], start, end)
    right = try usable_bend(start, end, run[at + 2])

    // Bends that disagree are the sign of a step or of noise, which a parabola would overshoot.
    if (left > 0.0) != (right > 0.0) { return none }

    // These weights give the stretch the area of the cubic through all four readings.
    left + (right - left) * ((before + width / 2.0) / (before + width + after))
  } else if has_left {
    try usable_bend(run[at - 1], start, end)
  } else if has_right {
    try usable_bend(start, end, run[at + 2])
  } else {
    return none
  }

  // A blend of two parabolas that stay clear of zero does so too, but for rounding.
  if crosses_zero(start, end, bend) { return none }
  sag_between(start, end, bend)
}

// Returns the bend of three readings, unless they're in line or their parabola invents a change of
// sign, either as they were read or with their specks at zero.
fn usable_bend(a: Reading, b: Reading, c: Reading) -> F64? {
  // Among readings of one sign, only the rates as they were read have a say.
  spec rates = [a.rate, b.rate, c.rate]
  claim if rates.all(rate => rate >= 0.0) or rates.all(rate => rate <= 0.0) {
    identical(result, if judge(a, b, c) is :usable(bend) { some(bend) } else { none })
  }

  :usable(bend) = judge(a, b, c) else return none

  // Most readings have no speck, and needn't be judged twice.
  zeroed = (zero_if_speck(a, b, c), zero_if_speck(b, a, c), zero_if_speck(c, a, b))
  if zeroed != (a, b, c) and judge(zeroed.0, zeroed.1, zeroed.2) is :crosses_zero { return none }
  bend
}

// The parabola would have been given up for crossing zero, had its specks, if it has any, read
// zero.
spec fn dips_with_specks_at_zero(a: Reading, b: Reading, c: Reading) -> Bool {
  judge(zero_if_speck(a, b, c), zero_if_speck(b, a, c), zero_if_speck(c, a, b)) is :crosses_zero
}

// What three readings make. A parabola that's usable holds its bend.
type Verdict = in_line | crosses_zero | usable(F64)

fn judge(a: Reading, b: Reading, c: Reading) -> Verdict {
  bend = bend_through(a, b, c)
  doubt = (doubt_in_slope(a, b) + doubt_in_slope(b, c)) / ticks_between(a, c)
  if bend.abs() <= doubt { return :in_line }

  // Rounding can push a parabola that only touches zero across it, so the second try eases it back.
  for tried in [bend, bend - doubt.copysign(bend)] {
    if not crosses_zero(a, b, tried) and not crosses_zero(b, c, tried) { return :usable(tried) }
  }

  :crosses_zero
}

// Returns one of a parabola's three readings, put at zero if it's a speck beside either other.
fn zero_if_speck(reading: Reading, one: Reading, other: Reading) -> Reading {
  is_speck = is_speck_beside(reading.rate, one.rate) or is_speck_beside(reading.rate, other.rate)
  if is_speck { Reading { ..reading, rate: 0.0 } } else { reading }
}

// A tie counts, so this allows for rounding: 100 times 0.007 comes out a little above 0.7.
fn is_speck_beside(rate: F64, other: F64) -> Bool {
  (rate < 0.0 < other or other < 0.0 < rate)
    and other.abs() >= speck_factor * (1.0 - rounding) * rate.abs()
}

// Returns the coefficient of the squared term, in the parabola through three readings.
pub fn bend_through(a: Reading, b: Reading, c: Reading) -> F64 {
  (slope(b, c) - slope(a, b)) / ticks_between(a, c)
}

fn slope(a: Reading, b: Reading) -> F64 { (b.rate - a.rate) / ticks_between(a, b) }

// Returns how far rounding may have moved a slope.
fn doubt_in_slope(a: Reading, b: Reading) -> F64 {
  rounding * max(a.rate.abs(), b.rate.abs()) / ticks_between(a, b)
}

fn sag_between(a: Reading, b: Reading, bend: F64) -> F64 {
  bend * ticks_between(a, b) * ticks_between(a, b)
}

// Says whether a parabola goes to the other side of zero, between two readings on the same side.
fn crosses_zero(a: Reading, b: Reading, bend: F64) -> Bool {
  sag = sag_between(a, b, bend)
  dips(a.rate, b.rate, sag) or dips(-a.rate, -b.rate, -sag)
}
