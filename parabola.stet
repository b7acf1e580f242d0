// Fits a parabola to a stretch, from the readings on either side of it.
import ./readings { Reading, rounding }
import ./stretch { ticks_between }

// A neighbor's noise is magnified by how much closer it is than the stretch is long. One that's
// closer by more than this factor is ignored.
const max_crowding = 4.0

// Returns the sag for the stretch that starts at `run[at]`, or none if it should be a straight
// line.
pub fn fit_sag(run: [Reading], at: Int) -> F64? {
  require 0 <= at < run.size - 1

  (start, end) = (run[at], run[at + 1])
  width = ticks_between(start, end)
  before = if at >= 1 { ticks_between(run[at - 1], start) } else { 0.0 }
  after = if at + 2 < run.size { ticks_between(end, run[at + 2]) } else { 0.0 }
  has_left = at >= 1 and before * max_crowding >= width
  has_right = at + 2 < run.size and after * max_crowding >= width

  bend = if has_left and has_right {
    left = try usable_bend(run[at - 1], start, end)
    right = try usable_bend(start, end, run[at + 2])

    // Bends that disagree are the sign of a step or of noise, which a parabola would overshoot.
    if (left > 0.0) != (right > 0.0) { return none }

    // These weights give the stretch the area of the cubic through all four readings.
    left + (right - left) * ((before + width / 2.0) / (before + width + after))
  } else if has_left {
    try usable_bend(run[at - 1], start, end)
  } else if has_right {
    try usable_bend(start, end, run[at + 2])
  } else {
    return none
  }

  // A blend of two parabolas that stay clear of zero does so too, but for rounding.
  if crosses_zero(start, end, bend) { return none }
  sag_between(start, end, bend)
}

// Returns the bend of three readings, unless they're in line or their parabola invents a change of
// sign.
fn usable_bend(a: Reading, b: Reading, c: Reading) -> F64? {
  bend = bend_through(a, b, c)
  doubt = (doubt_in_slope(a, b) + doubt_in_slope(b, c)) / ticks_between(a, c)
  if bend.abs() <= doubt { return none }

  // Rounding can push a parabola that only touches zero across it, so the second try eases it back.
  for tried in [bend, bend - doubt.copysign(bend)] {
    if not crosses_zero(a, b, tried) and not crosses_zero(b, c, tried) { return tried }
  }

  none
}

// Returns the coefficient of the squared term, in the parabola through three readings.
pub fn bend_through(a: Reading, b: Reading, c: Reading) -> F64 {
  (slope(b, c) - slope(a, b)) / ticks_between(a, c)
}

fn slope(a: Reading, b: Reading) -> F64 { (b.rate - a.rate) / ticks_between(a, b) }

// Returns how far rounding may have moved a slope.
fn doubt_in_slope(a: Reading, b: Reading) -> F64 {
  rounding * max(a.rate.abs(), b.rate.abs()) / ticks_between(a, b)
}

fn sag_between(a: Reading, b: Reading, bend: F64) -> F64 {
  bend * ticks_between(a, b) * ticks_between(a, b)
}

// Says whether a parabola goes to the other side of zero, between two readings on the same side.
fn crosses_zero(a: Reading, b: Reading, bend: F64) -> Bool {
  sag = sag_between(a, b, bend)
  dips(a.rate, b.rate, sag) or dips(-a.rate, -b.rate, -sag)
}

// Says whether a parabola goes below zero between two rates that aren't negative. It just touches
// zero when the sag is (√start + √end)².
pub fn dips(start: F64, end: F64, sag: F64) -> Bool {
  start >= 0.0 and end >= 0.0 and sag > start + end + 2.0 * start.sqrt() * end.sqrt()
}
