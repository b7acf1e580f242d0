// Recognizes readings that are dying away exponentially.
import ./parabola { bend_through }
import ./readings { Reading, rounding, ticks_between }

// Any gentle decline is close to an exponential, so one has to fit this many times better than a
// straight line does.
const margin_over_line = 10.0

// Returns the logarithm of the factor by which the stretch that starts at `run[at]` shrinks, or
// none if the readings around it don't follow a decay.
pub fn fit_decay(run: [Reading], at: Int) -> F64? {
  require 0 <= at < run.size - 1

  // These are the stretch and a reading on each side, shifted inward at the ends of the run.
  first = max(0, min(at - 1, run.size - 4))
  nearby = run[first..min(first + 4, run.size)]
  if is_decay(nearby) { log_ratio(run[at], run[at + 1]) } else { none }
}

// Returns the logarithm of the factor by which a run's tail shrinks over some ticks, given the
// run's last three readings, or none if they aren't dying away.
pub fn fit_tail(a: Reading, b: Reading, c: Reading, ticks: Int) -> F64? {
  if not (shrinks(a, b) and shrinks(b, c)) { return none }

  // A long tail magnifies any error in its fall. Unlike `log_ratio`, this stays accurate for rates
  // that barely differ, and finite for ones whose ratio overflows.
  excess = (a.rate - c.rate) / c.rate
  fall = if excess.is_finite() { excess.log1p() } else { a.rate.abs().ln() - c.rate.abs().ln() }
  fall * (F64(ticks) / ticks_between(a, c))
}

// Draws each kind of curve through the outer readings, and sees which comes closest to the inner
// ones.
fn is_decay(nearby: [Reading]) -> Bool {
  require nearby.size <= 4

  if nearby.size < 3 { return false }
  for at in 1..nearby.size {
    if not shrinks(nearby[at - 1], nearby[at]) { return false }
  }

  (first, last) = (nearby[0], nearby[nearby.size - 1])
  fall = log_ratio(first, last)
  if not fall.is_finite() { return false }

  var decay_miss = 0.0, line_miss = 0.0
  for inner in nearby[1..nearby.size - 1] {
    share = ticks_between(first, inner) / ticks_between(first, last)
    decay_miss += (inner.rate - first.rate * (-fall * share).exp()).abs()
    line_miss += (inner.rate - (first.rate + (last.rate - first.rate) * share)).abs()
  }

  doubt = rounding * first.rate.abs()
  if decay_miss * margin_over_line >= line_miss - doubt { return false }

  // A parabola goes through any three readings, so it takes a fourth to test one.
  [a, b, c, d] = nearby else return true
  decay_miss <= parabola_miss(a, b, c, d) + doubt
}

// Returns how far b is from the parabola through the other three, plus the same for c.
fn parabola_miss(a: Reading, b: Reading, c: Reading, d: Reading) -> F64 {
  disagreement = (bend_through(a, b, d) - bend_through(a, c, d)).abs()
  disagreement
    * (ticks_between(a, b) * ticks_between(b, d) + ticks_between(a, c) * ticks_between(c, d))
}

// Says whether a rate moves toward zero, without getting there.
fn shrinks(earlier: Reading, later: Reading) -> Bool {
  0.0 < later.rate < earlier.rate or earlier.rate < later.rate < 0.0
}

fn log_ratio(earlier: Reading, later: Reading) -> F64 { (earlier.rate / later.rate).ln() }
