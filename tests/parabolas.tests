import areas { Curve, Reading }
import ./helpers { Sample, joined, sampled, series }

fn quadratic_area(t: Int) -> F64 { F64(t * t * t - 4 * t * t + 40 * t) }

test "an unevenly sampled quadratic is exact in any window" {
  curve = sampled([0, 3, 5, 11, 14, 20], t => 3.0 * t * t - 8.0 * t + 40.0)
  (from, to) = (each(0..=7), each(7..=20))
  expect curve.total(from, to).amount.is_near(quadratic_area(to) - quadratic_area(from), 1e-10)
  expect curve.rule_at(from) == :parabola
}

test "a cubic is exact over a stretch with a neighbor on each side" {
  curve = sampled([1, 3, 7, 16], t => 4.0 * t * t * t + 100.0)
  expect curve.total(3, 7).amount.is_near(2401.0 - 81.0 + 400.0, 1e-10)
}

test "readings in a straight line get trapezoids" {
  expect sampled([0, 2, 5, 6], t => 90.0 - t).rule_at(each(0..6)) == :trapezoid
}

test "a neighbor that's closer than a quarter of the stretch is ignored" {
  expect sampled([0, 1, 5], t => t * t + 1.0).rule_at(2) == :parabola
  expect sampled([0, 1, 6], t => t * t + 1.0).rule_at(2) == :trapezoid
  expect sampled([0, 4, 5], t => t * t + 1.0).rule_at(2) == :parabola
  expect sampled([0, 5, 6], t => t * t + 1.0).rule_at(2) == :trapezoid
  expect sampled([0, 1, 6], t => t * t + 1.0).rule_at(0) == :parabola
}

test "an unmarked step isn't overshot" {
  curve = joined([(0, 50.0), (10, 50.0), (20, 50.0), (30, 90.0), (40, 90.0), (50, 90.0)])
  expect curve.rule_at(each(0..50)) == :trapezoid
}

test "a parabola that would dip below zero falls back to straight lines" {
  sign = each(1.0, -1.0)
  curve = joined([(0, sign * 12.0), (10, 0.0), (20, sign * 1.0)])
  expect curve.rule_at(each(0, 10)) == :trapezoid
  expect curve.total(0, 20).amount == sign * 65.0
}

test "a dip in one stretch rules a parabola out for its other stretch too" {
  // The parabola through 1, 0 and 12 dips only between the 1 and the 0.
  sign = each(1.0, -1.0)
  (first, last) = each((1.0, 12.0), (12.0, 1.0))
  curve = joined([(0, sign * first), (1, 0.0), (2, sign * last)])
  expect curve.rule_at(each(0, 1)) == :trapezoid
}

test "a sound parabola isn't blended with one that dips elsewhere" {
  // The parabola through 0, 12 and 30 is above zero from the 0 on.
  expect joined([(1, 0.0), (2, 12.0), (3, 30.0)]).rule_at(1) == :parabola
  expect joined([(0, 1.0), (1, 0.0), (2, 12.0), (3, 30.0)]).rule_at(1) == :trapezoid
  expect joined([(0, 30.0), (1, 12.0), (2, 0.0), (3, 1.0)]).rule_at(1) == :trapezoid
}

test "a parabola may touch zero, but not pass it" {
  expect sampled([0, 2, 4], t => (t - 1.0) * (t - 1.0)).rule_at(0) == :parabola
  expect sampled([0, 2, 4], t => (t - 1.0) * (t - 1.0) - 0.001).rule_at(0) == :trapezoid
}

test "a parabola may cross zero where the readings do" {
  curve = sampled([0, 3, 6], t => t * t - 4.0)
  expect curve.total(0, 6).amount.is_near(48.0, 1e-12)
}

test "a parabola doesn't borrow a reading from across a jump or a gap" {
  points = [(0, 1.0), (4, 17.0), (9, 82.0)]
  expect Curve(series(points), max_gap: 5).rule_at(0) == :parabola
  expect Curve(series(points), max_gap: 4).rule_at(0) == :trapezoid
  expect Curve(series(points), max_gap: 5, jumps: [6]).rule_at(0) == :trapezoid
}

// A dip that was merely cut off at zero would make the ticks add up to more than the whole.
test "nonnegative readings give no tick a negative amount" (sample: Sample) {
  readings =
    sample.readings().map(reading => Reading { ..reading, rate: max(reading.rate - 1.0, 0.0) })
  curve = Curve(readings, max_gap: 9, jumps: sample.jumps())
  amounts = List.filled_by(130, tick => curve.total(tick, tick + 1).amount)
  expect amounts.all(amount => amount >= 0.0)
  expect amounts.sum().is_near(curve.total(0, 130).amount, 1e-10)
}

// The floor in `area` hides a dip from the amounts, so this works out each parabola from its whole
// area, and looks at its lowest point. The largest rates are beyond those that the proof covers.
test "no parabola between nonnegative readings goes below zero" (sample: Sample) {
  scale = each(1.0, 1e-200, 1e240)
  readings =
    sample.readings().map(reading => Reading { ..reading, rate: reading.rate.powi(4) * scale })
  curve = Curve(readings, max_gap: 9, jumps: sample.jumps())
  for at in 1..readings.size {
    (from, to) = (readings[at - 1].tick, readings[at].tick)
    if from == to or curve.rule_at(from) != :parabola { continue }

    // At the fraction u of the way, the rate is start + slope * u + bend * u * u.
    (start, end) = (readings[at - 1].rate / scale, readings[at].rate / scale)
    mean = curve.total(from, to).amount / scale / F64(to - from)
    bend = 3.0 * (start + end) - 6.0 * mean
    slope = end - start - bend
    expect mean > 0.0
    if 0.0 < -slope < 2.0 * bend {
      expect start - slope * slope / (4.0 * bend) >= -1e-11 * (start + end)
    }
  }
}

test "negating the readings negates the total" (sample: Sample) {
  negated = sample.readings().map(reading => Reading { ..reading, rate: -reading.rate })
  amount = Curve(negated, sample.max_gap, sample.jumps()).total(1, 40).amount
  expect amount == -sample.curve().total(1, 40).amount
}
