// Which uncovered time is estimated from held readings, and what that adds to a total.
import areas { BackwardWindow, Curve, Gap, Reach, Total }
import ./helpers { Sample, SampleReach, SampleTick, first_tick, held, last_tick, pump, series }

test "the readings on both sides of a jump are held up to it" {
  curve = pump(jumps: [14], reach: 10)
  expect curve.estimates(0, 30) == [held(10, 14, 10, 32.0), held(14, 20, 20, 6.0)]
  expect curve.estimates(12, 17) == [held(12, 14, 10, 16.0), held(14, 17, 20, 3.0)]
  expect curve.estimates(0, 10) == [] and curve.estimates(12, 12) == []
  expect curve.estimates(1, 0) fails BackwardWindow { from: 1, to: 0 }
}

test "an estimate goes as far as the reach, even outside the readings" {
  expect pump(jumps: [14], reach: 5).estimates(-10, 40)
    == [held(-5, 0, 0, 40.0), held(10, 14, 10, 32.0), held(15, 20, 20, 5.0), held(30, 35, 30, 5.0)]
}

test "nothing is estimated unless a reach is given" {
  readings = series([(0, 8.0), (10, 8.0), (20, 1.0), (30, 1.0)])
  expect Curve(readings, 100, [14]).estimates(-10, 40) == []
  expect Curve([], 100, reach: 10).estimates(-10, 40) == []
  expect Reach.of(-1) is none and Reach.of(Int.max_value()) is not none
}

test "time between two jumps has no estimate" {
  expect pump(jumps: [13, 18], reach: 10).estimates(0, 30)
    == [held(10, 13, 10, 24.0), held(18, 20, 20, 2.0)]
}

test "a jump outside the readings stops an estimate too" {
  expect pump(jumps: [-7, -2, 33, 36], reach: 10).estimates(-20, 50)
    == [held(-2, 0, 0, 16.0), held(30, 33, 30, 3.0)]
}

test "a single reading at a jump reaches only forward" {
  expect pump(jumps: [20], reach: 10).estimates(0, 30) == [held(10, 20, 10, 80.0)]
  expect Curve(series([(5, 2.0)]), 100, [5], reach: 4).estimates(0, 20) == [held(5, 9, 5, 8.0)]
}

test "an overlong gap is split at the middle, unless it has a jump" {
  readings = series([(0, 2.0), (10, 4.0), (51, 6.0), (61, 6.0)])
  curve = Curve(readings, max_gap: 10, reach: 100)
  expect curve.estimates(0, 61) == [held(10, 31, 10, 84.0), held(31, 51, 51, 120.0)]
  expect curve.gaps(0, 61) == [Gap { from: 10, to: 51, reason: :too_long }]
  expect Curve(readings, max_gap: 10, jumps: [45], reach: 100).estimates(0, 61)
    == [held(10, 45, 10, 140.0), held(45, 51, 51, 36.0)]
}

test "gaps that touch are listed apart, and each is split at its own middle" {
  curve = Curve(series([(0, 2.0), (5, 4.0), (6, 6.0)]), max_gap: 0, reach: 10)
  expect curve.gaps(0, 6)
    == [Gap { from: 0, to: 5, reason: :too_long }, Gap { from: 5, to: 6, reason: :too_long }]
  expect curve.estimates(0, 6) == [held(0, 3, 0, 6.0), held(3, 5, 5, 8.0), held(5, 6, 5, 4.0)]
}

test "of a pair, the first reaches backward and the second forward" {
  curve = Curve(series([(0, 2.0), (50, 3.0), (50, 7.0)]), max_gap: 10, jumps: [50], reach: 10)
  expect curve.total(0, 100).covered == 0
  expect curve.estimates(0, 100)
    == [held(0, 10, 0, 20.0), held(40, 50, 50, 30.0), held(50, 60, 50, 70.0)]
}

test "jumps that don't separate an overlong gap's readings leave it split at the middle" {
  curve = Curve(series([(0, 2.0), (50, 3.0), (50, 7.0)]), max_gap: 10, jumps: [0, 50], reach: 99)
  expect curve.estimates(-9, 50) == [held(0, 25, 0, 50.0), held(25, 50, 50, 75.0)]
}

test "a reading that's joined to no other reaches both ways" {
  (rate, amount) = each((-3.0, -12.0), (0.0, 0.0))
  expect Curve(series([(5, rate)]), max_gap: 100, reach: 4).estimates(0, 20)
    == [held(1, 5, 5, amount), held(5, 9, 5, amount)]
}

test "the greatest reach stops at the ends of time" {
  curve = Curve(series([(each(first_tick, last_tick), 1.0)]), max_gap: 0, reach: Int.max_value())
  expect curve.estimates(first_tick, last_tick).map(part => (part.from, part.to))
    == [(first_tick, last_tick)]
}

test "a total keeps its estimates apart from what was measured" {
  curve = pump(jumps: [14], reach: 10)
  measured = Total { amount: 90.0, covered: 20, uncovered: 10 }
  expect curve.total(0, 30) == Total { ..measured, estimated_ticks: 10, estimated_amount: 38.0 }
  expect curve.total(0, 30).overall() == 128.0
  expect curve.total(12, 17) == Total { uncovered: 5, estimated_ticks: 5, estimated_amount: 19.0 }
  expect curve.running_totals(0, [12, 17, 30]).map(total => total.overall()) == [96.0, 115.0, 128.0]
}

test "uncovered time beyond the reach still counts for nothing" {
  measured = Total { amount: 90.0, covered: 20, uncovered: 30 }
  total = pump(jumps: [14], reach: 5).total(-10, 40)
  expect total == Total { ..measured, estimated_ticks: 19, estimated_amount: 82.0 }
  expect total.overall() == 172.0
  expect pump(jumps: [14], reach: 0).total(-10, 40) == measured and measured.overall() == 90.0
}

test "both halves of an overlong gap count toward the overall amount" {
  curve = Curve(series([(0, 2.0), (10, 4.0), (51, 6.0), (61, 6.0)]), max_gap: 10, reach: 100)
  expect curve.total(0, 61).amount == 90.0 and curve.total(0, 61).overall() == 294.0
}

test "a window's estimates add up to its total's" (
  sample: Sample,
  reach: SampleReach,
  a: SampleTick,
  b: SampleTick,
) {
  (curve, from, to) = (sample.curve(reach, each(false, true)), min(a, b), max(a, b))
  (total, listed) = (curve.total(from, to), curve.estimates(from, to))
  expect listed.sum(estimate => estimate.to - estimate.from) == total.estimated_ticks
  expect listed.sum(estimate => estimate.amount).is_near(total.estimated_amount, 1e-10)
  expect total.estimated_ticks <= total.uncovered
}

fn measured_part(total: Total) -> Total {
  Total { ..total, estimated_ticks: 0, estimated_amount: 0.0 }
}

test "a reach changes nothing that was measured" (
  sample: Sample,
  reach: SampleReach,
  from: SampleTick,
) {
  (plain, curve, start) = (sample.curve(), sample.curve(reach, each(false, true)), from / 8)
  for tick in start..140 {
    total = plain.total(start, tick)
    expect measured_part(curve.total(start, tick)) == total
    expect curve.gaps(start, tick) == plain.gaps(start, tick)
    expect curve.rule_at(tick) == plain.rule_at(tick)
    expect curve.when_reached(start, total.amount)?.tick
      == plain.when_reached(start, total.amount)?.tick
  }
}
