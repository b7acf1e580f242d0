import areas { Curve, Tick, Total }
import ./helpers { Sample, SampleReach, SampleTick, series }

test "a running total stands still through a gap" {
  curve = Curve(series([(0, 1.0), (10, 1.0), (30, 2.0), (40, 2.0)]), max_gap: 10)
  totals = curve.running_totals(5, [5, 10, 20, 35, 35, 50])
  expect totals.map(total => total.amount) == [0.0, 5.0, 5.0, 15.0, 15.0, 25.0]
  expect totals.last() == Total { amount: 25.0, covered: 15, uncovered: 30 }
  expect curve.running_totals(5, []) == []
}

test "each running total is exactly its window's" (
  sample: Sample,
  reach: SampleReach,
  from: SampleTick,
  steps: [u8],
) {
  curve = each(sample.curve(), sample.curve(reach, false), sample.curve(reach, true))
  ticks = steps.sorted().map(step => Tick(from + Int(step)))
  expect curve.running_totals(from, ticks) == ticks.map(tick => curve.total(from, tick))
}

test "two windows add up to the one that they make" (
  sample: Sample,
  reach: SampleReach,
  cut: SampleTick,
) {
  curve = each(sample.curve(), sample.curve(reach, false), sample.curve(reach, true))
  (left, right, whole) = (curve.total(-3, cut), curve.total(cut, 130), curve.total(-3, 130))
  expect whole.amount.is_near(left.amount + right.amount, 1e-10)
  expect whole.error.is_near(left.error + right.error, 1e-10)
  expect whole.estimated_amount.is_near(left.estimated_amount + right.estimated_amount, 1e-10)
  expect whole.estimated_ticks == left.estimated_ticks + right.estimated_ticks
}
