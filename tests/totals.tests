import areas { Total }
import ./helpers { first_tick, joined, last_tick }

test "two readings make a trapezoid" {
  curve = joined([(10, 2.0), (14, 6.0)])
  expect curve.total(10, 14) == Total { amount: 16.0, error: 8.0, covered: 4, uncovered: 0 }
  expect curve.total(11, 13) == Total { amount: 8.0, error: 4.0, covered: 2, uncovered: 0 }
  expect curve.total(12, 12) == Total { amount: 0.0, covered: 0, uncovered: 0 }
}

test "time before the first reading and after the last is uncovered" {
  curve = joined([(10, 2.0), (14, 6.0), (16, 8.0)])
  expect curve.total(0, 20) == Total { amount: 30.0, covered: 6, uncovered: 14 }
  expect curve.total(16, 20) == Total { amount: 0.0, covered: 0, uncovered: 4 }
}

test "fewer than two readings cover nothing" {
  nothing = Total { amount: 0.0, covered: 0, uncovered: 9 }
  expect joined([]).total(0, 9) == nothing
  expect joined([(4, 1.0)]).total(0, 9) == nothing
}

test "single ticks count at nanoseconds since 1970" {
  now = 1_800_000_000_000_000_001
  expect joined([(now, 0.0), (now + 4, 4.0)]).total(now + 1, now + 2).amount == 1.5
}

test "the tick next to a zero reading keeps its precision" {
  far = 1 << 60
  expect joined([(-far, 1.0), (0, 0.0)]).total(-1, 0).amount == 0.5 / F64(far)
  expect joined([(0, 0.0), (far, 1.0)]).total(0, 1).amount == 0.5 / F64(far)
}

test "the longest window has an exact length" {
  total = joined([(first_tick, 1e250), (last_tick, 1e250)]).total(first_tick, last_tick)
  expect total.covered == Int.max_value() and total.amount.is_finite()
  expect joined([]).total(first_tick, last_tick).uncovered == Int.max_value()
}
