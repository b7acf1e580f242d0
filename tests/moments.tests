// The moment at which an amount is reached, whether it's the measured amount or the overall one.
import areas { Arrival, Basis, Curve, NotANumber, Reading, Total }
import random
import ./helpers {
  Sample, SampleReach, SampleTick, first_tick, joined, last_tick, pump, sampled, series,
}

test "an amount is reached at the first whole tick that has it" {
  curve = joined([(0, 2.0), (49, 2.0)])
  expect curve.when_reached(0, 10.0)?.tick == 5
  expect curve.when_reached(0, 10.1)?.tick == 6
  expect curve.when_reached(20, 10.0)?.tick == 25
  expect curve.when_reached(0, 98.0)?.tick == 49
  expect curve.when_reached(0, each(98.1, -1.0, F64.infinity())) is none
}

test "zero is reached at once, and NaN is refused" {
  expect joined([]).when_reached(7, 0.0) == Arrival { tick: 7, total: Total {} }
  expect joined([]).when_reached(7, F64.nan()) fails NotANumber {}
}

test "an arrival says how much time was uncovered on the way" {
  curve = Curve(series([(0, 1.0), (10, 1.0), (30, 2.0), (40, 2.0)]), max_gap: 10)
  expect curve.when_reached(0, 10.0)?.tick == 10
  total = Total { amount: 12.0, covered: 11, uncovered: 20 }
  expect curve.when_reached(0, 11.0) == Arrival { tick: 31, total }
}

test "half of a decay has gone after one half-life" {
  curve = sampled([0, 5000, 9000], t => (-t / 1000.0).exp())
  expect curve.when_reached(0, 500.0)?.tick == 694
}

test "a total that peaks inside a stretch is still caught" {
  sign = each(1.0, -1.0)
  curve = joined([(0, sign * 10.0), (20, sign * -10.0)])
  expect curve.when_reached(0, sign * 32.0)?.tick == 4
  expect curve.when_reached(0, sign * 50.0)?.tick == 10
  expect curve.when_reached(0, sign * 50.1) is none
}

test "an amount that's passed only between two ticks isn't reached" {
  // The total peaks at 2.25, halfway from tick 1 to tick 2.
  curve = joined([(0, 3.0), (3, -3.0)])
  expect curve.total(0, each(1, 2)).amount == 2.0
  expect curve.when_reached(0, 2.0)?.tick == 1
  expect curve.when_reached(0, 2.1) is none
}

// No claim says where the rate changes sign.
test "the very peak is caught in a long stretch, at any scale" {
  scale = each(1.0, -1.0) * each(1e-9, 1.0, 1e9)
  ticks = [0, 2000, 4000].first_items(each(2, 3))
  curve = sampled(ticks, t => scale * (1.0 - t / 700.3) * (1.0 + t / 9000.0))
  amounts = List.filled_by(2001, tick => curve.total(0, tick).amount)
  peak = amounts.find_max_by(amount => amount / scale) else panic("there are amounts")
  expect 0 < peak < 2000
  expect curve.when_reached(0, amounts[peak])?.tick == peak
  expect curve.when_reached(0, amounts[peak] * 1.000001) is none
}

test "the longest stretch is searched" {
  curve = joined([(first_tick, 1.0), (last_tick, 1.0)])
  expect curve.when_reached(first_tick, 1e15)?.tick == first_tick + 1_000_000_000_000_000
}

test "the moment for the measured amount ignores estimates, but its total has them" {
  curve = pump(jumps: [14], reach: 10)
  expect curve.when_reached(0, 90.0)?.tick == 30
  expect curve.when_reached(0, 90.0)?.total == curve.total(0, 30)
  expect curve.when_reached(0, 100.0) is none
}

test "the moment for the overall amount may fall in estimated time" {
  curve = pump(jumps: [14], reach: 10)
  expect curve.when_reached(0, 90.0, :overall) == Arrival { tick: 12, total: curve.total(0, 12) }
  expect curve.when_reached(0, 100.0, :overall)?.tick == 13
  expect curve.when_reached(0, 115.0, :overall)?.tick == 17
  expect curve.when_reached(0, 120.0, :overall)?.tick == 22
  expect curve.when_reached(12, 0.0, :overall) == Arrival { tick: 12, total: Total {} }
  expect curve.when_reached(0, F64.nan(), :overall) fails NotANumber {}
}

test "the overall amount may be reached after the last reading" {
  curve = pump(jumps: [14], reach: 5)
  expect curve.when_reached(-10, 172.0, :overall)?.tick == 35
  expect curve.when_reached(-10, 173.0, :overall) is none
}

test "the overall amount falls to a negative one" {
  arrival = Curve(series([(5, -3.0)]), max_gap: 100, reach: 4).when_reached(0, -10.0, :overall)
  expect arrival?.tick == 5 and arrival?.total.overall() == -12.0
}

test "an overall amount that peaks inside a gap is still caught" {
  curve = Curve(series([(0, 2.0), (20, -5.0)]), max_gap: 10, reach: 10)
  expect curve.when_reached(0, 20.0, :overall)?.tick == 10
  expect curve.when_reached(0, 20.1, :overall) is none
  expect curve.when_reached(0, -30.0, :overall)?.tick == 20
}

// The target is an amount that the curve has at some tick, which makes a tie, or is a little beyond
// it.
test "the search agrees with trying every tick" (
  sample: Sample,
  reach: SampleReach,
  from: SampleTick,
  lower: Bool,
) {
  (basis, max_gap) = each((Basis.measured, 8), (Basis.overall, 6))
  shift = if lower { 1.5 } else { 0.0 }
  readings = sample.readings().map(reading => Reading { ..reading, rate: reading.rate - shift })
  curve = Curve(readings, max_gap, sample.jumps(), reach, decaying_tails: each(false, true))

  start = from / 6 - 5
  totals = List.filled_by(155, ticks => curve.total(start, start + ticks))
  amounts = totals.map(total => if basis is :overall { total.overall() } else { total.amount })
  for target in amounts.flat_map(amount => [amount, amount * 1.01]) {
    ticks =
      amounts.find_where(amount => if target < 0.0 { amount <= target } else { amount >= target })
    expected = ticks.map(count => Arrival { tick: start + count, total: totals[count] })
    expect curve.when_reached(start, target, basis) == expected
  }
}

test "rounding doesn't hide an amount that's reached as the rate dies out" {
  sign = each(1.0, -1.0)
  curve = joined([(-526_431_369_193, sign * 0.9999999999999999), (0, 0.0)])
  amount = curve.total(-522_875_537_527, -1).amount
  expect curve.when_reached(-522_875_537_527, amount) is some(arrival) and arrival.tick <= -1
}

test "rounding doesn't hide an amount that's reached as the total peaks" {
  // A battery charges for 20 minutes, and then drains. Ticks are nanoseconds.
  (hour, sign) = (3_600_000_000_000, each(1.0, -1.0))
  points = [(0, sign * 2.0), (hour, sign * -4.0), (24 * hour, sign * 9.0), (25 * hour, sign * 9.0)]
  curve = Curve(series(points.first_items(each(2, 4))), max_gap: hour)
  amount = curve.total(0, hour / 3 - 2000).amount
  expect curve.when_reached(0, amount) is some(arrival) and arrival.tick <= hour / 3
}

// The claims only say that the moment is in the right stretch.
test "an amount near a peak is found by the time of the peak, however fine the ticks" (seed: u64) {
  var rng = random.new(seed)
  width = 1 << (20 + rng.below(40))
  turn = width / 10 + rng.below(width / 10 * 8)
  sign = each(1.0, -1.0)
  curl = each(0.0, 1.0) * rng.float()
  ticks = [0, width, 2 * width]
  curve = sampled(ticks, t => sign * (1.0 - t / F64(turn)) * (1.0 + curl * t / F64(width)))
  from = rng.below(turn / 2)

  // This close to the turn, totals differ only in their last few digits.
  near = 1 + width / 100_000_000
  for _ in 0..50 {
    amount = curve.total(from, turn - near + rng.below(2 * near)).amount
    expect curve.when_reached(from, amount) is some(arrival)
      and turn - 10 * near <= arrival.tick <= turn + 1 + near / 100_000
  }
}
