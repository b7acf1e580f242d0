import areas { Arrival, BackwardWindow, Curve, Estimate, Gap, NotANumber, Reach, Tick, Total }
import ./helpers {
  Sample, SampleReach, SampleTick, expect_estimates, first_tick, held, last_tick, series,
}

// A pump that's turned down somewhere between ticks 10 and 20.
fn pump(jumps: [Tick], reach: Reach) -> Curve {
  Curve(
    series([(0, 8.0), (10, 8.0), (20, 1.0), (30, 1.0)]),
    max_gap: 100,
    jumps: jumps,
    reach: reach,
  )
}

test "the readings on both sides of a jump are held up to it" {
  curve = pump(jumps: [14], reach: 10)
  expect curve.estimates(0, 30) == [held(10, 14, 10, 32.0), held(14, 20, 20, 6.0)]
  expect curve.estimates(12, 17) == [held(12, 14, 10, 16.0), held(14, 17, 20, 3.0)]
  expect curve.estimates(0, 10) == [] and curve.estimates(12, 12) == []
  expect curve.estimates(1, 0) fails BackwardWindow { from: 1, to: 0 }
}

test "an estimate goes as far as the reach, even outside the readings" {
  expect pump(jumps: [14], reach: 5).estimates(-10, 40)
    == [held(-5, 0, 0, 40.0), held(10, 14, 10, 32.0), held(15, 20, 20, 5.0), held(30, 35, 30, 5.0)]
}

test "nothing is estimated unless a reach is given" {
  readings = series([(0, 8.0), (10, 8.0), (20, 1.0), (30, 1.0)])
  expect Curve(readings, 100, [14]).estimates(-10, 40) == []
  expect Curve([], 100, reach: 10).estimates(-10, 40) == []
  expect Reach.of(-1) is none and Reach.of(Int.max_value()) is not none
}

test "time between two jumps has no estimate" {
  expect pump(jumps: [13, 18], reach: 10).estimates(0, 30)
    == [held(10, 13, 10, 24.0), held(18, 20, 20, 2.0)]
}

test "a jump outside the readings stops an estimate too" {
  expect pump(jumps: [-7, -2, 33, 36], reach: 10).estimates(-20, 50)
    == [held(-2, 0, 0, 16.0), held(30, 33, 30, 3.0)]
}

test "a single reading at a jump reaches only forward" {
  expect pump(jumps: [20], reach: 10).estimates(0, 30) == [held(10, 20, 10, 80.0)]
  expect Curve(series([(5, 2.0)]), 100, [5], reach: 4).estimates(0, 20) == [held(5, 9, 5, 8.0)]
}

test "an overlong gap is split at the middle, unless it has a jump" {
  readings = series([(0, 2.0), (10, 4.0), (51, 6.0), (61, 6.0)])
  curve = Curve(readings, max_gap: 10, reach: 100)
  expect curve.estimates(0, 61) == [held(10, 31, 10, 84.0), held(31, 51, 51, 120.0)]
  expect curve.gaps(0, 61) == [Gap { from: 10, to: 51, reason: :too_long }]
  expect Curve(readings, max_gap: 10, jumps: [45], reach: 100).estimates(0, 61)
    == [held(10, 45, 10, 140.0), held(45, 51, 51, 36.0)]
}

test "of a pair, the first reaches backward and the second forward" {
  curve = Curve(series([(0, 2.0), (50, 3.0), (50, 7.0)]), max_gap: 10, jumps: [50], reach: 10)
  expect curve.total(0, 100).covered == 0
  expect curve.estimates(0, 100)
    == [held(0, 10, 0, 20.0), held(40, 50, 50, 30.0), held(50, 60, 50, 70.0)]
}

test "jumps that don't separate an overlong gap's readings leave it split at the middle" {
  curve = Curve(series([(0, 2.0), (50, 3.0), (50, 7.0)]), max_gap: 10, jumps: [0, 50], reach: 99)
  expect curve.estimates(-9, 50) == [held(0, 25, 0, 50.0), held(25, 50, 50, 75.0)]
}

test "a reading that's joined to no other reaches both ways" {
  (rate, amount) = each((-3.0, -12.0), (0.0, 0.0))
  expect Curve(series([(5, rate)]), max_gap: 100, reach: 4).estimates(0, 20)
    == [held(1, 5, 5, amount), held(5, 9, 5, amount)]
}

test "the greatest reach stops at the ends of time" {
  curve = Curve(series([(each(first_tick, last_tick), 1.0)]), max_gap: 0, reach: Int.max_value())
  expect curve.estimates(first_tick, last_tick).map(part => (part.from, part.to))
    == [(first_tick, last_tick)]
}

test "a total keeps its estimates apart from what was measured" {
  curve = pump(jumps: [14], reach: 10)
  measured = Total { amount: 90.0, covered: 20, uncovered: 10 }
  expect curve.total(0, 30) == Total { ..measured, estimated_ticks: 10, estimated_amount: 38.0 }
  expect curve.total(0, 30).overall() == 128.0
  expect curve.total(12, 17) == Total { uncovered: 5, estimated_ticks: 5, estimated_amount: 19.0 }
  expect curve.running_totals(0, [12, 17, 30]).map(total => total.overall()) == [96.0, 115.0, 128.0]
}

test "uncovered time beyond the reach still counts for nothing" {
  measured = Total { amount: 90.0, covered: 20, uncovered: 30 }
  total = pump(jumps: [14], reach: 5).total(-10, 40)
  expect total == Total { ..measured, estimated_ticks: 19, estimated_amount: 82.0 }
  expect total.overall() == 172.0
  expect pump(jumps: [14], reach: 0).total(-10, 40) == measured and measured.overall() == 90.0
}

test "both halves of an overlong gap count toward the overall amount" {
  curve = Curve(series([(0, 2.0), (10, 4.0), (51, 6.0), (61, 6.0)]), max_gap: 10, reach: 100)
  expect curve.total(0, 61).amount == 90.0 and curve.total(0, 61).overall() == 294.0
}

test "the moment for the measured amount ignores estimates, but its total has them" {
  curve = pump(jumps: [14], reach: 10)
  expect curve.when_reached(0, 90.0)?.tick == 30
  expect curve.when_reached(0, 90.0)?.total == curve.total(0, 30)
  expect curve.when_reached(0, 100.0) is none
}

test "the moment for the overall amount may fall in estimated time" {
  curve = pump(jumps: [14], reach: 10)
  expect curve.when_reached(0, 90.0, :overall) == Arrival { tick: 12, total: curve.total(0, 12) }
  expect curve.when_reached(0, 100.0, :overall)?.tick == 13
  expect curve.when_reached(0, 115.0, :overall)?.tick == 17
  expect curve.when_reached(0, 120.0, :overall)?.tick == 22
  expect curve.when_reached(12, 0.0, :overall) == Arrival { tick: 12, total: Total {} }
  expect curve.when_reached(0, F64.nan(), :overall) fails NotANumber {}
}

test "the overall amount may be reached after the last reading" {
  curve = pump(jumps: [14], reach: 5)
  expect curve.when_reached(-10, 172.0, :overall)?.tick == 35
  expect curve.when_reached(-10, 173.0, :overall) is none
}

test "the overall amount falls to a negative one" {
  arrival = Curve(series([(5, -3.0)]), max_gap: 100, reach: 4).when_reached(0, -10.0, :overall)
  expect arrival?.tick == 5 and arrival?.total.overall() == -12.0
}

test "an overall amount that peaks inside a gap is still caught" {
  curve = Curve(series([(0, 2.0), (20, -5.0)]), max_gap: 10, reach: 10)
  expect curve.when_reached(0, 20.0, :overall)?.tick == 10
  expect curve.when_reached(0, 20.1, :overall) is none
  expect curve.when_reached(0, -30.0, :overall)?.tick == 20
}

test "a window's estimates add up to its total's" (
  sample: Sample,
  reach: SampleReach,
  a: SampleTick,
  b: SampleTick,
) {
  (curve, from, to) = (sample.curve(reach, each(false, true)), min(a, b), max(a, b))
  (total, listed) = (curve.total(from, to), curve.estimates(from, to))
  expect listed.sum(estimate => estimate.to - estimate.from) == total.estimated_ticks
  expect listed.sum(estimate => estimate.amount).is_near(total.estimated_amount, 1e-10)
  expect total.estimated_ticks <= total.uncovered
}

fn measured_part(total: Total) -> Total {
  Total { ..total, estimated_ticks: 0, estimated_amount: 0.0 }
}

test "a reach changes nothing that was measured" (
  sample: Sample,
  reach: SampleReach,
  from: SampleTick,
) {
  (plain, curve, start) = (sample.curve(), sample.curve(reach, each(false, true)), from / 8)
  for tick in start..140 {
    total = plain.total(start, tick)
    expect measured_part(curve.total(start, tick)) == total
    expect curve.gaps(start, tick) == plain.gaps(start, tick)
    expect curve.rule_at(tick) == plain.rule_at(tick)
    expect curve.when_reached(start, total.amount)?.tick
      == plain.when_reached(start, total.amount)?.tick
  }
}

// This is the model, from README.md's words. It returns the index of the reading that a tick is
// estimated from, and looks at all of the readings and jumps to find it.
fn source_of(sample: Sample, reach: Int, tick: Tick) -> Int? {
  if sample.curve().rule_at(tick) is not none { return none }

  (readings, jumps) = (sample.readings(), sample.jumps())
  before = readings.find_last_where(reading => reading.tick <= tick)
  after = readings.find_where(reading => reading.tick > tick)
  var forward: Int? = none, backward: Int? = none
  if before is some(at) and not jumps.any(jump => readings[at].tick < jump <= tick) {
    forward = tick - readings[at].tick
  }

  if after is some(at) {
    end = readings[at].tick
    is_pair = readings.count(reading => reading.tick == end) == 2
    if not jumps.any(jump => tick < jump < end or (jump == end and not is_pair)) {
      backward = end - 1 - tick
    }
  }

  // Of the readings that no jump keeps away, the nearer has the tick, and the earlier wins a tie.
  if forward is some(distance) and distance <= (backward else distance) {
    return if distance < reach { before } else { none }
  }

  if backward is some(distance) and distance < reach { after } else { none }
}

// Returns the factor by which the tail that follows a reading shrinks each tick, if it has one.
fn tail_factor(sample: Sample, at: Int) -> F64? {
  if at < 2 { return none }

  readings = sample.readings()
  (a, b, c) = (readings[at - 2], readings[at - 1], readings[at])
  is_one_run = a.tick < b.tick < c.tick and sample.curve().gaps(a.tick, c.tick) == []
  if not is_one_run or not (a.rate > b.rate > c.rate > 0.0 or a.rate < b.rate < c.rate < 0.0) {
    return none
  }

  (c.rate / a.rate).pow(1.0 / F64(c.tick - a.tick))
}

// Returns the estimate for one tick.
fn estimate_at(sample: Sample, reach: Int, decaying_tails: Bool, tick: Tick) -> Estimate? {
  at = try source_of(sample, reach, tick)
  reading = sample.readings()[at]
  whole = held(tick, tick + 1, reading.tick, reading.rate)
  if not decaying_tails or tick < reading.tick { return whole }

  factor = try tail_factor(sample, at)
  rate = reading.rate * factor.powi(tick - reading.tick)
  Estimate { ..whole, kind: :decay, amount: rate * (factor - 1.0) / factor.ln() }
}

fn expect_estimates_as_in_model(
  sample: Sample,
  reach: SampleReach,
  decaying_tails: Bool,
  from: Tick,
  to: Tick,
) {
  var expected = List<Estimate>()
  for tick in from..to {
    next = estimate_at(sample, reach, decaying_tails, tick) else continue

    // An estimate goes on for as long as it's from one reading, and on one side of it.
    if edit expected.last() is some(last)
        and last.reading_tick == next.reading_tick
        and tick != next.reading_tick {
      last.to += 1
      last.amount += next.amount
    } else {
      expected.push(next)
    }
  }

  expect_estimates(sample.curve(reach, decaying_tails).estimates(from, to), expected, 1e-10)
}

test "estimates agree with a look at single ticks" (
  sample: Sample,
  reach: SampleReach,
  a: SampleTick,
  b: SampleTick,
) {
  (from, to) = each((min(a, b), max(a, b)), (-15, 145))
  expect_estimates_as_in_model(sample, reach, each(false, true), from, to)
}

// Few samples have a run that ends by dying away, so this one sorts its levels.
test "tails agree with a look at single ticks" (
  sample: Sample,
  reach: SampleReach,
  from: SampleTick,
) {
  levels = sample.steps.map(((_, level)) => level).sorted_by(level => (level < 0, -level.abs()))
  var falling = sample
  for at, level in levels { falling.steps[at].1 = level }
  expect_estimates_as_in_model(falling, reach, true, each(-15, from), 145)
}
