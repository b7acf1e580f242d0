import areas { BackwardWindow, Curve, Gap, Reading, Reason, Total }
import ./helpers { Sample, SampleTick, series }

test "a gap is bridged up to the limit and no further" {
  curve = Curve(series([(0, 1.0), (10, 1.0), (21, 1.0)]), max_gap: 10)
  expect curve.total(0, 21).amount == 10.0
  expect curve.gaps(-5, 30) == [
    Gap { from: -5, to: 0, reason: :outside_readings },
    Gap { from: 10, to: 21, reason: :too_long },
    Gap { from: 21, to: 30, reason: :outside_readings },
  ]
  expect curve.gaps(12, 15) == [Gap { from: 12, to: 15, reason: :too_long }]
  expect curve.gaps(0, 10) == []
  expect curve.gaps(1, 0) fails BackwardWindow { .. }
}

test "the time between the readings around a jump is uncovered" {
  readings = series([(0, 1.0), (10, 1.0), (20, 5.0), (30, 5.0)])
  curve = Curve(readings, max_gap: 10, jumps: [99, each(11, 19, 20), -4])
  expect curve.total(0, 30) == Total { amount: 60.0, covered: 20, uncovered: 10 }
  expect curve.gaps(0, 30) == [Gap { from: 10, to: 20, reason: :jump }]
}

test "a pair of readings at a jump covers both sides" {
  curve = Curve(series([(0, 1.0), (10, 1.0), (10, 5.0), (20, 5.0)]), max_gap: 10, jumps: [10])
  expect curve.total(0, 20) == Total { amount: 60.0, covered: 20, uncovered: 0 }
  expect curve.gaps(0, 20) == []
}

test "a gap that's too long and also has a jump is put down to the jump" {
  curve = Curve(series([(0, 1.0), (20, 5.0)]), max_gap: 10, jumps: [each(1, 19, 20)])
  expect curve.gaps(0, 20) == [Gap { from: 0, to: 20, reason: :jump }]
}

test "a jump that doesn't separate two readings isn't the reason for their gap" {
  too_long = [Gap { from: 0, to: 20, reason: :too_long }]
  expect Curve(series([(0, 1.0), (20, 5.0)]), 10, jumps: [each(0, 21)]).gaps(0, 20) == too_long
  expect Curve(series([(0, 1.0), (20, 1.0), (20, 5.0)]), 10, jumps: [20]).gaps(0, 20) == too_long
}

// This is the model. It looks at one tick, and at all of the readings and jumps.
fn why_uncovered(sample: Sample, tick: Int) -> Reason? {
  readings = sample.readings()
  before = readings.last_where(reading => reading.tick <= tick) else return :outside_readings
  after = readings.first_where(reading => reading.tick > tick) else return :outside_readings
  is_pair = readings.count(reading => reading.tick == after.tick) == 2
  last_barred = if is_pair { after.tick - 1 } else { after.tick }
  if sample.jumps().any(jump => before.tick < jump <= last_barred) { return :jump }
  if after.tick - before.tick > sample.max_gap { :too_long } else { none }
}

test "coverage agrees with a count of single ticks" (sample: Sample, a: SampleTick, b: SampleTick) {
  (from, to) = (min(a, b), max(a, b))
  curve = sample.curve()
  gaps = curve.gaps(from, to)
  var covered = 0
  for tick in from..to {
    reason = why_uncovered(sample, tick)
    expect (curve.rule_at(tick) is not none) == (reason is none)
    if reason is none { covered += 1 }
    expect gaps.count(gap => gap.from <= tick < gap.to) == if reason is none { 0 } else { 1 }
    expect gaps.first_where(gap => gap.from <= tick < gap.to)?.reason == reason
  }

  total = curve.total(from, to)
  expect total.covered == covered and total.uncovered == to - from - covered
  expect gaps.sum(gap => gap.to - gap.from) == total.uncovered
}

test "readings beyond a jump or a long gap have no effect" (sample: Sample, cut: SampleTick) {
  readings = sample.readings()
  curve = sample.curve()
  if curve.total(cut, cut + 1).covered > 0 { return }

  scrambled = readings.map(reading => Reading { ..reading, rate: 7.0 - 3.0 * reading.rate })
  split = readings.count(reading => reading.tick <= cut)
  new_future = Curve(readings[..split] + scrambled[split..], sample.max_gap, sample.jumps())
  new_past = Curve(scrambled[..split] + readings[split..], sample.max_gap, sample.jumps())
  expect new_future.total(-3, cut) == curve.total(-3, cut)
  expect new_past.total(cut, 200) == curve.total(cut, 200)
}
