// How readings that are left out meet jumps, gaps and estimates.
import areas { Curve, Gap, MeterRange, Reading, Total }
import ./helpers { Sample, SampleReach, held, series }

// Returns a curve with a jump at tick 10, where the meter gives the rates before and after.
fn with_pair(before: F64, after: F64, max_gap: Int = 100) -> Curve {
  readings = series([(0, 8.0), (10, before), (10, after), (30, 1.0), (40, 1.0)])
  Curve(readings, max_gap, [10], reach: 100, range: MeterRange(0.0, 50.0))
}

test "the rate before a jump isn't used after it when the second of its pair is left out" {
  curve = with_pair(8.0, -9999.0, max_gap: each(10, 100))
  expect curve.total(0, 10) == Total { amount: 80.0, covered: 10 }
  expect curve.left_out() == [2] and curve.gaps(0, 40) == [Gap { from: 10, to: 30, reason: :jump }]
  expect curve.estimates(0, 40) == [held(10, 30, 30, 20.0)]
}

test "the rate after a jump isn't used before it when the first of its pair is left out" {
  curve = with_pair(-9999.0, 1.0)
  expect curve.total(10, 40) == Total { amount: 30.0, covered: 30 }
  expect curve.left_out() == [1] and curve.gaps(0, 40) == [Gap { from: 0, to: 10, reason: :jump }]
  expect curve.estimates(0, 40) == [held(0, 10, 0, 80.0)]
}

test "a jump stays when both of its pair are left out" {
  curve = with_pair(-9999.0, 65535.0)
  expect curve.left_out() == [1, 2]
  expect curve.gaps(0, 40) == [Gap { from: 0, to: 30, reason: :jump }]
  expect curve.estimates(0, 40).map(part => (part.to, part.amount)) == [(10, 80.0), (30, 20.0)]
}

test "no estimate passes a last pair whose second is left out" {
  readings = series([(0, 40.0), (10, 20.0), (20, 10.0), (20, -9999.0)])
  curve = Curve(readings, 100, [20], 10, each(false, true), MeterRange(0.0, 50.0))
  expect curve.total(0, 20).covered == 20 and curve.estimates(0, 40) == []
  expect curve.gaps(0, 40) == [Gap { from: 20, to: 40, reason: :outside_readings }]
}

// These are tenths, as a sample's rates are, so that readings often land on a limit.
type Lowest = Int where -10 <= it <= 15
type Highest = Int where 15 <= it <= 41

data Limits { lowest: Lowest, highest: Highest }

fn Limits.range(self) -> MeterRange { MeterRange(F64(@lowest) / 10.0, F64(@highest) / 10.0) }

fn Limits.keeps(self, reading: Reading) -> Bool {
  F64(@lowest) <= (reading.rate * 10.0).round() <= F64(@highest)
}

fn expect_same_answers(curve: Curve, other: Curve, from: Int, to: Int) {
  expect curve.estimates(from, to) == other.estimates(from, to)
  for tick in from..to {
    total = other.total(from, tick + 1)
    expect curve.total(from, tick + 1) == total and curve.rule_at(tick) == other.rule_at(tick)
    expect curve.when_reached(from, total.amount) == other.when_reached(from, total.amount)
    expect curve.when_reached(from, total.overall(), :overall)
      == other.when_reached(from, total.overall(), :overall)
  }
}

// This is the model, which weeds the readings by hand and gives no range. It takes the time from
// one jump to the next by itself, so that it can drop a rate that belongs before the earlier jump,
// and keep a pair whole at the later one.
test "between jumps, a range gives what weeding by hand does" (
  sample: Sample,
  limits: Limits,
  reach: SampleReach,
  tails: Bool,
) {
  (readings, jumps) = (sample.readings(), sample.jumps())
  curve = Curve(readings, sample.max_gap, jumps, reach, tails, limits.range())
  edges = (jumps.map(jump => Int(jump)) + [-15, 145]).sorted()
  for next in 1..edges.size {
    (from, to) = (edges[next - 1], edges[next])
    var weeded = List<Reading>()
    for at, reading in readings {
      is_before = reading.tick == from and readings.get(at + 1)?.tick == from
      is_after = reading.tick == to and readings.get(at - 1)?.tick == to
      if is_after or (limits.keeps(reading) and not is_before) { weeded.push(reading) }
    }

    expect_same_answers(curve, Curve(weeded, sample.max_gap, jumps, reach, tails), from, to)
  }
}

test "a fault that's added between readings changes no answer, whatever its code" (
  sample: Sample,
  reach: SampleReach,
  tails: Bool,
) {
  var readings = sample.readings()
  code = each(-9999.0, 65535.0)
  for tick in sample.marks {
    if readings.all(reading => reading.tick != tick) { readings.push(Reading { tick, rate: code }) }
  }

  readings.sort_by(reading => reading.tick)
  curve = Curve(readings, sample.max_gap, sample.jumps(), reach, tails, MeterRange(-0.9, 4.0))
  plain = sample.curve(reach, tails)
  expect_same_answers(curve, plain, -15, 145)
  expect curve.gaps(-15, 145) == plain.gaps(-15, 145)
  expect curve.left_out()
    == List.filled_by(readings.size, at => Int(at)).filter(at => readings[at].rate == code)
}
