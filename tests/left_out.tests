// Which readings a meter's range leaves out, and what that does to stretches, jumps and estimates.
import areas { Curve, Gap, MeterRange, Reading, Total }
import ./helpers {
  Sample, SampleReach, expect_estimates, held, rising, series, tail, two_places, with_fault,
}

test "a range has its limits, and nothing beyond them" {
  range = MeterRange(0.0, 50.0)
  expect range.has(each(0.0, -0.0, 25.0, 50.0))
  expect not range.has(each(-5e-324, 50.0.nextafter(F64.infinity())))
}

test "a limit can be left off, infinite or equal to the other" {
  expect MeterRange(highest: 49.0).has(-1e250) and MeterRange(lowest: 1.0).has(1e250)
  expect MeterRange(-F64.infinity(), F64.infinity()).has(each(-1e250, 1e250))
  expect MeterRange(25.0, 25.0).has(25.0) and MeterRange(0.0, -0.0).has(0.0)
  expect not MeterRange(lowest: F64.infinity()).has(1e250)
  expect not MeterRange(highest: -F64.infinity()).has(-1e250)
}

const steady: List<(Int, F64)> = [(0, 2.0), (10, 2.0), (30, 2.0), (40, 2.0)]

test "the neighbors of a reading that's left out are joined across it" {
  curve = Curve(with_fault(steady, 20, each(-9999.0, 65535.0)), 100, range: MeterRange(0.0, 50.0))
  expect curve.left_out() == [2]
  expect curve.total(0, 40) == Total { amount: 80.0, error: 0.0, covered: 40 }
  expect curve.running_totals(0, [20, 40]).map(total => total.amount) == [40.0, 80.0]
  expect curve.when_reached(0, 50.0)?.tick == 25
}

test "with no range, a fault's code counts as a rate" {
  curve = Curve(with_fault(steady, 20, -9999.0), 100)
  expect curve.left_out() == []
  expect curve.total(0, 40).amount.is_near(-99_930.0, two_places)
}

test "leaving a reading out can make a gap too long" {
  curve = Curve(with_fault(steady, 20, -9999.0), 15, reach: 4, range: MeterRange(0.0, 50.0))
  total = curve.total(0, 40)
  expect (total.amount, total.covered, total.uncovered, total.overall()) == (40.0, 20, 20, 56.0)
  expect curve.gaps(0, 40) == [Gap { from: 10, to: 30, reason: :too_long }]
  expect curve.estimates(0, 40) == [held(10, 14, 10, 8.0), held(26, 30, 30, 8.0)]
}

test "a reading that's exactly at a limit is kept" {
  curve = Curve(rising(), 100, range: MeterRange(0.0, 50.0))
  expect curve.left_out() == [] and curve.total(0, 20).amount == 500.0
}

test "a range can be just a highest rate, or just a lowest" {
  capped = Curve(rising(), 100, range: MeterRange(highest: 49.0))
  expect capped.left_out() == [2] and capped.total(0, 20).amount == 125.0
  expect capped.gaps(0, 20) == [Gap { from: 10, to: 20, reason: :outside_readings }]

  floored = Curve(rising(), 100, range: MeterRange(lowest: 1.0))
  expect floored.left_out() == [0] and floored.total(0, 20).amount == 375.0
}

test "a limit at zero leaves an idle meter's readings out, and only the list of them shows it" {
  rates = List.filled_by(11, at => if 2 <= at <= 8 { -0.001 } else { 100.0 })
  readings = series(List.filled_by(11, at => (10 * at, rates[at])))
  clear = Curve(readings, 100, range: MeterRange(lowest: -1.0))
  expect clear.left_out() == [] and clear.total(0, 100).amount.is_near(3166.60, two_places)

  tight = Curve(readings, 100, range: MeterRange(lowest: 0.0))
  expect tight.left_out() == [2, 3, 4, 5, 6, 7, 8]
  expect tight.total(0, 100) == Total { amount: 10_000.0, error: 0.0, covered: 100 }
}

test "a parabola may go beyond the range that its readings are in" {
  readings = series([(0, 0.0), (25, 100.0), (125, 100.0), (150, 0.0)])
  curve = Curve(readings, 100, range: MeterRange(-5.0, 120.0))
  expect curve.total(25, 125).amount.is_near(15_333.33, two_places)
}

test "if one reading is kept, or none, nothing is covered" {
  one = Curve(rising(), 100, range: MeterRange(25.0, 25.0))
  expect one.left_out() == [0, 2] and one.total(0, 20) == Total { uncovered: 20 }

  empty = Curve(rising(), 100, reach: 10, range: MeterRange(60.0, 70.0))
  expect empty.left_out() == [0, 1, 2] and empty.total(0, 20) == Total { uncovered: 20 }
  expect empty.estimates(0, 20) == []
  expect empty.gaps(0, 20) == [Gap { from: 0, to: 20, reason: :outside_readings }]
}

test "a decay and its tail come from the readings that are kept" {
  readings = series([(0, 80.0), (10, 40.0), (15, 65535.0), (20, 20.0), (25, 65535.0)])
  curve = Curve(readings, 100, reach: 10, decaying_tails: true, range: MeterRange(0.0, 100.0))
  expect curve.left_out() == [2, 4] and curve.rule_at(15) == :decay
  expect curve.total(0, 30).amount.is_near(865.62, two_places)
  expect_estimates(curve.estimates(0, 30), [tail(20, 30, 144.27)])
}

test "a jump still separates the neighbors of a reading that's left out" {
  readings = series([(0, 8.0), (10, 8.0), (16, 900.0), (20, 1.0), (30, 1.0)])
  curve = Curve(readings, 100, [14], reach: 10, range: MeterRange(0.0, 50.0))
  expect curve.left_out() == [2] and curve.total(0, 30).amount == 90.0
  expect curve.gaps(0, 30) == [Gap { from: 10, to: 20, reason: :jump }]
  expect curve.estimates(0, 30).map(part => (part.from, part.to, part.amount))
    == [(10, 14, 32.0), (14, 20, 6.0)]
}

// Returns a curve with a jump at tick 10, where the meter gives the rates before and after.
fn with_pair(before: F64, after: F64, max_gap: Int = 100) -> Curve {
  readings = series([(0, 8.0), (10, before), (10, after), (30, 1.0), (40, 1.0)])
  Curve(readings, max_gap, [10], reach: 100, range: MeterRange(0.0, 50.0))
}

test "the rate before a jump isn't used after it when the second of its pair is left out" {
  curve = with_pair(8.0, -9999.0, max_gap: each(10, 100))
  expect curve.total(0, 10) == Total { amount: 80.0, covered: 10 }
  expect curve.left_out() == [2] and curve.gaps(0, 40) == [Gap { from: 10, to: 30, reason: :jump }]
  expect curve.estimates(0, 40) == [held(10, 30, 30, 20.0)]
}

test "the rate after a jump isn't used before it when the first of its pair is left out" {
  curve = with_pair(-9999.0, 1.0)
  expect curve.total(10, 40) == Total { amount: 30.0, covered: 30 }
  expect curve.left_out() == [1] and curve.gaps(0, 40) == [Gap { from: 0, to: 10, reason: :jump }]
  expect curve.estimates(0, 40) == [held(0, 10, 0, 80.0)]
}

test "a jump stays when both of its pair are left out" {
  curve = with_pair(-9999.0, 65535.0)
  expect curve.left_out() == [1, 2]
  expect curve.gaps(0, 40) == [Gap { from: 0, to: 30, reason: :jump }]
  expect curve.estimates(0, 40).map(part => (part.to, part.amount)) == [(10, 80.0), (30, 20.0)]
}

test "moments and running totals go on after a pair whose second is left out" {
  readings = series([(0, 8.0), (10, 8.0), (10, -9999.0), (30, 1.0), (40, 1.0)])
  curve = Curve(readings, 100, [10], reach: 100, range: MeterRange(-5.0, 50.0))
  expect curve.when_reached(0, 90.0, :overall)?.tick == 20
  expect curve.when_reached(0, 90.0)?.tick == 40
  expect curve.running_totals(0, [10, 20, 40]).map(total => (total.amount, total.overall()))
    == [(80.0, 80.0), (80.0, 90.0), (90.0, 110.0)]
}

test "two pairs that lose the readings between them leave one gap, with no estimate" {
  readings = series([(0, 8.0), (10, 8.0), (10, -9999.0), (20, -9999.0), (20, 1.0), (30, 1.0)])
  curve = Curve(readings, 100, [20, 10, 20], reach: 100, range: MeterRange(-5.0, 50.0))
  expect curve.left_out() == [2, 3] and curve.total(0, 30).amount == 90.0
  expect curve.gaps(0, 30) == [Gap { from: 10, to: 20, reason: :jump }]
  expect curve.estimates(0, 30) == []
}

test "no estimate passes a last pair whose second is left out" {
  readings = series([(0, 40.0), (10, 20.0), (20, 10.0), (20, -9999.0)])
  curve = Curve(readings, 100, [20], 10, each(false, true), MeterRange(0.0, 50.0))
  expect curve.total(0, 20).covered == 20 and curve.estimates(0, 40) == []
  expect curve.gaps(0, 40) == [Gap { from: 20, to: 40, reason: :outside_readings }]
}

// These are tenths, as a sample's rates are, so that readings often land on a limit.
type Lowest = Int where -10 <= it <= 15
type Highest = Int where 15 <= it <= 41

data Limits { lowest: Lowest, highest: Highest }

fn Limits.range(self) -> MeterRange { MeterRange(F64(@lowest) / 10.0, F64(@highest) / 10.0) }

fn Limits.keeps(self, reading: Reading) -> Bool {
  F64(@lowest) <= (reading.rate * 10.0).round() <= F64(@highest)
}

fn expect_same_answers(curve: Curve, other: Curve, from: Int, to: Int) {
  expect curve.estimates(from, to) == other.estimates(from, to)
  for tick in from..to {
    total = other.total(from, tick + 1)
    expect curve.total(from, tick + 1) == total and curve.rule_at(tick) == other.rule_at(tick)
    expect curve.when_reached(from, total.amount) == other.when_reached(from, total.amount)
    expect curve.when_reached(from, total.overall(), :overall)
      == other.when_reached(from, total.overall(), :overall)
  }
}

// This is the model, which weeds the readings by hand and gives no range. It takes the time from
// one jump to the next by itself, so that it can drop a rate that belongs before the earlier jump,
// and keep a pair whole at the later one.
test "between jumps, a range gives what weeding by hand does" (
  sample: Sample,
  limits: Limits,
  reach: SampleReach,
  tails: Bool,
) {
  (readings, jumps) = (sample.readings(), sample.jumps())
  curve = Curve(readings, sample.max_gap, jumps, reach, tails, limits.range())
  edges = (jumps.map(jump => Int(jump)) + [-15, 145]).sorted()
  for next in 1..edges.size {
    (from, to) = (edges[next - 1], edges[next])
    var weeded = List<Reading>()
    for at, reading in readings {
      is_before = reading.tick == from and readings.get(at + 1)?.tick == from
      is_after = reading.tick == to and readings.get(at - 1)?.tick == to
      if is_after or (limits.keeps(reading) and not is_before) { weeded.push(reading) }
    }

    expect_same_answers(curve, Curve(weeded, sample.max_gap, jumps, reach, tails), from, to)
  }
}

test "a fault that's added between readings changes no answer, whatever its code" (
  sample: Sample,
  reach: SampleReach,
  tails: Bool,
) {
  var readings = sample.readings()
  code = each(-9999.0, 65535.0)
  for tick in sample.marks {
    if readings.all(reading => reading.tick != tick) { readings.push(Reading { tick, rate: code }) }
  }

  readings.sort_by(reading => reading.tick)
  curve = Curve(readings, sample.max_gap, sample.jumps(), reach, tails, MeterRange(-0.9, 4.0))
  plain = sample.curve(reach, tails)
  expect_same_answers(curve, plain, -15, 145)
  expect curve.gaps(-15, 145) == plain.gaps(-15, 145)
  expect curve.left_out()
    == List.filled_by(readings.size, at => Int(at)).filter(at => readings[at].rate == code)
}
