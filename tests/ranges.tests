import areas { BadRange, BadReadings, Curve, Gap, MeterRange, Reading, Total }
import ./helpers { expect_estimates, held, series, tail, two_places, with_fault }

test "a range has its limits, and nothing beyond them" {
  range = MeterRange(0.0, 50.0)
  expect range.has(each(0.0, -0.0, 25.0, 50.0))
  expect not range.has(each(-5e-324, 50.0.nextafter(F64.infinity())))
}

test "a limit can be left off, infinite or equal to the other" {
  expect MeterRange(highest: 49.0).has(-1e250) and MeterRange(lowest: 1.0).has(1e250)
  expect MeterRange(-F64.infinity(), F64.infinity()).has(each(-1e250, 1e250))
  expect MeterRange(25.0, 25.0).has(25.0) and MeterRange(0.0, -0.0).has(0.0)
  expect not MeterRange(lowest: F64.infinity()).has(1e250)
  expect not MeterRange(highest: -F64.infinity()).has(-1e250)
}

test "a range that makes no sense is refused" {
  expect MeterRange(5.0, 4.0) fails :lowest_above_highest
  expect MeterRange(F64.infinity(), -F64.infinity()) fails :lowest_above_highest
  expect MeterRange(lowest: F64.nan()) fails :limit_not_a_number
  expect MeterRange(highest: F64.nan()) fails :limit_not_a_number
  expect "{BadRange.limit_not_a_number}" == "a limit of the meter's range isn't a number"
  expect "{BadRange.lowest_above_highest}"
    == "the lowest rate of the meter's range is above the highest"
}

const steady: List<(Int, F64)> = [(0, 2.0), (10, 2.0), (30, 2.0), (40, 2.0)]

fn rising() -> List<Reading> { series([(0, 0.0), (10, 25.0), (20, 50.0)]) }

test "the neighbors of a reading that's left out are joined across it" {
  curve = Curve(with_fault(steady, 20, each(-9999.0, 65535.0)), 100, range: MeterRange(0.0, 50.0))
  expect curve.left_out() == [2]
  expect curve.total(0, 40) == Total { amount: 80.0, error: 0.0, covered: 40 }
  expect curve.running_totals(0, [20, 40]).map(total => total.amount) == [40.0, 80.0]
  expect curve.when_reached(0, 50.0)?.tick == 25
}

test "with no range, a fault's code counts as a rate" {
  curve = Curve(with_fault(steady, 20, -9999.0), 100)
  expect curve.left_out() == []
  expect curve.total(0, 40).amount.is_near(-99_930.0, two_places)
}

test "leaving a reading out can make a gap too long" {
  curve = Curve(with_fault(steady, 20, -9999.0), 15, reach: 4, range: MeterRange(0.0, 50.0))
  total = curve.total(0, 40)
  expect (total.amount, total.covered, total.uncovered, total.overall()) == (40.0, 20, 20, 56.0)
  expect curve.gaps(0, 40) == [Gap { from: 10, to: 30, reason: :too_long }]
  expect curve.estimates(0, 40) == [held(10, 14, 10, 8.0), held(26, 30, 30, 8.0)]
}

test "a reading that's exactly at a limit is kept" {
  curve = Curve(rising(), 100, range: MeterRange(0.0, 50.0))
  expect curve.left_out() == [] and curve.total(0, 20).amount == 500.0
}

test "a range can be just a highest rate, or just a lowest" {
  capped = Curve(rising(), 100, range: MeterRange(highest: 49.0))
  expect capped.left_out() == [2] and capped.total(0, 20).amount == 125.0
  expect capped.gaps(0, 20) == [Gap { from: 10, to: 20, reason: :outside_readings }]

  floored = Curve(rising(), 100, range: MeterRange(lowest: 1.0))
  expect floored.left_out() == [0] and floored.total(0, 20).amount == 375.0
}

test "a limit at zero leaves an idle meter's readings out, and only the list of them shows it" {
  rates = List.filled_by(11, at => if 2 <= at <= 8 { -0.001 } else { 100.0 })
  readings = series(List.filled_by(11, at => (10 * at, rates[at])))
  clear = Curve(readings, 100, range: MeterRange(lowest: -1.0))
  expect clear.left_out() == [] and clear.total(0, 100).amount.is_near(3166.60, two_places)

  tight = Curve(readings, 100, range: MeterRange(lowest: 0.0))
  expect tight.left_out() == [2, 3, 4, 5, 6, 7, 8]
  expect tight.total(0, 100) == Total { amount: 10_000.0, error: 0.0, covered: 100 }
}

test "a parabola may go beyond the range that its readings are in" {
  readings = series([(0, 0.0), (25, 100.0), (125, 100.0), (150, 0.0)])
  curve = Curve(readings, 100, range: MeterRange(-5.0, 120.0))
  expect curve.total(25, 125).amount.is_near(15_333.33, two_places)
}

test "if one reading is kept, or none, nothing is covered" {
  one = Curve(rising(), 100, range: MeterRange(25.0, 25.0))
  expect one.left_out() == [0, 2] and one.total(0, 20) == Total { uncovered: 20 }

  empty = Curve(rising(), 100, reach: 10, range: MeterRange(60.0, 70.0))
  expect empty.left_out() == [0, 1, 2] and empty.total(0, 20) == Total { uncovered: 20 }
  expect empty.estimates(0, 20) == []
  expect empty.gaps(0, 20) == [Gap { from: 0, to: 20, reason: :outside_readings }]
}

test "a decay and its tail come from the readings that are kept" {
  readings = series([(0, 80.0), (10, 40.0), (15, 65535.0), (20, 20.0), (25, 65535.0)])
  curve = Curve(readings, 100, reach: 10, decaying_tails: true, range: MeterRange(0.0, 100.0))
  expect curve.left_out() == [2, 4] and curve.rule_at(15) == :decay
  expect curve.total(0, 30).amount.is_near(865.62, two_places)
  expect_estimates(curve.estimates(0, 30), [tail(20, 30, 144.27)])
}

test "a jump still separates the neighbors of a reading that's left out" {
  readings = series([(0, 8.0), (10, 8.0), (16, 900.0), (20, 1.0), (30, 1.0)])
  curve = Curve(readings, 100, [14], reach: 10, range: MeterRange(0.0, 50.0))
  expect curve.left_out() == [2] and curve.total(0, 30).amount == 90.0
  expect curve.gaps(0, 30) == [Gap { from: 10, to: 20, reason: :jump }]
  expect curve.estimates(0, 30).map(part => (part.from, part.to, part.amount))
    == [(10, 14, 32.0), (14, 20, 6.0)]
}

fn out_of_order() -> List<Reading> { series([(0, 2.0), (10, -9999.0), (5, 2.0)]) }

fn ending_in(rate: F64) -> List<Reading> { series([(0, -9999.0), (10, 2.0), (20, rate)]) }

test "readings are refused by their own index, whether or not they're in range" {
  range = MeterRange(0.0, 50.0)
  expect Curve(out_of_order(), 100, range: range) fails :out_of_order(2)
  expect Curve(
    ending_in(each(F64.nan(), F64.infinity(), 1e251)),
    100,
    range: range,
  ) fails :rate_out_of_range(2)
  expect Curve(series([(0, 2.0), (0, -9999.0)]), 100, range: range) fails :repeated_tick(1)
  expect Curve(
    series([(0, 2.0), (0, -9999.0), (0, 3.0)]),
    100,
    [0],
    range: range,
  ) fails :repeated_tick(2)
}

fn curve_within(readings: [Reading], lowest: F64, highest: F64) -> Curve {
  Curve(readings, 100, range: MeterRange(lowest, highest))
}

test "a range is refused before the readings are looked at" {
  readings = each(rising(), series([]), out_of_order(), ending_in(F64.nan()))
  expect curve_within(readings, 5.0, 4.0) fails BadRange(:lowest_above_highest)
  expect curve_within(readings, F64.nan(), 4.0) fails BadRange(:limit_not_a_number)
  expect curve_within(readings, 5.0, F64.nan()) fails BadRange(:limit_not_a_number)
}

// This stops compiling if `Curve` gains a way to fail.
fn refused_index(readings: [Reading]) -> Int? {
  _ = Curve(readings, 100) catch e {
    return match e {
      :rate_out_of_range(at) | :out_of_order(at) | :repeated_tick(at) => at
    }
  }

  none
}

test "a caller who gives no range has no new failure to handle" {
  expect refused_index(out_of_order()) == 2 and refused_index(rising()) is none
}
