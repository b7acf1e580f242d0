// Which readings, ranges and windows are refused, and what each refusal says.
import areas { BackwardWindow, BadRange, BadReadings, Curve, MeterRange, NotANumber, Reading }
import ./helpers { joined, rising, series }

test "bad readings are refused by their index" {
  rate = each(F64.nan(), F64.infinity(), -1e251)
  expect joined([(0, 1.0), (1, rate)]) fails :rate_out_of_range(1)
  expect joined([(0, 1.0), (5, 1.0), (4, 1.0)]) fails :out_of_order(2)
  expect joined([(0, 1.0), (0, 2.0)]) fails :repeated_tick(1)
}

// The claim on which readings are refused takes this limit from the code.
test "the limit on rates is exactly 1e250" {
  sign = each(1.0, -1.0)
  expect joined([(0, sign * 1e250)]) succeeds
  expect joined([(0, sign * 1e250.nextafter(F64.infinity()))]) fails :rate_out_of_range(0)
}

test "a third reading at a jump is refused" {
  expect Curve(series([(5, 1.0), (5, 2.0), (5, 3.0)]), 10, [5]) fails :repeated_tick(2)
}

test "of several bad readings, the first is named" {
  expect joined([(5, 1.0), (4, 1.0), (6, F64.nan()), (6, 1.0)]) fails :out_of_order(1)
  expect joined([(5, F64.nan()), (4, 1.0)]) fails :rate_out_of_range(0)
}

fn out_of_order() -> List<Reading> { series([(0, 2.0), (10, -9999.0), (5, 2.0)]) }

fn ending_in(rate: F64) -> List<Reading> { series([(0, -9999.0), (10, 2.0), (20, rate)]) }

test "readings are refused by their own index, whether or not they're in range" {
  range = MeterRange(0.0, 50.0)
  expect Curve(out_of_order(), 100, range: range) fails :out_of_order(2)
  expect Curve(
    ending_in(each(F64.nan(), F64.infinity(), 1e251)),
    100,
    range: range,
  ) fails :rate_out_of_range(2)
  expect Curve(series([(0, 2.0), (0, -9999.0)]), 100, range: range) fails :repeated_tick(1)
  expect Curve(
    series([(0, 2.0), (0, -9999.0), (0, 3.0)]),
    100,
    [0],
    range: range,
  ) fails :repeated_tick(2)
}

test "a range that makes no sense is refused" {
  expect MeterRange(5.0, 4.0) fails :lowest_above_highest
  expect MeterRange(F64.infinity(), -F64.infinity()) fails :lowest_above_highest
  expect MeterRange(lowest: F64.nan()) fails :limit_not_a_number
  expect MeterRange(highest: F64.nan()) fails :limit_not_a_number
  expect "{BadRange.limit_not_a_number}" == "a limit of the meter's range isn't a number"
  expect "{BadRange.lowest_above_highest}"
    == "the lowest rate of the meter's range is above the highest"
}

fn curve_within(readings: [Reading], lowest: F64, highest: F64) -> Curve {
  Curve(readings, 100, range: MeterRange(lowest, highest))
}

test "a range is refused before the readings are looked at" {
  readings = each(rising(), series([]), out_of_order(), ending_in(F64.nan()))
  expect curve_within(readings, 5.0, 4.0) fails BadRange(:lowest_above_highest)
  expect curve_within(readings, F64.nan(), 4.0) fails BadRange(:limit_not_a_number)
  expect curve_within(readings, 5.0, F64.nan()) fails BadRange(:limit_not_a_number)
}

// This stops compiling if `Curve` gains a way to fail.
fn refused_index(readings: [Reading]) -> Int? {
  _ = Curve(readings, 100) catch e {
    return match e {
      :rate_out_of_range(at) | :out_of_order(at) | :repeated_tick(at) => at
    }
  }

  none
}

test "a caller who gives no range has no new failure to handle" {
  expect refused_index(out_of_order()) == 2 and refused_index(rising()) is none
}

test "a backward window is refused" {
  expect joined([]).total(5, 4) fails BackwardWindow { from: 5, to: 4 }
}

test "ticks that go backward are refused" {
  curve = Curve([], max_gap: 10)
  expect curve.running_totals(5, [4]) fails BackwardWindow { from: 5, to: 4 }
  expect curve.running_totals(5, [8, 7]) fails BackwardWindow { from: 8, to: 7 }
}

test "each refusal says what's wrong" {
  out_of_range = BadReadings.rate_out_of_range(3)
  expect "{out_of_range}" == "the rate of reading 3 isn't a number between -1e250 and 1e250"
  expect "{BadReadings.out_of_order(3)}" == "reading 3 is earlier than the one before it"
  expect "{BadReadings.repeated_tick(3)}"
    == "reading 3 repeats a tick, which only a pair at a marked jump may do"
  expect "{BackwardWindow { from: 5, to: 4 }}" == "the window from 5 to 4 ends before it starts"
  expect "{NotANumber {}}" == "the amount to reach isn't a number"
}
