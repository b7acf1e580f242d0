import areas { BadRange, MeterRange }

test "a range has its limits, and nothing beyond them" {
  range = MeterRange(0.0, 50.0)
  expect range.has(each(0.0, -0.0, 25.0, 50.0))
  expect not range.has(each(-5e-324, 50.0.nextafter(F64.infinity())))
}

test "a limit can be left off, infinite or equal to the other" {
  expect MeterRange(highest: 49.0).has(-1e250) and MeterRange(lowest: 1.0).has(1e250)
  expect MeterRange(-F64.infinity(), F64.infinity()).has(each(-1e250, 1e250))
  expect MeterRange(25.0, 25.0).has(25.0) and MeterRange(0.0, -0.0).has(0.0)
  expect not MeterRange(lowest: F64.infinity()).has(1e250)
  expect not MeterRange(highest: -F64.infinity()).has(-1e250)
}

test "a range that makes no sense is refused" {
  expect MeterRange(5.0, 4.0) fails :lowest_above_highest
  expect MeterRange(F64.infinity(), -F64.infinity()) fails :lowest_above_highest
  expect MeterRange(lowest: F64.nan()) fails :limit_not_a_number
  expect MeterRange(highest: F64.nan()) fails :limit_not_a_number
  expect "{BadRange.limit_not_a_number}" == "a limit of the meter's range isn't a number"
  expect "{BadRange.lowest_above_highest}"
    == "the lowest rate of the meter's range is above the highest"
}
