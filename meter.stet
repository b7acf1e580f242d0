// The range of rates that a meter can measure, and which readings it leaves out.
import ./readings { Reading, Tick, blank, is_blank, is_in_order }
import ./validation { is_valid, max_rate }

part proofs/meter

// Both limits are inside the range. It's checked as it's made, and not by `Curve.new`, so that a
// caller who gives no range has no new failure to handle.
pub type MeterRange { pub readonly lowest: F64, pub readonly highest: F64 }
  claim @lowest <= @highest

pub const any_rate = MeterRange { lowest: -F64.infinity(), highest: F64.infinity() }

// Says why a range was refused.
pub type BadRange = limit_not_a_number | lowest_above_highest

pub BadRange is Shown {
  fn text(self) -> Text {
    match self {
      :limit_not_a_number => "a limit of the meter's range isn't a number"
      :lowest_above_highest => "the lowest rate of the meter's range is above the highest"
    }
  }
}

// Returns the range from one rate to another. Either limit can be left off.
pub fn MeterRange.new(lowest: F64 = -F64.infinity(), highest: F64 = F64.infinity()) -> MeterRange
    fails BadRange {
  claim succeeds == (lowest <= highest)
  claim if succeeds {
    identical(result.lowest, lowest) and identical(result.highest, highest)
  }

  if lowest.is_nan() or highest.is_nan() { fail :limit_not_a_number }
  if lowest > highest { fail :lowest_above_highest }
  MeterRange { lowest, highest }
}

pub fn MeterRange.has(self, rate: F64) -> Bool { @lowest <= rate <= @highest }

// Returns the indexes of the readings that are outside a range, in order.
pub fn left_out(readings: [Reading], range: MeterRange) -> List<Int> {
  claim result == indexes_outside(readings, range)

  var indexes = List<Int>()
  for at, reading in readings {
    if not range.has(reading.rate) { indexes.push(at) }
  }

  indexes
}

// Returns the readings that are inside a range. A pair that loses just its second gets a blank.
pub fn kept(readings: [Reading], range: MeterRange) -> List<Reading> {
  claim identical(result, weeded(readings, range))

  var inside = List<Reading>()
  for reading in readings {
    if range.has(reading.rate) {
      inside.push(reading)
    } else if inside.last()?.tick == reading.tick {
      inside.push(blank(reading.tick))
    }
  }

  inside
}

pub spec fn indexes_outside(readings: [Reading], range: MeterRange) -> [Int] {
  claim every at in result { 0 <= at < readings.size }
  claim every next in 1..result.size { result[next - 1] < result[next] }
  claim every at, reading in readings { result.has(at) == not range.has(reading.rate) }

  last = readings.last() else return []
  before = indexes_outside(readings[..readings.size - 1], range)
  if range.has(last.rate) { before } else { before + [readings.size - 1] }
}

pub spec fn weeded(readings: [Reading], range: MeterRange) -> [Reading] {
  claim result.size <= readings.size

  // Apart from blanks, it has all of the readings that are within the limits, and no others.
  claim identical(
    result.filter(reading => not is_blank(reading)),
    readings.filter(reading => range.lowest <= reading.rate <= range.highest),
  )

  last = readings.last() else return []
  before = weeded(readings[..readings.size - 1], range)
  if range.has(last.rate) { return before + [last] }
  if before.last()?.tick == last.tick { before + [blank(last.tick)] } else { before }
}

// The two lists are the same, but for rates that are outside the range in both.
pub spec fn differ_only_in_faults(
  readings: [Reading],
  others: [Reading],
  range: MeterRange,
) -> Bool {
  readings.size == others.size and every at, reading in readings {
    identical(reading, others[at])
      or (reading.tick == others[at].tick
        and not range.has(reading.rate)
        and not range.has(others[at].rate))
  }
}

// The reading is in range, and the caller gave it, either as the first of a pair or not.
pub spec fn is_given(
  reading: Reading,
  as_first: Bool,
  readings: [Reading],
  range: MeterRange,
) -> Bool {
  range.has(reading.rate) and any at in 0..readings.size {
    identical(readings[at], reading) and is_first_of_pair(readings, at) == as_first
  }
}

spec fn is_first_of_pair(readings: [Reading], at: Int) -> Bool {
  0 <= at < readings.size - 1 and readings[at].tick == readings[at + 1].tick
}
