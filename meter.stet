// The range of rates that a meter can measure, and which readings it leaves out.
import ./jumps { Jumps }
import ./readings { Reading, Tick, is_first_of_pair, is_in_order }
import ./series { MaxGap, Series }
import ./validation { is_valid }

part proofs/meter

// Both limits are inside the range. It's checked as it's made, and not by `Curve.new`, so that a
// caller who gives no range has no new failure to handle.
pub type MeterRange { pub readonly lowest: F64, pub readonly highest: F64 }
  claim @lowest <= @highest

pub const any_rate = MeterRange { lowest: -F64.infinity(), highest: F64.infinity() }

// Says why a range was refused.
pub type BadRange = limit_not_a_number | lowest_above_highest

pub BadRange is Shown {
  fn text(self) -> Text {
    match self {
      :limit_not_a_number => "a limit of the meter's range isn't a number"
      :lowest_above_highest => "the lowest rate of the meter's range is above the highest"
    }
  }
}

// Returns the range from one rate to another. Either limit can be left off.
pub fn MeterRange.new(lowest: F64 = -F64.infinity(), highest: F64 = F64.infinity()) -> MeterRange
    fails BadRange {
  claim succeeds == (lowest <= highest)
  claim if succeeds {
    identical(result.lowest, lowest) and identical(result.highest, highest)
  }

  if lowest.is_nan() or highest.is_nan() { fail :limit_not_a_number }
  if lowest > highest { fail :lowest_above_highest }
  MeterRange { lowest, highest }
}

pub fn MeterRange.has(self, rate: F64) -> Bool { @lowest <= rate <= @highest }

// Returns the indexes of the readings that are outside a range, in order. For each of the others,
// it returns a mark that says whether it's the first of a pair.
pub fn sift(readings: [Reading], range: MeterRange) -> (List<Int>, List<Bool>) {
  claim result.0 == indexes_outside(readings, range)
  claim result.1 == first_marks(readings, range, readings.size)

  var left_out = List<Int>(), marks = List<Bool>()
  for at, reading in readings {
    if range.has(reading.rate) {
      marks.push(at + 1 < readings.size and readings[at + 1].tick == reading.tick)
    } else {
      left_out.push(at)
    }
  }

  (left_out, marks)
}

// Returns the readings that are inside a range.
pub fn keep(readings: [Reading], range: MeterRange) -> List<Reading> {
  claim identical(result, kept(readings, range))

  readings.filter(reading => range.has(reading.rate))
}

pub spec fn indexes_outside(readings: [Reading], range: MeterRange) -> [Int] {
  claim every at in result { 0 <= at < readings.size }
  claim every next in 1..result.size { result[next - 1] < result[next] }
  claim every at, reading in readings { result.has(at) == not range.has(reading.rate) }

  last = readings.last() else return []
  before = indexes_outside(readings[..readings.size - 1], range)
  if range.has(last.rate) { before } else { before + [readings.size - 1] }
}

pub spec fn kept(readings: [Reading], range: MeterRange) -> [Reading] {
  readings.filter(reading => range.lowest <= reading.rate <= range.highest)
}

// Has a mark for each reading that's kept, among those before the index `end`.
pub spec fn first_marks(readings: [Reading], range: MeterRange, end: Int) -> [Bool] {
  require 0 <= end <= readings.size

  claim result.size == kept(readings[..end], range).size
  claim if (every reading in readings { range.has(reading.rate) }) {
    result.size == end and every at, mark in result { mark == is_first_of_pair(readings, at) }
  }

  if end == 0 { return [] }
  before = first_marks(readings, range, end - 1)
  if range.has(readings[end - 1].rate) {
    before + [is_first_of_pair(readings, end - 1)]
  } else {
    before
  }
}

// Returns the series that a curve should be fitted to.
pub spec fn kept_series(
  readings: [Reading],
  range: MeterRange,
  jumps: Jumps,
  max_gap: MaxGap,
) -> Series {
  require readings.size <= 1 << 48  // Any real list is this short, but a spec's needn't be.

  Series {
    readings: kept(readings, range),
    was_first: first_marks(readings, range, readings.size),
    jumps,
    max_gap,
  }
}

// The two lists are the same, but for rates that are outside the range in both.
pub spec fn differ_only_in_faults(
  readings: [Reading],
  others: [Reading],
  range: MeterRange,
) -> Bool {
  readings.size == others.size and every at, reading in readings {
    identical(reading, others[at])
      or (reading.tick == others[at].tick
        and not range.has(reading.rate)
        and not range.has(others[at].rate))
  }
}

// The reading is in range, and the caller gave it, either as the first of a pair or not.
pub spec fn is_given(
  reading: Reading,
  as_first: Bool,
  readings: [Reading],
  range: MeterRange,
) -> Bool {
  range.has(reading.rate) and any at in 0..readings.size {
    identical(readings[at], reading) and is_first_of_pair(readings, at) == as_first
  }
}
