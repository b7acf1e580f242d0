// The range of rates that a meter can measure, and which readings it leaves out.
import ./readings { Reading, blank }

// Both limits are inside the range. It's checked as it's made, and not by `Curve.new`, so that a
// caller who gives no range has no new failure to handle.
pub type MeterRange { pub readonly lowest: F64, pub readonly highest: F64 }
  claim @lowest <= @highest

pub const any_rate = MeterRange { lowest: -F64.infinity(), highest: F64.infinity() }

// Says why a range was refused.
pub type BadRange = limit_not_a_number | lowest_above_highest

pub BadRange is Shown {
  fn text(self) -> Text {
    match self {
      :limit_not_a_number => "a limit of the meter's range isn't a number"
      :lowest_above_highest => "the lowest rate of the meter's range is above the highest"
    }
  }
}

// Returns the range from one rate to another. Either limit can be left off.
pub fn MeterRange.new(lowest: F64 = -F64.infinity(), highest: F64 = F64.infinity()) -> MeterRange
    fails BadRange {
  claim succeeds == (lowest <= highest)
  claim if succeeds {
    identical(result.lowest, lowest) and identical(result.highest, highest)
  }

  if lowest.is_nan() or highest.is_nan() { fail :limit_not_a_number }
  if lowest > highest { fail :lowest_above_highest }
  MeterRange { lowest, highest }
}

pub fn MeterRange.has(self, rate: F64) -> Bool { @lowest <= rate <= @highest }

// Returns the indexes of the readings that are outside a range, in order.
pub fn left_out(readings: [Reading], range: MeterRange) -> List<Int> {
  var indexes = List<Int>()
  for at, reading in readings {
    if not range.has(reading.rate) { indexes.push(at) }
  }

  indexes
}

// Returns the readings that are inside a range. A pair that loses just its second gets a blank.
pub fn kept(readings: [Reading], range: MeterRange) -> List<Reading> {
  var inside = List<Reading>()
  for reading in readings {
    if range.has(reading.rate) {
      inside.push(reading)
    } else if inside.last()?.tick == reading.tick {
      inside.push(blank(reading.tick))
    }
  }

  inside
}
