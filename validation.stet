// The checks that readings have to pass before any of them is used.
import ./jumps { Jumps }
import ./readings { Reading, Tick }

// This leaves an F64 enough room for the total of any window, and for the steps of fitting a curve.
pub const max_rate = 1e250

// Says why readings were refused. Each number is the index of a reading. `:rate_out_of_range` is
// about `max_rate`, and never about the meter's range.
pub type BadReadings = rate_out_of_range(Int) | out_of_order(Int) | repeated_tick(Int)

pub BadReadings is Shown {
  fn text(self) -> Text {
    match self {
      :rate_out_of_range(at) => "the rate of reading {at} isn't a number between -1e250 and 1e250"
      :out_of_order(at) => "reading {at} is earlier than the one before it"
      :repeated_tick(at) => "reading {at} repeats a tick, which only a pair at a marked jump may do"
    }
  }
}

// Each reading has a rate no larger than `max_rate`, and is later than the one before or makes a
// pair with it at a jump.
pub spec fn is_valid(readings: [Reading], jumps: [Tick]) -> Bool {
  every at in 0..readings.size { is_valid_at(readings, at, jumps) }
}

spec fn is_valid_at(readings: [Reading], at: Int, jumps: [Tick]) -> Bool {
  require 0 <= at < readings.size

  tick = readings[at].tick
  -max_rate <= readings[at].rate <= max_rate
    and (at < 1
      or readings[at - 1].tick < tick
      or (readings[at - 1].tick == tick and jumps.has(tick)))
    and (at < 2 or readings[at - 2].tick < tick)
}

pub fn validate(readings: [Reading], jumps: Jumps) fails BadReadings {
  claim succeeds == is_valid(readings, jumps.ticks)

  for at, reading in readings {
    if not (reading.rate.abs() <= max_rate) { fail :rate_out_of_range(at) }
    if at == 0 { continue }

    // Sorting would hide a clock that was set back, and shuffle two series into one.
    if reading.tick < readings[at - 1].tick { fail :out_of_order(at) }

    // Only a jump has two rates at one tick, and nothing has three.
    if reading.tick == readings[at - 1].tick {
      is_third = at >= 2 and readings[at - 2].tick == reading.tick
      if is_third or not jumps.has(reading.tick) { fail :repeated_tick(at) }
    }
  }
}
