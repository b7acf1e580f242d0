// Shows what leaving readings out does to a list of them.
part of meter

pub proof fn nothing_is_left_out(readings: [Reading], range: MeterRange) {
  claim if (every reading in readings { range.has(reading.rate) }) {
    identical(weeded(readings, range), readings) and indexes_outside(readings, range).is_empty()
  }

  if readings.size > 0 { nothing_is_left_out(readings[..readings.size - 1], range) }
}

pub proof fn weeding_keeps_the_order(readings: [Reading], range: MeterRange) {
  require is_in_order(readings)

  claim is_in_order(weeded(readings, range))
  claim every reading in weeded(readings, range) {
    reading.tick <= readings[readings.size - 1].tick
  }

  if readings.size > 0 {
    weeding_keeps_the_order(readings[..readings.size - 1], range)
  }
}

pub proof fn faults_are_weeded_alike(readings: [Reading], others: [Reading], range: MeterRange) {
  require differ_only_in_faults(readings, others, range)

  claim identical(weeded(readings, range), weeded(others, range))
  claim indexes_outside(readings, range) == indexes_outside(others, range)

  last = readings.size - 1
  if last >= 0 {
    faults_are_weeded_alike(readings[..last], others[..last], range)
  }
}

// Each reading that's kept is one of the caller's, and is the first of a pair exactly if it was.
pub proof fn weeding_keeps_each_side(readings: [Reading], jumps: [Tick], range: MeterRange) {
  require is_valid(readings, jumps)

  claim every at, reading in weeded(readings, range) {
    is_blank(reading)
      or is_given(reading, is_first_of_pair(weeded(readings, range), at), readings, range)
  }

  if readings.size > 0 {
    weeding_keeps_the_order(readings[..readings.size - 1], range)
    weeding_keeps_each_side(readings[..readings.size - 1], jumps, range)
  }
}

// A blank only ever follows a reading that's kept, at the same tick.
pub proof fn blanks_end_pairs(readings: [Reading], jumps: [Tick], range: MeterRange) {
  require is_valid(readings, jumps)

  spec inside = weeded(readings, range)
  claim every at, reading in inside {
    if is_blank(reading) {
      at > 0 and inside[at - 1].tick == reading.tick
    } else {
      -max_rate <= reading.rate <= max_rate
    }
  }

  if readings.size > 0 {
    blanks_end_pairs(readings[..readings.size - 1], jumps, range)
  }
}

pub proof fn no_range_keeps_all(readings: [Reading], jumps: [Tick]) {
  require is_valid(readings, jumps)

  claim identical(weeded(readings, any_rate), readings)
  claim indexes_outside(readings, any_rate).is_empty()

  prove every reading in readings { any_rate.has(reading.rate) }
}
