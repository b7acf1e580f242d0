// Shows what leaving readings out does to a list of them.
part of meter

pub proof fn nothing_is_left_out(readings: [Reading], range: MeterRange) {
  claim if (every reading in readings { range.has(reading.rate) }) {
    identical(kept(readings, range), readings) and indexes_outside(readings, range).is_empty()
  }

  if readings.size > 0 { nothing_is_left_out(readings[..readings.size - 1], range) }
}

pub proof fn keeping_preserves_the_order(readings: [Reading], range: MeterRange) {
  require is_in_order(readings)

  claim is_in_order(kept(readings, range))
  claim every reading in kept(readings, range) { reading.tick <= readings[readings.size - 1].tick }

  if readings.size > 0 {
    keeping_preserves_the_order(readings[..readings.size - 1], range)
  }
}

// The readings before the index `end` are kept and marked alike in both lists.
pub proof fn faults_are_left_out_alike(
  readings: [Reading],
  others: [Reading],
  range: MeterRange,
  end: Int,
) {
  require differ_only_in_faults(readings, others, range), 0 <= end <= readings.size

  claim identical(kept(readings[..end], range), kept(others[..end], range))
  claim first_marks(readings, range, end) == first_marks(others, range, end)
  claim indexes_outside(readings[..end], range) == indexes_outside(others[..end], range)

  if end > 0 { faults_are_left_out_alike(readings, others, range, end - 1) }
}

// Each reading that's kept is one of the caller's, and has the mark that it should.
pub proof fn marks_follow_their_readings(readings: [Reading], range: MeterRange, end: Int) {
  require 0 <= end <= readings.size

  claim every at, reading in kept(readings[..end], range) {
    is_given(reading, first_marks(readings, range, end)[at], readings, range)
  }

  if end > 0 { marks_follow_their_readings(readings, range, end - 1) }
}

pub proof fn no_range_keeps_all(readings: [Reading], jumps: [Tick]) {
  require is_valid(readings, jumps)

  claim identical(kept(readings, any_rate), readings)
  claim indexes_outside(readings, any_rate).is_empty()
}
