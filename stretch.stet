// The rate between two neighboring readings, and the area under it.
import ./readings { Reading, Tick }

pub data Stretch { start: Reading, end: Reading } where start.tick < end.tick

// Returns the area between two ticks of the stretch.
pub fn Stretch.area(self, from: Tick, to: Tick) -> F64 {
  require @start.tick <= from <= to <= @end.tick

  F64(to - from) * (@rate_at(from) + @rate_at(to)) / 2.0
}

fn Stretch.rate_at(self, tick: Tick) -> F64 {
  // Ticks are subtracted before they become floats, which can't hold a count of nanoseconds.
  width = F64(@end.tick - @start.tick)
  @start.rate * (F64(@end.tick - tick) / width) + @end.rate * (F64(tick - @start.tick) / width)
}
