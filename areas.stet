// Turns readings of a rate, taken at uneven moments, into totals.

pub module

import ./readings as input
import ./timeline { Span }

pub type Tick = input.Tick
pub type Reading = input.Reading
pub type BadReadings = input.BadReadings

// What a window holds. Uncovered ticks add nothing to the amount.
pub data Total { amount: F64, covered: Int, uncovered: Int }

// A window can't end before it starts.
pub data BackwardWindow { from: Tick, to: Tick }

pub BackwardWindow is Shown {
  fn text(self) -> Text { "the window from {@from} to {@to} ends before it starts" }
}

// The rate at every tick that a set of readings covers.
pub type Curve { spans: List<Span> }

// Fits a curve to readings that are in order of time.
pub fn Curve.new(readings: [Reading]) -> Curve fails BadReadings {
  input.validate(readings)
  Curve { spans: timeline.lay_out(readings) }
}

// Returns the total for the window that starts at `from` and stops just before `to`.
pub fn Curve.total(self, from: Tick, to: Tick) -> Total fails BackwardWindow {
  if to < from { fail BackwardWindow { from, to } }

  var total = Total { amount: 0.0, covered: 0, uncovered: 0 }
  for span in @spans[@spans.partition_point(span => span.to() < from)..] {
    total.add(span, max(from, span.from()), min(to, span.to()))
    if span.to() >= to { break }
  }

  total
}

// Adds the part of a span that lies between two of its ticks.
fn Total.add(edit self, span: Span, from: Tick, to: Tick) {
  match span {
    :covered(stretch) => {
      @amount += stretch.area(from, to)
      @covered += to - from
    }
    :uncovered(_) => @uncovered += to - from
  }
}
