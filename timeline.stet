// Divides all of time into spans, each of which is either covered by a stretch or uncovered.
import ./readings { Reading, Tick, first_tick, last_tick }
import ./stretch { Stretch }

// Why some time is uncovered.
pub type Reason = outside_readings

pub type Span = covered(Stretch) | uncovered(Gap)

pub data Gap { from: Tick, to: Tick, reason: Reason } where from <= to

pub fn Span.from(self) -> Tick {
  match self {
    :covered(stretch) => stretch.start.tick
    :uncovered(gap) => gap.from
  }
}

pub fn Span.to(self) -> Tick {
  match self {
    :covered(stretch) => stretch.end.tick
    :uncovered(gap) => gap.to
  }
}

// Returns the span that ends at each reading, and then the one that follows the last.
pub fn lay_out(readings: [Reading]) -> List<Span> {
  var spans = List<Span>(), from = first_tick
  for at, reading in readings {
    spans.push(
      if at == 0 {
        :uncovered(Gap { from, to: reading.tick, reason: :outside_readings })
      } else {
        :covered(Stretch { start: readings[at - 1], end: reading })
      }
    )
    from = reading.tick
  }

  spans.push(:uncovered(Gap { from, to: last_tick, reason: :outside_readings }))
  spans
}
