// A span is the time between two neighboring readings, or beyond the first or the last.
import ./hole { Hole }
import ./readings { Tick, first_tick, last_tick }
import ./stretch { Stretch }

// A covered span holds the estimated error of its whole stretch.
pub type Span = covered(Stretch, F64) | uncovered(Hole)

pub fn Span.from(self) -> Tick {
  match self {
    :covered(stretch, _) => stretch.start.tick
    :uncovered(hole) => hole.gap.from
  }
}

pub fn Span.to(self) -> Tick {
  match self {
    :covered(stretch, _) => stretch.end.tick
    :uncovered(hole) => hole.gap.to
  }
}

pub spec fn overlap(span: Span, from: Int, to: Int) -> Int {
  max(0, min(to, span.to()) - max(from, span.from()))
}

// The spans follow one another from the first tick to the last, with no hole and no overlap.
pub spec fn is_tiled(spans: [Span]) -> Bool {
  spans.size > 0
    and spans[0].from() == first_tick
    and spans[spans.size - 1].to() == last_tick
    and every at in 1..spans.size { spans[at - 1].to() == spans[at].from() }
}

pub proof fn tiles_are_in_order(spans: [Span]) {
  require every at in 1..spans.size { spans[at - 1].to() == spans[at].from() }

  claim every later in 0..spans.size {
    every earlier in 0..later { spans[earlier].to() <= spans[later].from() }
  }

  if spans.size > 1 { tiles_are_in_order(spans[..spans.size - 1]) }
}

pub spec fn has_no_estimates(spans: [Span]) -> Bool {
  every span in spans {
    if span is :uncovered(hole) { identical(hole, Hole(hole.gap)) }
  }
}

pub spec fn has_no_dip(spans: [Span]) -> Bool {
  every span in spans {
    if span is :covered(stretch, _) { not stretch.has_dip() }
  }
}

pub spec fn has_nonnegative_holes(spans: [Span]) -> Bool {
  every span in spans {
    if span is :uncovered(hole) { hole.is_nonnegative() }
  }
}

// The spans differ in nothing but their estimates.
pub spec fn are_measured_alike(spans: [Span], others: [Span]) -> Bool {
  spans.size == others.size and every at, span in spans { is_measured_alike(span, others[at]) }
}

spec fn is_measured_alike(span: Span, other: Span) -> Bool {
  match span {
    :covered(_, _) => identical(span, other)
    :uncovered(hole) => other is :uncovered(other_hole) and hole.gap == other_hole.gap
  }
}
