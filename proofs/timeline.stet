// Lemmas about lists of spans.
part of timeline

pub proof fn tiles_are_in_order(spans: [Span]) {
  require every at in 1..spans.size { spans[at - 1].to() == spans[at].from() }

  claim every later in 0..spans.size {
    every earlier in 0..later { spans[earlier].to() <= spans[later].from() }
  }

  if spans.size > 1 { tiles_are_in_order(spans[..spans.size - 1]) }
}

// Only the spans from `first` up to `end` have any ticks in the window.
pub spec fn holds_window(spans: [Span], first: Int, end: Int, from: Int, to: Int) -> Bool {
  0 <= first <= end <= spans.size
    and every at, span in spans { first <= at < end or overlap(span, from, to) == 0 }
}

pub proof fn other_spans_add_no_gaps(spans: [Span], first: Int, end: Int, from: Tick, to: Tick) {
  require holds_window(spans, first, end, from, to)

  claim gaps_within(spans[first..end], from, to) == gaps_within(spans, from, to)

  if end < spans.size {
    other_spans_add_no_gaps(spans[..spans.size - 1], first, end, from, to)
  } else if end > 0 {
    other_spans_add_no_gaps(spans[..end - 1], min(first, end - 1), end - 1, from, to)
  }
}
