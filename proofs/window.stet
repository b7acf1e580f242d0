// Shows how the contents of a window are made up from those of its spans.
part of window

// Only the spans from `first` up to `end` have any ticks in the window.
pub spec fn holds_window(spans: [Span], first: Int, end: Int, from: Int, to: Int) -> Bool {
  0 <= first <= end <= spans.size
    and every at, span in spans { first <= at < end or overlap(span, from, to) == 0 }
}

pub proof fn other_spans_add_nothing(spans: [Span], first: Int, end: Int, from: Tick, to: Tick) {
  require holds_window(spans, first, end, from, to)

  claim gaps_within(spans[first..end], from, to) == gaps_within(spans, from, to)
  claim identical(contents(spans[first..end], from, to), contents(spans, from, to))

  if end < spans.size {
    other_spans_add_nothing(spans[..spans.size - 1], first, end, from, to)
  } else if end > 0 {
    other_spans_add_nothing(spans[..end - 1], min(first, end - 1), end - 1, from, to)
  }
}

// Spans that have ended by `to` hold the same in a window that goes on for ever.
pub proof fn ended_spans_are_whole(spans: [Span], from: Tick, to: Tick) {
  require every span in spans { span.to() <= to }

  claim identical(contents(spans, from, to), contents(spans, from, last_tick))

  if spans.size > 0 { ended_spans_are_whole(spans[..spans.size - 1], from, to) }
}

// A window that stops in the span at an index has all of the earlier ones, and none of the later.
pub proof fn stops_in(spans: [Span], at: Int, from: Tick, to: Tick) {
  require every next in 1..spans.size { spans[next - 1].to() == spans[next].from() }
  require 0 <= at < spans.size, spans[at].from() <= to <= spans[at].to()
  require from <= to

  claim identical(
    contents(spans, from, to),
    with_part(contents(spans[..at], from, last_tick), spans[at], max(from, spans[at].from()), to),
  )

  ended_spans_are_whole(spans[..at], from, to)
  other_spans_add_nothing(spans, 0, at + 1, from, to)  // This rules out the later spans.
}

pub proof fn measures_are_kept(spans: [Span], others: [Span], from: Tick, to: Tick) {
  require are_measured_alike(spans, others)

  claim identical(amount_within(spans, from, to), amount_within(others, from, to))
  claim identical(error_within(spans, from, to), error_within(others, from, to))
  claim covered_ticks(spans, from, to) == covered_ticks(others, from, to)
  claim uncovered_ticks(spans, from, to) == uncovered_ticks(others, from, to)
  claim gaps_within(spans, from, to) == gaps_within(others, from, to)

  if spans.size > 0 {
    measures_are_kept(spans[..spans.size - 1], others[..others.size - 1], from, to)
  }
}

pub proof fn empty_holes_add_nothing(spans: [Span], from: Tick, to: Tick) {
  require has_no_estimates(spans)

  claim estimated_ticks(spans, from, to) == 0 and identical(estimated_within(spans, from, to), 0.0)

  if spans.size > 0 { empty_holes_add_nothing(spans[..spans.size - 1], from, to) }
}

// A window holds what it does in the spans before an index, and then its part of the span there.
pub proof fn adds_next_span(spans: [Span], at: Int, from: Tick, to: Tick) {
  require 0 <= at < spans.size, from <= to, from <= spans[at].to(), spans[at].from() <= to

  claim identical(
    contents(spans[..at + 1], from, to),
    with_part(
      contents(spans[..at], from, to),
      spans[at],
      max(from, spans[at].from()),
      min(to, spans[at].to()),
    ),
  )
}
