// Shows that sorting the jumps changes nothing that's claimed of a curve.
part of estimating

spec fn have_same_ticks(jumps: [Tick], others: [Tick]) -> Bool {
  every tick: Tick { jumps.has(tick) == others.has(tick) }
}

pub proof fn only_the_set_of_jumps_matters(
  spans: [Span],
  readings: [Reading],
  jumps: [Tick],
  others: [Tick],
  max_gap: Int,
  reach: Int,
  decaying_tails: Bool,
) {
  require have_same_ticks(jumps, others), spans.size == readings.size + 1
  require has_runs_apart(spans, readings, readings.size, jumps, max_gap)
  require every at, span in spans {
    is_span_at(span, readings, at, jumps, max_gap)
      and is_filled_at(span, readings, at, jumps, max_gap, reach, decaying_tails)
  }

  claim has_runs_apart(spans, readings, readings.size, others, max_gap)
  claim every at, span in spans { is_span_at(span, readings, at, others, max_gap) } by {
    span_is_alike(span, readings, at, jumps, others, max_gap, reach, decaying_tails)
  }

  claim every at, span in spans {
    is_filled_at(span, readings, at, others, max_gap, reach, decaying_tails)
  }

  joins_are_alike(readings, jumps, others, max_gap)
}

proof fn joins_are_alike(readings: [Reading], jumps: [Tick], others: [Tick], max_gap: Int) {
  require have_same_ticks(jumps, others)

  claim every at in 1..readings.size {
    may_join(readings, at, jumps, max_gap) == may_join(readings, at, others, max_gap)
  }
}

proof fn span_is_alike(
  span: Span,
  readings: [Reading],
  at: Int,
  jumps: [Tick],
  others: [Tick],
  max_gap: Int,
  reach: Int,
  decaying_tails: Bool,
) {
  require have_same_ticks(jumps, others), 0 <= at <= readings.size
  require is_span_at(span, readings, at, jumps, max_gap),
    is_filled_at(span, readings, at, jumps, max_gap, reach, decaying_tails)

  claim is_span_at(span, readings, at, others, max_gap)
  claim is_filled_at(span, readings, at, others, max_gap, reach, decaying_tails)
}
