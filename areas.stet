// Turns readings of a rate, taken at uneven moments, into totals. These are the public calls, and
// AGENTS.md lists the files behind them in the order to read them.

pub module

must only panic explicitly

import ./breaks { is_run }
import ./estimating { is_filled_at, spans_of }
import ./hole
import ./jumps { Jumps }
import ./meter
import ./readings { is_in_order, last_tick }
import ./search { find_arrival, is_arrival, meets, misses_nothing }
import ./series { Series }
import ./span {
  Span, are_measured_alike, has_no_dip, has_no_estimates, has_nonnegative_holes, is_tiled,
  tiles_are_in_order,
}
import ./stretch
import ./timeline { has_runs_apart, is_fitted, is_span_at }
import ./total
import ./validation { is_valid, validate }
import ./window {
  adds_up_to, amount_of, are_apart, contents, gaps_within, is_estimate_in, is_nonnegative, spans_in,
  uncovered_ticks,
}

part laws

pub type Tick = readings.Tick
pub type Reading = readings.Reading
pub type BadReadings = validation.BadReadings
pub type MeterRange = meter.MeterRange
pub type BadRange = meter.BadRange
pub type Gap = breaks.Gap
pub type Reason = breaks.Reason
pub type Rule = stretch.Rule
pub type Total = total.Total
pub type Basis = total.Basis
pub type Arrival = search.Arrival
pub type Estimate = hole.Estimate
pub type EstimateKind = hole.EstimateKind

pub type MaxGap = series.MaxGap
pub type Reach = Int where it >= 0

// A window can't end before it starts.
pub data BackwardWindow { from: Tick, to: Tick }

pub BackwardWindow is Shown {
  fn text(self) -> Text { "the window from {@from} to {@to} ends before it starts" }
}

// The amount to reach was NaN.
pub data NotANumber {}

pub NotANumber is Shown {
  fn text(self) -> Text { "the amount to reach isn't a number" }
}

// The rate at every tick that a set of readings covers.
pub type Curve { spans: List<Span>, left_out_indexes: List<Int> }
  claim is_tiled(@spans)
  claim has_no_dip(@spans)

// Fits a curve to readings that are in order of time. Neighboring readings are joined if they're at
// most `max_gap` ticks apart, and none of the `jumps`, which can be in any order, separates them.
//
// One reading at a jump's tick is the rate after the jump. Two are the rates before and after it.
//
// Uncovered time is estimated for up to `reach` ticks on each side of a run of joined readings, by
// holding the nearest one steady. With `decaying_tails`, no reading is held forward, and a run that
// ends by dying away goes on as an exponential.
//
// A reading whose rate is outside the meter's `range` is checked like any other, and then left out.
pub fn Curve.new(
  readings: [Reading],
  max_gap: MaxGap,
  jumps: [Tick] = [],
  reach: Reach = 0,
  decaying_tails: Bool = false,
  range: MeterRange = meter.any_rate,
) -> Curve fails BadReadings {
  spec expected = meter.kept_series(readings, range, Jumps(jumps), max_gap)
  claim succeeds == is_valid(readings, jumps)
  claim if succeeds {
    result.left_out_indexes == meter.indexes_outside(readings, range)
  }

  // The spans depend on the readings only through those that are kept.
  claim if succeeds {
    is_in_order(expected.readings)
      and identical(result.spans, spans_of(expected, reach, decaying_tails))
  }

  claim if succeeds {
    result.spans.size == expected.readings.size + 1
      and every at, span in result.spans { is_span_at(span, expected, at) }
  }

  claim if succeeds {
    has_runs_apart(result.spans, expected, expected.readings.size)
  }

  claim if succeeds {
    every at, span in result.spans { is_filled_at(span, expected, at, reach, decaying_tails) }
  }

  // The reach and the tails have no say in what's measured.
  claim if succeeds { are_measured_alike(result.spans, timeline.lay_out(expected)) }
  claim if succeeds and reach == 0 { has_no_estimates(result.spans) }

  marked = Jumps(jumps)
  validate(readings, marked)
  (left_out_indexes, was_first) = meter.sift(readings, range)
  proof meter.nothing_is_left_out(readings, range)
  proof meter.keeping_preserves_the_order(readings, range)

  // The readings are only copied if some have to go.
  kept: [Reading] = if left_out_indexes.is_empty() { readings } else { meter.keep(readings, range) }
  series = Series { readings: kept, was_first, jumps: marked, max_gap }

  prove identical(series, expected)
  spans = spans_of(series, reach, decaying_tails)
  Curve { spans, left_out_indexes }
}

// Returns the indexes of the readings that were outside the meter's range, in order. They count
// from the start of the list that the curve was given.
pub fn Curve.left_out(self) -> List<Int> { @left_out_indexes }

// Returns the total for the window that starts at `from` and stops just before `to`.
pub fn Curve.total(self, from: Tick, to: Tick) -> Total fails BackwardWindow {
  claim fails == (to < from)
  claim if succeeds { result.accounts_for(from, to) }
  claim if succeeds { result.is_total_of(@spans, from, to) }
  claim if succeeds and is_nonnegative(@spans, from, to) { not (result.amount < 0.0) }
  claim if succeeds and has_nonnegative_holes(@spans) { not (result.estimated_amount < 0.0) }

  if to < from { fail BackwardWindow { from, to } }

  var total = Total {}
  spans = spans_in(@spans, from, to)
  for at, span in spans {
    invariant total.accounts_for(from, if at == 0 { from } else { min(to, spans[at - 1].to()) })
    invariant total.is_total_of(spans[..at], from, to)

    // The measured amount doesn't go below zero on the way.
    invariant if is_nonnegative(@spans, from, to) { not (total.amount < 0.0) }

    // Nor does the estimated one.
    invariant if has_nonnegative_holes(@spans) { not (total.estimated_amount < 0.0) }

    proof window.adds_next_span(spans, at, from, to)  // This keeps the proof quick.
    total.add(span, max(from, span.from()), min(to, span.to()))
  }

  total
}

// Returns the total from `from` to each of the ticks, in one pass over the readings. It fails if a
// tick is earlier than `from` or than the tick before it.
pub fn Curve.running_totals(self, from: Tick, ticks: [Tick]) -> List<Total> fails BackwardWindow {
  claim succeeds == every at, tick in ticks {
    tick >= if at == 0 { from } else { ticks[at - 1] }
  }

  claim if succeeds {
    result.size == ticks.size and every at, total in result { total.accounts_for(from, ticks[at]) }
  }

  claim if succeeds {
    every at, total in result { total.is_total_of(@spans, from, ticks[at]) }
  }

  spans = spans_in(@spans, from, last_tick)
  var totals = List<Total>(), finished = Total {}, at = 0, previous = from
  for done, tick in ticks {
    invariant previous == if done == 0 { from } else { ticks[done - 1] }
    invariant totals.size == done
      and every earlier, total in totals { total.accounts_for(from, ticks[earlier]) }

    // Each total so far is its window's, and `finished` holds the spans before `at`.
    invariant every earlier, total in totals { total.is_total_of(@spans, from, ticks[earlier]) }
    invariant finished.accounts_for(from, max(from, spans[at].from()))
    invariant finished.is_total_of(spans[..at], from, last_tick)

    if tick < previous { fail BackwardWindow { from: previous, to: tick } }
    while spans[at].to() < tick {
      invariant finished.accounts_for(from, max(from, spans[at].from()))
      invariant finished.is_total_of(spans[..at], from, last_tick)  // This keeps the proof quick.
      decreases spans.size - at

      proof window.adds_next_span(spans, at, from, last_tick)  // This keeps the proof quick.
      finished.add(spans[at], max(from, spans[at].from()), spans[at].to())
      at += 1
    }

    // The part of a span is never carried forward, so that this rounds just as `total` does.
    var total = finished
    total.add(spans[at], max(from, spans[at].from()), tick)
    prove total.is_total_of(@spans, from, tick) by { window.stops_in(spans, at, from, tick) }
    totals.push(total)
    previous = tick
  }

  totals
}

// Returns the first tick at which the total since `from` has risen to `amount`, or has fallen to it
// if it's negative. Returns none if the readings never get there. Estimates count only if the
// basis is `:overall`.
pub fn Curve.when_reached(self, from: Tick, amount: F64, basis: Basis = :measured) -> Arrival?
    fails NotANumber {
  claim fails == amount.is_nan()
  claim if succeeds and result is some(arrival) { is_arrival(arrival, @spans, from, amount, basis) }
  claim if succeeds { misses_nothing(result, @spans, from, amount, basis) }

  if amount.is_nan() { fail NotANumber {} }
  find_arrival(@spans, from, amount, basis)
}

// Returns the uncovered parts of a window in order, each with its reason.
pub fn Curve.gaps(self, from: Tick, to: Tick) -> List<Gap> fails BackwardWindow {
  claim fails == (to < from)
  claim if succeeds { result == gaps_within(@spans, from, to) }
  claim if succeeds {
    result.sum(gap => gap.to - gap.from) == uncovered_ticks(@spans, from, to)
  }

  if to < from { fail BackwardWindow { from, to } }

  var gaps = List<Gap>()
  spans = spans_in(@spans, from, to)
  for at, span in spans {
    invariant gaps == gaps_within(spans[..at], from, to)
    invariant gaps.sum(gap => gap.to - gap.from) == uncovered_ticks(spans[..at], from, to)

    :uncovered(hole) = span else continue
    part = Gap { from: max(from, span.from()), to: min(to, span.to()), reason: hole.gap.reason }
    if part.from < part.to { gaps.push(part) }
  }

  gaps
}

// Returns the estimates for a window's uncovered time in order, each cut to the window.
pub fn Curve.estimates(self, from: Tick, to: Tick) -> List<Estimate> fails BackwardWindow {
  claim fails == (to < from)
  claim if succeeds { are_apart(result, from, to) }
  claim if succeeds { adds_up_to(result, contents(@spans, from, to)) }
  claim if succeeds {
    every estimate in result {
      any span in @spans { is_estimate_in(estimate, span, from, to) }
    }
  }

  if to < from { fail BackwardWindow { from, to } }

  var estimates = List<Estimate>()
  spans = spans_in(@spans, from, to)
  for at, span in spans {
    invariant are_apart(estimates, from, if at == 0 { from } else { min(to, spans[at - 1].to()) })
    invariant adds_up_to(estimates, contents(spans[..at], from, to))

    // Each estimate so far came from one of the spans.
    invariant every estimate in estimates {
      any other in @spans { is_estimate_in(estimate, other, from, to) }
    }

    proof window.adds_next_span(spans, at, from, to)  // This keeps the proof quick.
    :uncovered(hole) = span else continue
    if hole.estimate(:forward, from, to) is some(estimate) { estimates.push(estimate) }
    if hole.estimate(:backward, from, to) is some(estimate) { estimates.push(estimate) }
  }

  estimates
}

// Returns the rule that was picked for the stretch that a tick is in, or none if it's uncovered.
pub fn Curve.rule_at(self, tick: Tick) -> Rule? {
  claim every span in @spans {
    if span.from() <= tick < span.to() {
      result == if span is :covered(stretch, _) { stretch.shape.rule() } else { none }
    }
  }

  span = try @spans.get(@spans.partition_point(span => span.to() <= tick))
  :covered(stretch, _) = span else return none
  stretch.shape.rule()
}
