// Turns readings of a rate, taken at uneven moments, into totals.

pub module

must only panic explicitly

import ./breaks
import ./hole
import ./jumps { Jumps }
import ./meter
import ./reach { fill_holes, is_filled_at, only_the_set_of_jumps_matters }
import ./readings { first_tick, is_blank, last_tick }
import ./search {
  Carried, first_reaching, first_reaching_in_hole, has_reached, is_one_part, is_one_span, reaches,
}
import ./span {
  Span, are_measured_alike, has_no_dip, has_nonnegative_holes, is_tiled, tiles_are_in_order,
}
import ./stretch
import ./timeline { has_runs_apart, is_span_at }
import ./validation { is_valid, validate }
import ./window {
  Contents, amount_of, contents, gaps_within, is_estimate_in, is_nonnegative, uncovered_ticks,
}

part laws

pub type Tick = readings.Tick
pub type Reading = readings.Reading
pub type BadReadings = validation.BadReadings
pub type MeterRange = meter.MeterRange
pub type BadRange = meter.BadRange
pub type Gap = breaks.Gap
pub type Reason = breaks.Reason
pub type Rule = stretch.Rule
pub type Estimate = hole.Estimate
pub type EstimateKind = hole.EstimateKind

pub type MaxGap = Int where it >= 0
pub type Reach = Int where it >= 0

// What a window holds. Uncovered ticks add nothing to the amount, or to its error, even if they're
// estimated.
pub data Total {
  amount: F64 = 0.0,  // In the readings' unit of rate, times ticks.
  error: F64 = 0.0,   // An estimate of how far off the amount may be, and not a bound.
  covered: Int = 0,
  uncovered: Int = 0,
  estimated_ticks: Int = 0,  // These are among the uncovered ones.
  estimated_amount: F64 = 0.0,
}

// The measured amount plus the estimated one. It isn't a field, so that a Total which a caller
// writes out without any estimates is still equal to the curve's.
pub fn Total.overall(self) -> F64 { @amount + @estimated_amount }

// Which of a total's amounts is meant: just the measured one, or that plus the estimated one.
pub type Basis = measured | overall

fn Total.amount_on(self, basis: Basis) -> F64 {
  match basis {
    :measured => @amount
    :overall => @overall()
  }
}

// Every tick of a window is counted once, as either covered or uncovered, and only uncovered ones
// are estimated.
pub spec fn Total.accounts_for(self, from: Int, to: Int) -> Bool {
  @covered >= 0
    and @uncovered >= 0
    and @covered + @uncovered == to - from
    and 0 <= @estimated_ticks <= @uncovered
}

// The total is made of just the parts of the spans that are inside the window. This fixes every bit
// of it, so any two totals that meet it are the same.
spec fn Total.is_total_of(self, spans: [Span], from: Tick, to: Tick) -> Bool {
  identical(@held(), contents(spans, from, to))
}

spec fn Total.held(self) -> Contents {
  Contents {
    amount: @amount,
    error: @error,
    covered: @covered,
    uncovered: @uncovered,
    estimated_ticks: @estimated_ticks,
    estimated_amount: @estimated_amount,
  }
}

spec fn is_reached_by(held: Contents, amount: F64, basis: Basis) -> Bool {
  reaches(if basis is :overall { held.amount + held.estimated_amount } else { held.amount }, amount)
}

// When an amount was reached, and the total up to then. If that has uncovered ticks, the real
// moment may have been another, since nothing was measured for them.
pub data Arrival { tick: Tick, total: Total }

// A window can't end before it starts.
pub data BackwardWindow { from: Tick, to: Tick }

pub BackwardWindow is Shown {
  fn text(self) -> Text { "the window from {@from} to {@to} ends before it starts" }
}

// The amount to reach was NaN.
pub data NotANumber {}

pub NotANumber is Shown {
  fn text(self) -> Text { "the amount to reach isn't a number" }
}

// The rate at every tick that a set of readings covers.
pub type Curve { spans: List<Span>, left_out_indexes: List<Int> }
  claim is_tiled(@spans)
  claim has_no_dip(@spans)

// Fits a curve to readings that are in order of time. Neighboring readings are joined if they're at
// most `max_gap` ticks apart, and none of the `jumps`, which can be in any order, separates them.
//
// One reading at a jump's tick is the rate after the jump. Two are the rates before and after it.
//
// Uncovered time is estimated for up to `reach` ticks on each side of a run of joined readings, by
// holding the nearest one steady. With `decaying_tails`, no reading is held forward, and a run that
// ends by dying away goes on as an exponential.
//
// A reading whose rate is outside the meter's `range` is checked like any other, and then left out.
pub fn Curve.new(
  readings: [Reading],
  max_gap: MaxGap,
  jumps: [Tick] = [],
  reach: Reach = 0,
  decaying_tails: Bool = false,
  range: MeterRange = meter.any_rate,
) -> Curve fails BadReadings {
  spec weeded = meter.weeded(readings, range)
  claim succeeds == is_valid(readings, jumps)
  claim if succeeds {
    result.left_out_indexes == meter.indexes_outside(readings, range)
  }

  // The spans depend on the readings only through those that are kept.
  claim if succeeds {
    meter.is_in_order(weeded)
      and identical(result.spans, spans_of(weeded, Jumps(jumps), max_gap, reach, decaying_tails))
  }

  claim if succeeds {
    result.spans.size == weeded.size + 1
      and every at, span in result.spans { is_span_at(span, weeded, at, jumps, max_gap) }
  }

  claim if succeeds {
    has_runs_apart(result.spans, weeded, weeded.size, jumps, max_gap)
  }

  claim if succeeds {
    every at, span in result.spans {
      is_filled_at(span, weeded, at, jumps, max_gap, reach, decaying_tails)
    }
  }

  // The reach and the tails have no say in what's measured.
  claim if succeeds {
    are_measured_alike(result.spans, timeline.lay_out(weeded, Jumps(jumps), max_gap))
  }

  marked = Jumps(jumps)
  validate(readings, marked)
  left_out_indexes = meter.left_out(readings, range)
  proof meter.nothing_is_left_out(readings, range)
  proof meter.weeding_keeps_the_order(readings, range)

  // The readings are only copied if some have to go.
  kept: [Reading] = if left_out_indexes.is_empty() { readings } else { meter.kept(readings, range) }
  prove identical(kept, weeded)
  spans = spans_of(kept, marked, max_gap, reach, decaying_tails)
  proof only_the_set_of_jumps_matters(
    spans, kept, marked.ticks, jumps, max_gap, reach, decaying_tails,
  )
  Curve { spans, left_out_indexes }
}

fn spans_of(
  readings: [Reading],
  jumps: Jumps,
  max_gap: MaxGap,
  reach: Reach,
  decaying_tails: Bool,
) -> List<Span> {
  proved require meter.is_in_order(readings)

  var spans = timeline.lay_out(readings, jumps, max_gap)
  fill_holes(edit spans, readings, jumps, max_gap, reach, decaying_tails)
  spans
}

// Returns the indexes of the readings that were outside the meter's range, in order. They count
// from the start of the list that the curve was given.
pub fn Curve.left_out(self) -> List<Int> { @left_out_indexes }

// Returns the total for the window that starts at `from` and stops just before `to`.
pub fn Curve.total(self, from: Tick, to: Tick) -> Total fails BackwardWindow {
  claim fails == (to < from)
  claim if succeeds { result.accounts_for(from, to) }
  claim if succeeds { result.is_total_of(@spans, from, to) }
  claim if succeeds and is_nonnegative(@spans, from, to) { not (result.amount < 0.0) }
  claim if succeeds and has_nonnegative_holes(@spans) { not (result.estimated_amount < 0.0) }

  if to < from { fail BackwardWindow { from, to } }

  var total = Total {}
  spans = @spans_in(from, to)
  for at, span in spans {
    invariant total.accounts_for(from, if at == 0 { from } else { min(to, spans[at - 1].to()) })
    invariant total.is_total_of(spans[..at], from, to)

    // The measured amount doesn't go below zero on the way.
    invariant if is_nonnegative(@spans, from, to) { not (total.amount < 0.0) }

    // Nor does the estimated one.
    invariant if has_nonnegative_holes(@spans) { not (total.estimated_amount < 0.0) }

    proof window.adds_next_span(spans, at, from, to)  // This keeps the proof quick.
    total.add(span, max(from, span.from()), min(to, span.to()))
  }

  total
}

// Returns the total from `from` to each of the ticks, in one pass over the readings. It fails if a
// tick is earlier than `from` or than the tick before it.
pub fn Curve.running_totals(self, from: Tick, ticks: [Tick]) -> List<Total> fails BackwardWindow {
  claim succeeds == every at, tick in ticks {
    tick >= if at == 0 { from } else { ticks[at - 1] }
  }

  claim if succeeds {
    result.size == ticks.size and every at, total in result { total.accounts_for(from, ticks[at]) }
  }

  claim if succeeds {
    every at, total in result { total.is_total_of(@spans, from, ticks[at]) }
  }

  spans = @spans_in(from, last_tick)
  var totals = List<Total>(), finished = Total {}, at = 0, previous = from
  for done, tick in ticks {
    invariant previous == if done == 0 { from } else { ticks[done - 1] }
    invariant totals.size == done
      and every earlier, total in totals { total.accounts_for(from, ticks[earlier]) }

    // Each total so far is its window's, and `finished` holds the spans before `at`.
    invariant every earlier, total in totals { total.is_total_of(@spans, from, ticks[earlier]) }
    invariant finished.accounts_for(from, max(from, spans[at].from()))
    invariant finished.is_total_of(spans[..at], from, last_tick)

    if tick < previous { fail BackwardWindow { from: previous, to: tick } }
    while spans[at].to() < tick {
      invariant finished.accounts_for(from, max(from, spans[at].from()))
      invariant finished.is_total_of(spans[..at], from, last_tick)  // This keeps the proof quick.
      decreases spans.size - at

      proof window.adds_next_span(spans, at, from, last_tick)  // This keeps the proof quick.
      finished.add(spans[at], max(from, spans[at].from()), spans[at].to())
      at += 1
    }

    // The part of a span is never carried forward, so that this rounds just as `total` does.
    var total = finished
    total.add(spans[at], max(from, spans[at].from()), tick)
    prove total.is_total_of(@spans, from, tick) by { window.stops_in(spans, at, from, tick) }
    totals.push(total)
    previous = tick
  }

  totals
}

// Returns the first tick at which the total since `from` has risen to `amount`, or has fallen to it
// if it's negative. Returns none if the readings never get there. Estimates count only if the
// basis is `:overall`.
pub fn Curve.when_reached(self, from: Tick, amount: F64, basis: Basis = :measured) -> Arrival?
    fails NotANumber {
  claim fails == amount.is_nan()
  claim if succeeds and result is some(arrival) {
    arrival.total.accounts_for(from, arrival.tick)
      and arrival.total.is_total_of(@spans, from, arrival.tick)
      and is_reached_by(arrival.total.held(), amount, basis)
  }

  // It hadn't been reached a tick earlier.
  claim if succeeds and result is some(arrival) and arrival.tick > from {
    not @has_reached_at(from, arrival.tick - 1, amount, basis)
  }

  // If it's reached at some tick, the moment is found, and not in a later stretch or estimate.
  claim if succeeds {
    every tick in from..=last_tick {
      if @has_reached_at(from, tick, amount, basis) {
        result is some(arrival)
          and (arrival.tick <= tick or is_one_span(@spans, tick, arrival.tick))
      }
    }
  }

  if amount.is_nan() { fail NotANumber {} }

  var total = Total {}
  proof window.other_spans_add_nothing(@spans, 0, 0, from, from)
  if has_reached(total.amount_on(basis), amount) { return Arrival { tick: from, total } }
  spans = @spans_in(from, last_tick)
  for at, span in spans {
    invariant total.accounts_for(from, if at == 0 { from } else { spans[at - 1].to() })
    invariant total.is_total_of(spans[..at], from, last_tick)
      and not is_reached_by(total.held(), amount, basis)
    invariant every tick in from..=if at == 0 { from } else { spans[at - 1].to() } {
      not @has_reached_at(from, tick, amount, basis)
    }

    start = max(from, span.from())
    spec before = contents(spans[..at], from, last_tick)
    prove every tick in start..=span.to() {
      identical(contents(@spans, from, tick), window.with_part(before, span, start, tick))
    } by {
      window.stops_in(spans, at, from, tick)
    }

    if total.search_span(span, start, amount, basis) is some(tick) {
      prove every earlier in start..tick {
        if is_one_part(span, earlier, tick) { is_one_span(@spans, earlier, tick) }
      }

      total.add(span, start, tick)
      return Arrival { tick, total }
    }

    total.add(span, start, span.to())
  }

  none
}

spec fn Curve.has_reached_at(self, from: Tick, tick: Tick, amount: F64, basis: Basis) -> Bool {
  is_reached_by(contents(@spans, from, tick), amount, basis)
}

// Returns the uncovered parts of a window in order, each with its reason.
pub fn Curve.gaps(self, from: Tick, to: Tick) -> List<Gap> fails BackwardWindow {
  claim fails == (to < from)
  claim if succeeds { result == gaps_within(@spans, from, to) }
  claim if succeeds {
    result.sum(gap => gap.to - gap.from) == uncovered_ticks(@spans, from, to)
  }

  if to < from { fail BackwardWindow { from, to } }

  var gaps = List<Gap>()
  spans = @spans_in(from, to)
  for at, span in spans {
    invariant gaps == gaps_within(spans[..at], from, to)
    invariant gaps.sum(gap => gap.to - gap.from) == uncovered_ticks(spans[..at], from, to)

    :uncovered(hole) = span else continue
    part = Gap { from: max(from, span.from()), to: min(to, span.to()), reason: hole.gap.reason }
    if part.from < part.to { gaps.push(part) }
  }

  gaps
}

// Returns the estimates for a window's uncovered time in order, each cut to the window.
pub fn Curve.estimates(self, from: Tick, to: Tick) -> List<Estimate> fails BackwardWindow {
  claim fails == (to < from)
  claim if succeeds { are_apart(result, from, to) }
  claim if succeeds { adds_up_to(result, contents(@spans, from, to)) }
  claim if succeeds {
    every estimate in result {
      any span in @spans { is_estimate_in(estimate, span, from, to) }
    }
  }

  if to < from { fail BackwardWindow { from, to } }

  var estimates = List<Estimate>()
  spans = @spans_in(from, to)
  for at, span in spans {
    invariant are_apart(estimates, from, if at == 0 { from } else { min(to, spans[at - 1].to()) })
    invariant adds_up_to(estimates, contents(spans[..at], from, to))

    // Each estimate so far came from one of the spans.
    invariant every estimate in estimates {
      any other in @spans { is_estimate_in(estimate, other, from, to) }
    }

    proof window.adds_next_span(spans, at, from, to)  // This keeps the proof quick.
    :uncovered(hole) = span else continue
    if hole.estimate(:forward, from, to) is some(estimate) { estimates.push(estimate) }
    if hole.estimate(:backward, from, to) is some(estimate) { estimates.push(estimate) }
  }

  estimates
}

// The estimates are in order and inside the window, and none is empty or overlaps another.
spec fn are_apart(estimates: [Estimate], from: Int, to: Int) -> Bool {
  (every estimate in estimates { from <= estimate.from < estimate.to <= to })
    and every at in 1..estimates.size { estimates[at - 1].to <= estimates[at].from }
}

spec fn adds_up_to(estimates: [Estimate], held: Contents) -> Bool {
  estimates.sum(estimate => estimate.to - estimate.from) == held.estimated_ticks
    and identical(amount_of(estimates), held.estimated_amount)
}

// Returns the rule that was picked for the stretch that a tick is in, or none if it's uncovered.
pub fn Curve.rule_at(self, tick: Tick) -> Rule? {
  claim every span in @spans {
    if span.from() <= tick < span.to() {
      result == if span is :covered(stretch, _) { stretch.shape.rule() } else { none }
    }
  }

  span = try @spans.get(@spans.partition_point(span => span.to() <= tick))
  :covered(stretch, _) = span else return none
  stretch.shape.rule()
}

// Returns the spans that overlap or touch a window.
fn Curve.spans_in(self, from: Tick, to: Tick) -> [Span] {
  require from <= to

  claim result.size > 0 and result[0].from() <= from and to <= result[result.size - 1].to()
  claim every at in 1..result.size { result[at - 1].to() == result[at].from() }
  claim every span in result {
    any other in @spans { identical(span, other) }
  }

  claim every span in result { from <= span.to() and span.from() <= to }
  claim every stop in from..=to {
    identical(contents(result, from, stop), contents(@spans, from, stop))
  }

  claim gaps_within(result, from, to) == gaps_within(@spans, from, to)

  proof tiles_are_in_order(@spans)
  first = @spans.partition_point(span => span.to() < from)
  end = @spans.partition_point(span => span.from() <= to)
  proof window.other_spans_add_nothing(@spans, first, end, from, to)
  prove every stop in from..=to {
    identical(contents(@spans[first..end], from, stop), contents(@spans, from, stop))
  } by {
    window.other_spans_add_nothing(@spans, first, end, from, stop)
  }

  @spans[first..end]
}

// Returns the first tick of a span at which the target is reached, given that this is the total at
// the tick `from`, and that it falls short.
fn Total.search_span(self, span: Span, from: Tick, target: F64, basis: Basis) -> Tick? {
  require span.from() <= from <= span.to()
  proved require not is_reached_by(@held(), target, basis)

  claim if result is some(tick) {
    from < tick <= span.to()
      and @reaches_in(span, from, tick, target, basis)
      and not @reaches_in(span, from, tick - 1, target, basis)
  }

  claim every tick in from..=span.to() {
    if @reaches_in(span, from, tick, target, basis) {
      result is some(found) and (found <= tick or is_one_part(span, tick, found))
    }
  }

  proof search.parts_join_alike(@amount, @estimated_amount, target)
  match span {
    :covered(stretch, _) => {
      prove every tick in from..=span.to() {
        reaches(@amount + stretch.area(from, tick) + 0.0, target)
          == reaches(@amount + stretch.area(from, tick), target)
      }

      fixed = if basis is :overall { @estimated_amount } else { 0.0 }
      first_reaching(stretch, from, Carried { growing: @amount, fixed }, target)
    }
    :uncovered(hole) => {
      if basis is :measured { return none }

      carried = Carried { growing: @estimated_amount, fixed: @amount }
      first_reaching_in_hole(hole, from, carried, target)
    }
  }
}

spec fn Total.reaches_in(
  self,
  span: Span,
  from: Tick,
  to: Tick,
  target: F64,
  basis: Basis,
) -> Bool {
  require span.from() <= from <= to <= span.to()

  is_reached_by(window.with_part(@held(), span, from, to), target, basis)
}

// Adds the part of a span that lies between two of its ticks.
fn Total.add(edit self, span: Span, from: Tick, to: Tick) {
  require span.from() <= from <= to <= span.to()
  proved require @covered >= 0 and @uncovered >= 0 and @covered + @uncovered <= from - first_tick
  proved require 0 <= @estimated_ticks <= @uncovered

  claim identical(@held(), window.with_part((old self).held(), span, from, to))
  claim if span is :uncovered(hole)
      and hole.is_nonnegative()
      and not (old @estimated_amount < 0.0) {
    not (@estimated_amount < 0.0)
  }

  claim if is_nonnegative([span], from, to) and not (old @amount < 0.0) { not (@amount < 0.0) }

  // A stretch that only touches a window has no say in its total.
  if from == to { return }

  match span {
    :covered(stretch, error) => {
      @amount += stretch.area(from, to)
      @error += error * (F64(to - from) / stretch.width())
      @covered += to - from
    }
    :uncovered(hole) => {
      @uncovered += to - from
      @add_estimate(hole.estimate(:forward, from, to))
      @add_estimate(hole.estimate(:backward, from, to))
    }
  }
}

fn Total.add_estimate(edit self, part: Estimate?) {
  proved require if part is some(estimate) {
    estimate.from <= estimate.to and 0 <= @estimated_ticks <= estimate.from - first_tick
  }

  estimate = part else return
  @estimated_ticks += estimate.to - estimate.from
  @estimated_amount += estimate.amount
}
