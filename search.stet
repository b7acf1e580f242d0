// Finds the moment at which a running total meets a target.
import ./bisection { bisect }
import ./hole { Direction, Estimate, Hole }
import ./readings { Tick, last_tick }
import ./span { Span, is_tiled }
import ./stretch { Stretch, is_part_of }
import ./total { Basis, Total }
import ./window { Contents, contents, plus, plus_hole, spans_in, with_part }

// When an amount was reached, and the total up to then. If that has uncovered ticks, the real
// moment may have been another, since nothing was measured for them.
pub data Arrival { tick: Tick, total: Total }

// Returns the first tick at which the total since `from` meets a target, and the total then.
pub fn find_arrival(spans: [Span], from: Tick, target: F64, basis: Basis) -> Arrival? {
  proved require is_tiled(spans)

  claim if result is some(arrival) { is_arrival(arrival, spans, from, target, basis) }
  claim misses_nothing(result, spans, from, target, basis)

  var total = Total {}
  proof window.other_spans_add_nothing(spans, 0, 0, from, from)
  if has_met(total.amount_on(basis), target) { return Arrival { tick: from, total } }
  ahead = spans_in(spans, from, last_tick)
  for at, span in ahead {
    invariant total.accounts_for(from, if at == 0 { from } else { ahead[at - 1].to() })
    invariant total.is_total_of(ahead[..at], from, last_tick)
      and not is_met_by(total.contents(), target, basis)
    invariant every tick in from..=if at == 0 { from } else { ahead[at - 1].to() } {
      not is_met_at(spans, from, tick, target, basis)
    }

    start = max(from, span.from())
    spec before = contents(ahead[..at], from, last_tick)
    prove every tick in start..=span.to() {
      identical(contents(spans, from, tick), with_part(before, span, start, tick))
    } by {
      window.stops_in(ahead, at, from, tick)
    }

    if moment_in_span(total, span, start, target, basis) is some(tick) {
      total.add(span, start, tick)
      return Arrival { tick, total }
    }

    proof window.adds_next_span(ahead, at, from, last_tick)  // This keeps the proof quick.
    total.add(span, start, span.to())
  }

  none
}

// Returns the first tick of a span at which the target is met, given the total at the tick
// `from`, which falls short.
fn moment_in_span(total: Total, span: Span, from: Tick, target: F64, basis: Basis) -> Tick? {
  require span.from() <= from <= span.to()
  proved require not is_met_by(total.contents(), target, basis)

  claim if result is some(tick) {
    from < tick <= span.to()
      and meets_in_span(total, span, from, tick, target, basis)
      and not meets_in_span(total, span, from, tick - 1, target, basis)
  }

  claim every tick in from..=span.to() {
    if meets_in_span(total, span, from, tick, target, basis) {
      result is some(found) and (found <= tick or is_one_part(span, tick, found))
    }
  }

  proof parts_join_alike(total.amount, total.estimated_amount, target)
  match span {
    :covered(stretch, _) => {
      prove every tick in from..=span.to() {
        meets(total.amount + stretch.area(from, tick) + 0.0, target)
          == meets(total.amount + stretch.area(from, tick), target)
      }

      fixed = if basis is :overall { total.estimated_amount } else { 0.0 }
      moment_in_stretch(stretch, from, Carried { growing: total.amount, fixed }, target)
    }
    :uncovered(hole) => {
      if basis is :measured { return none }

      carried = Carried { growing: total.estimated_amount, fixed: total.amount }
      moment_in_hole(hole, from, carried, target)
    }
  }
}

// In a hole, only the estimates add to the total.
fn moment_in_hole(hole: Hole, from: Tick, carried: Carried, target: F64) -> Tick? {
  require hole.gap.from <= from <= hole.gap.to
  proved require not meets(carried.sum(), target)

  claim if result is some(tick) {
    from < tick <= hole.gap.to
      and meets_in_hole(hole, from, tick, carried, target)
      and not meets_in_hole(hole, from, tick - 1, carried, target)
  }

  claim every tick in from..=hole.gap.to {
    if meets_in_hole(hole, from, tick, carried, target) {
      result is some(found) and (found <= tick or is_one_part(:uncovered(hole), tick, found))
    }
  }

  if moment_in_estimate(hole, :forward, from, carried, target) is some(tick) { return tick }

  var later = carried
  if hole.estimate(:forward, from, hole.gap.to) is some(estimate) {
    later.growing += estimate.amount
  }

  moment_in_estimate(hole, :backward, from, later, target)
}

fn moment_in_estimate(
  hole: Hole,
  direction: Direction,
  from: Tick,
  carried: Carried,
  target: F64,
) -> Tick? {
  proved require not meets(carried.sum(), target)

  claim if result is some(tick) {
    hole.stretch(direction) is some(stretch)
      and max(from, stretch.start.tick) < tick <= stretch.end.tick
      and meets_with(carried, hole.estimate(direction, from, tick), target)
      and not meets_with(carried, hole.estimate(direction, from, tick - 1), target)
  }

  claim if result is none {
    every tick in from..=hole.gap.to {
      not meets_with(carried, hole.estimate(direction, from, tick), target)
    }
  }

  stretch = try hole.stretch(direction)
  if from >= stretch.end.tick { return none }
  moment_in_stretch(stretch, max(from, stretch.start.tick), carried, target)
}

// Returns the first tick of a stretch at which the target is met, given that the total stands
// at `carried` at the tick `from`, and that this falls short.
fn moment_in_stretch(stretch: Stretch, from: Tick, carried: Carried, target: F64) -> Tick? {
  require stretch.start.tick <= from <= stretch.end.tick
  proved require not meets(carried.sum(), target)

  claim if result is some(tick) {
    from < tick <= stretch.end.tick
      and meets(carried.plus(stretch.area(from, tick)), target)
      and (tick - 1 == from or not meets(carried.plus(stretch.area(from, tick - 1)), target))
  }

  claim if result is none {
    every tick in from + 1..=stretch.end.tick {
      not meets(carried.plus(stretch.area(from, tick)), target)
    }
  }

  if from == stretch.end.tick { return none }

  // The total may pass the target and come back, but only by turning where the rate changes sign.
  // So it moves one way between these stops.
  (before_turn, after_turn) = stretch.ticks_around_turn(from)
  var low = from
  for stop in [before_turn, after_turn, stretch.end.tick] {
    if stop <= low { continue }
    if has_met(carried.plus(stretch.area(from, stop)), target) {
      return bisect(low, stop, tick => has_met(carried.plus(stretch.area(from, tick)), target))
    }

    low = stop
  }

  prove every tick in from + 1..=stretch.end.tick {
    not meets(carried.plus(stretch.area(from, tick)), target)
  } by {
    stretch.part_is_within_a_stop(from, tick)
    spec part = stretch.area(from, tick)
    part_falls_short(carried, part, stretch.area(from, before_turn), target)
    part_falls_short(carried, part, stretch.area(from, after_turn), target)
    part_falls_short(carried, part, stretch.area(from, stretch.end.tick), target)
  }

  none
}

fn has_met(total: F64, target: F64) -> Bool {
  claim result == meets(total, target)

  if target < 0.0 { total <= target } else { total >= target }
}

// A total in two parts. A stretch adds to just one of them, and they're joined afterward, so that a
// search rounds just as an overall amount does.
data Carried { growing: F64, fixed: F64 = 0.0 }

fn Carried.sum(self) -> F64 { @growing + @fixed }

fn Carried.plus(self, area: F64) -> F64 { (@growing + area) + @fixed }

// The arrival holds the total up to its tick. That has met the target, and a tick earlier it
// hadn't.
pub spec fn is_arrival(
  arrival: Arrival,
  spans: [Span],
  from: Tick,
  target: F64,
  basis: Basis,
) -> Bool {
  arrival.total.accounts_for(from, arrival.tick)
    and arrival.total.is_total_of(spans, from, arrival.tick)
    and is_met_by(arrival.total.contents(), target, basis)
    and (arrival.tick == from or not is_met_at(spans, from, arrival.tick - 1, target, basis))
}

// If the target is met at some tick, a moment is found, and not in a later stretch or estimate.
pub spec fn misses_nothing(
  found: Arrival?,
  spans: [Span],
  from: Tick,
  target: F64,
  basis: Basis,
) -> Bool {
  every tick in from..=last_tick {
    if is_met_at(spans, from, tick, target, basis) {
      found is some(arrival) and (arrival.tick <= tick or is_one_span(spans, tick, arrival.tick))
    }
  }
}

// A total starts at zero, so it rises to a positive target and falls to a negative one.
pub spec fn meets(total: F64, target: F64) -> Bool {
  0.0 <= target <= total or (total <= target and target < 0.0)
}

spec fn is_met_by(inside: Contents, amount: F64, basis: Basis) -> Bool {
  meets(
    if basis is :overall { inside.amount + inside.estimated_amount } else { inside.amount },
    amount,
  )
}

spec fn is_met_at(spans: [Span], from: Tick, tick: Tick, target: F64, basis: Basis) -> Bool {
  is_met_by(contents(spans, from, tick), target, basis)
}

spec fn meets_in_span(
  total: Total,
  span: Span,
  from: Tick,
  to: Tick,
  target: F64,
  basis: Basis,
) -> Bool {
  require span.from() <= from <= to <= span.to()

  is_met_by(with_part(total.contents(), span, from, to), target, basis)
}

spec fn meets_in_hole(hole: Hole, from: Tick, to: Tick, carried: Carried, target: F64) -> Bool {
  meets(plus_hole(carried.growing, hole, from, to) + carried.fixed, target)
}

spec fn meets_with(carried: Carried, part: Estimate?, target: F64) -> Bool {
  meets(plus(carried.growing, part) + carried.fixed, target)
}

// No reading, and no end of an estimate, lies from one tick up to just before a later one.
spec fn is_one_span(spans: [Span], from: Int, to: Int) -> Bool {
  any span in spans { is_one_part(span, from, to) }
}

spec fn is_one_part(span: Span, from: Int, to: Int) -> Bool {
  match span {
    :covered(_, _) => span.from() < from and to <= span.to()
    :uncovered(hole) => {
      (span.from() < from and to <= hole.forward_to)
        or (hole.backward_from < from and to <= span.to())
    }
  }
}

proof fn part_falls_short(carried: Carried, part: F64, whole: F64, target: F64) {
  claim if is_part_of(part, whole)
      and not meets(carried.sum(), target)
      and not meets(carried.plus(whole), target) {
    not meets(carried.plus(part), target)
  }
}

// A search may join a total's two parts in either order, or add a part that's zero.
proof fn parts_join_alike(measured: F64, estimated: F64, target: F64) {
  claim meets(estimated + measured, target) == meets(measured + estimated, target)
  claim meets(measured + 0.0, target) == meets(measured, target)
}
