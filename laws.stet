// The rules that compare one call with another.
part of areas

// A running total is exactly the total of the window that ends at its tick.
pub proof fn running_totals_are_window_totals(curve: Curve, from: Tick, ticks: [Tick], at: Int) {
  require 0 <= at < ticks.size

  claim if curve.running_totals(from, ticks) returns totals {
    identical(totals[at], curve.total(from, ticks[at]))
  }
}

// An arrival holds exactly the total up to its tick, and the total a tick earlier falls short.
pub proof fn arrival_agrees_with_total(curve: Curve, from: Tick, amount: F64) {
  claim if curve.when_reached(from, amount) returns some(arrival) {
    identical(arrival.total, curve.total(from, arrival.tick))
      and (arrival.tick == from or not reaches(curve.total(from, arrival.tick - 1).amount, amount))
  }

  claim if curve.when_reached(from, amount, :overall) returns some(arrival) {
    identical(arrival.total, curve.total(from, arrival.tick))
      and reaches(arrival.total.overall(), amount)
      and (arrival.tick == from
        or not reaches(curve.total(from, arrival.tick - 1).overall(), amount))
  }
}

// Between two breaks, a total is exactly what the readings there would give if they were the only
// ones. So nothing beyond a jump or an overlong gap can change its amount or its error.
pub proof fn no_rule_crosses_a_break(
  readings: [Reading],
  max_gap: MaxGap,
  jumps: [Tick],
  reach: Reach,
  decaying_tails: Bool,
  start: Int,
  end: Int,
  from: Tick,
  to: Tick,
) {
  require input.is_valid(readings, jumps), breaks.is_run(readings, start, end, jumps, max_gap)
  require readings[start].tick <= from <= to <= readings[end - 1].tick

  claim input.is_valid(readings[start..end], [])
  claim if Curve(readings, max_gap, jumps, reach, decaying_tails) returns whole
      and Curve(readings[start..end], max_gap) returns alone {
    identical(whole.total(from, to), alone.total(from, to))
  }

  if Curve(readings, max_gap, jumps, reach, decaying_tails) returns whole
      and Curve(readings[start..end], max_gap) returns alone {
    run = readings[start..end]
    prove breaks.is_run(run, 0, run.size, [], max_gap)
    prove identical(whole.spans[start + 1..end], alone.spans[1..run.size])
    timeline.tiles_are_in_order(whole.spans)
    timeline.other_spans_add_nothing(whole.spans, start + 1, end, from, to)
    timeline.other_spans_add_nothing(alone.spans, 1, run.size, from, to)
  }
}

// A window's listed estimates add up to its total's estimated ticks and amount.
pub proof fn estimates_agree_with_total(curve: Curve, from: Tick, to: Tick) {
  claim if curve.estimates(from, to) returns listed and curve.total(from, to) returns total {
    listed.sum(estimate => estimate.to - estimate.from) == total.estimated_ticks
      and identical(amount_of(listed), total.estimated_amount)
  }
}

// An estimate is within the reach of its reading, with no jump in between, and has no covered tick.
pub proof fn estimates_stay_near_their_readings(
  readings: [Reading],
  max_gap: MaxGap,
  jumps: [Tick],
  reach: Reach,
  decaying_tails: Bool,
  from: Tick,
  to: Tick,
) {
  claim if Curve(readings, max_gap, jumps, reach, decaying_tails) returns curve
      and curve.estimates(from, to) returns listed {
    every estimate in listed { is_near_a_reading(estimate, readings, jumps, reach) }
  }

  claim if Curve(readings, max_gap, jumps, reach, decaying_tails) returns curve
      and curve.estimates(from, to) returns listed {
    every estimate in listed {
      every tick in estimate.from..estimate.to { curve.rule_at(tick) is none }
    }
  }
}

spec fn is_near_a_reading(
  estimate: Estimate,
  readings: [Reading],
  jumps: [Tick],
  reach: Int,
) -> Bool {
  source = estimate.reading_tick
  (any reading in readings { reading.tick == source })
    and source - reach <= estimate.from
    and estimate.to <= source + reach
    and every jump in jumps {
      not (min(source, estimate.from) < jump < max(source, estimate.to))
    }
}

// This goes for a window's estimated amount, and for each estimate that it lists.
pub proof fn nonnegative_readings_give_no_negative_estimate(
  readings: [Reading],
  max_gap: MaxGap,
  jumps: [Tick],
  reach: Reach,
  decaying_tails: Bool,
  from: Tick,
  to: Tick,
) {
  require from <= to, every reading in readings { reading.rate >= 0.0 }

  claim if Curve(readings, max_gap, jumps, reach, decaying_tails) returns curve {
    not (curve.total(from, to).estimated_amount < 0.0)
      and every estimate in curve.estimates(from, to) { not (estimate.amount < 0.0) }
  }
}

// A curve with a reach measures just what the same curve without one does.
pub proof fn estimates_change_nothing_measured(
  readings: [Reading],
  max_gap: MaxGap,
  jumps: [Tick],
  reach: Reach,
  decaying_tails: Bool,
  from: Tick,
  to: Tick,
) {
  require from <= to

  claim if Curve(readings, max_gap, jumps, reach, decaying_tails) returns curve
      and Curve(readings, max_gap, jumps) returns plain {
    identical(
      Total { ..curve.total(from, to), estimated_ticks: 0, estimated_amount: 0.0 },
      plain.total(from, to),
    )
      and curve.gaps(from, to) == plain.gaps(from, to)
      and curve.rule_at(from) == plain.rule_at(from)
  }

  if Curve(readings, max_gap, jumps, reach, decaying_tails) returns curve
      and Curve(readings, max_gap, jumps) returns plain {
    timeline.measures_are_kept(curve.spans, plain.spans, from, to)
    timeline.empty_holes_add_nothing(plain.spans, from, to)
  }
}
