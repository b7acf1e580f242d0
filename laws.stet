// The rules that compare one call with another. Callers can cite these in their own proofs, so
// their parameters are part of the package's interface. A law about how a curve is made takes the
// arguments of `Curve`, in the same order.
part of areas

// A running total is exactly the total of the window that ends at its tick.
pub proof fn running_totals_are_window_totals(curve: Curve, from: Tick, ticks: [Tick], at: Int) {
  require 0 <= at < ticks.size

  claim if curve.running_totals(from, ticks) returns totals {
    identical(totals[at], curve.total(from, ticks[at]))
  }
}

// An arrival holds exactly the total up to its tick, and the total a tick earlier falls short.
pub proof fn arrival_agrees_with_total(curve: Curve, from: Tick, amount: F64) {
  claim if curve.when_reached(from, amount) returns some(arrival) {
    identical(arrival.total, curve.total(from, arrival.tick))
      and (arrival.tick == from or not meets(curve.total(from, arrival.tick - 1).amount, amount))
  }

  claim if curve.when_reached(from, amount, :overall) returns some(arrival) {
    identical(arrival.total, curve.total(from, arrival.tick))
      and meets(arrival.total.overall(), amount)
      and (arrival.tick == from or not meets(curve.total(from, arrival.tick - 1).overall(), amount))
  }
}

// Between two breaks, a total is exactly what the readings that are kept there would give if they
// were the only ones. So nothing beyond a jump or an overlong gap can change its amount or its
// error.
pub proof fn no_rule_crosses_a_break(
  readings: [Reading],
  max_gap: MaxGap,
  jumps: [Tick],
  reach: Reach,
  decaying_tails: Bool,
  range: MeterRange,
  start: Int,
  end: Int,
  from: Tick,
  to: Tick,
) {
  spec series = meter.kept_series(readings, range, Jumps(jumps), max_gap)

  require is_valid(readings, jumps), is_run(series, start, end)

  spec run = series.readings[start..end]

  require run[0].tick <= from <= to <= run[run.size - 1].tick

  spec curve = Curve(readings, max_gap, jumps, reach, decaying_tails, range)
  spec alone = Curve(run, max_gap)
  claim is_valid(run, [])
  claim if curve succeeds and alone succeeds {
    identical(curve.total(from, to), alone.total(from, to))
  }

  prove is_valid(run, []) by {
    meter.marks_follow_their_readings(readings, range, readings.size)
  }

  if curve succeeds and alone succeeds {
    meter.no_range_keeps_all(run, [])

    // Both curves fit the same run, and so have the same spans there.
    prove is_run(meter.kept_series(run, meter.any_rate, Jumps([]), max_gap), 0, run.size)
    prove is_fitted(curve.spans[start + 1..end], run)  // This keeps the proof quick.
    prove is_fitted(alone.spans[1..run.size], run)     // So does this.
    prove identical(curve.spans[start + 1..end], alone.spans[1..run.size])
    tiles_are_in_order(curve.spans)
    window.other_spans_add_nothing(curve.spans, start + 1, end, from, to)
    window.other_spans_add_nothing(alone.spans, 1, run.size, from, to)
  }
}

// A window's listed estimates add up to its total's estimated ticks and amount.
pub proof fn estimates_agree_with_total(curve: Curve, from: Tick, to: Tick) {
  claim if curve.estimates(from, to) returns listed and curve.total(from, to) returns total {
    listed.sum(estimate => estimate.to - estimate.from) == total.estimated_ticks
      and identical(amount_of(listed), total.estimated_amount)
  }
}

// An estimate is within the reach of a kept reading, with no jump in between, and has no covered
// tick.
pub proof fn estimates_stay_near_their_readings(
  readings: [Reading],
  max_gap: MaxGap,
  jumps: [Tick],
  reach: Reach,
  decaying_tails: Bool,
  range: MeterRange,
  from: Tick,
  to: Tick,
) {
  spec curve = Curve(readings, max_gap, jumps, reach, decaying_tails, range)
  claim if curve succeeds and curve.estimates(from, to) returns listed {
    every estimate in listed {
      is_near_a_reading(estimate, readings, jumps, reach, range)
        and every tick in estimate.from..estimate.to { curve.rule_at(tick) is none }
    }
  }

  if curve succeeds {
    no_reading_changes_sides(readings, max_gap, jumps, reach, decaying_tails, range)
    prove every span in curve.spans {
      every estimate: Estimate {
        if is_estimate_in(estimate, span, from, to) {
          is_near_a_reading(estimate, readings, jumps, reach, range)
        }
      }
    }
  }
}

spec fn is_near_a_reading(
  estimate: Estimate,
  readings: [Reading],
  jumps: [Tick],
  reach: Int,
  range: MeterRange,
) -> Bool {
  source = estimate.reading_tick
  (any reading in readings { reading.tick == source and range.has(reading.rate) })
    and source - reach <= estimate.from
    and estimate.to <= source + reach
    and every jump in jumps {
      not (min(source, estimate.from) < jump < max(source, estimate.to))
    }
}

// This goes for a window's estimated amount, and for each estimate that it lists.
pub proof fn nonnegative_readings_give_no_negative_estimate(
  readings: [Reading],
  max_gap: MaxGap,
  jumps: [Tick],
  reach: Reach,
  decaying_tails: Bool,
  range: MeterRange,
  from: Tick,
  to: Tick,
) {
  require from <= to,
    every reading in readings { reading.rate >= 0.0 or not range.has(reading.rate) }

  spec curve = Curve(readings, max_gap, jumps, reach, decaying_tails, range)
  claim if curve succeeds {
    not (curve.total(from, to).estimated_amount < 0.0)
      and every estimate in curve.estimates(from, to) { not (estimate.amount < 0.0) }
  }

  if curve succeeds {
    no_reading_changes_sides(readings, max_gap, jumps, reach, decaying_tails, range)
    prove has_nonnegative_holes(curve.spans)
  }
}

// A curve with a reach measures just what the same curve without one does.
pub proof fn estimates_change_nothing_measured(
  readings: [Reading],
  max_gap: MaxGap,
  jumps: [Tick],
  reach: Reach,
  decaying_tails: Bool,
  range: MeterRange,
  from: Tick,
  to: Tick,
) {
  require from <= to

  spec curve = Curve(readings, max_gap, jumps, reach, decaying_tails, range)
  spec plain = Curve(readings, max_gap, jumps, range: range)
  claim if curve succeeds and plain succeeds {
    identical(
      Total { ..curve.total(from, to), estimated_ticks: 0, estimated_amount: 0.0 },
      plain.total(from, to),
    )
      and curve.gaps(from, to) == plain.gaps(from, to)
      and curve.rule_at(from) == plain.rule_at(from)
  }

  if curve succeeds and plain succeeds {
    rules_are_alike(curve, plain, from)
    window.measures_are_kept(curve.spans, plain.spans, from, to)
    window.empty_holes_add_nothing(plain.spans, from, to)
  }
}

proof fn rules_are_alike(curve: Curve, other: Curve, tick: Tick) {
  require are_measured_alike(curve.spans, other.spans)

  claim curve.rule_at(tick) == other.rule_at(tick)
}

// A curve lists just the readings that are beyond a limit, in order and once each.
pub proof fn readings_beyond_the_range_are_listed(
  readings: [Reading],
  max_gap: MaxGap,
  jumps: [Tick],
  reach: Reach,
  decaying_tails: Bool,
  range: MeterRange,
) {
  spec curve = Curve(readings, max_gap, jumps, reach, decaying_tails, range)
  claim if curve succeeds {
    listed = curve.left_out()
    (every at in listed { 0 <= at < readings.size })
      and (every next in 1..listed.size { listed[next - 1] < listed[next] })
      and every at, reading in readings {
        listed.has(at) == (reading.rate < range.lowest or reading.rate > range.highest)
      }
  }
}

// Changing rates that are left out to others that are left out gives the very same curve.
pub proof fn a_rate_that_is_left_out_has_no_say(
  readings: [Reading],
  others: [Reading],
  max_gap: MaxGap,
  jumps: [Tick],
  reach: Reach,
  decaying_tails: Bool,
  range: MeterRange,
) {
  require meter.differ_only_in_faults(readings, others, range)

  spec curve = Curve(readings, max_gap, jumps, reach, decaying_tails, range)
  spec other = Curve(others, max_gap, jumps, reach, decaying_tails, range)
  claim if curve succeeds and other succeeds { identical(curve, other) }

  meter.faults_are_left_out_alike(readings, others, range, readings.size)
}

// With no range, or one that has every reading, all are kept, and the curve is the very same.
pub proof fn a_range_with_every_reading_changes_nothing(
  readings: [Reading],
  max_gap: MaxGap,
  jumps: [Tick],
  reach: Reach,
  decaying_tails: Bool,
  range: MeterRange,
) {
  require every reading in readings { range.lowest <= reading.rate <= range.highest }

  spec curve = Curve(readings, max_gap, jumps, reach, decaying_tails, range)
  spec plain = Curve(readings, max_gap, jumps, reach, decaying_tails)
  claim if curve succeeds and plain succeeds {
    identical(curve, plain)
      and plain.left_out().is_empty()
      and identical(meter.kept(readings, meter.any_rate), readings)
  }

  meter.nothing_is_left_out(readings, range)
}

// Whatever is left out, each stretch and estimate comes from readings that the caller gave, that
// are in range, and that are on its own side of a jump at their tick.
pub proof fn no_reading_changes_sides(
  readings: [Reading],
  max_gap: MaxGap,
  jumps: [Tick],
  reach: Reach,
  decaying_tails: Bool,
  range: MeterRange,
) {
  spec curve = Curve(readings, max_gap, jumps, reach, decaying_tails, range)
  claim if curve succeeds {
    every span in curve.spans { is_from_its_own_side(span, readings, jumps, range) }
  }

  meter.marks_follow_their_readings(readings, range, readings.size)
}

spec fn is_from_its_own_side(
  span: Span,
  readings: [Reading],
  jumps: [Tick],
  range: MeterRange,
) -> Bool {
  match span {
    :covered(stretch, _) => {
      faces_forward(stretch.start, readings, range)
        and faces_backward(stretch.end, readings, jumps, range)
    }
    :uncovered(hole) => {
      start = Reading { tick: hole.gap.from, rate: hole.forward_rate }
      end = Reading { tick: hole.gap.to, rate: hole.backward_rate }
      (hole.forward_to == start.tick or faces_forward(start, readings, range))
        and (hole.backward_from == end.tick or faces_backward(end, readings, jumps, range))
    }
  }
}

spec fn faces_forward(reading: Reading, readings: [Reading], range: MeterRange) -> Bool {
  meter.is_given(reading, false, readings, range)
}

spec fn faces_backward(
  reading: Reading,
  readings: [Reading],
  jumps: [Tick],
  range: MeterRange,
) -> Bool {
  meter.is_given(reading, true, readings, range)
    or (meter.is_given(reading, false, readings, range) and not jumps.has(reading.tick))
}
