// The rules that compare one call with another.
part of areas

// A running total is exactly the total of the window that ends at its tick.
pub proof fn running_totals_are_window_totals(curve: Curve, from: Tick, ticks: [Tick], at: Int) {
  require 0 <= at < ticks.size

  claim if curve.running_totals(from, ticks) returns totals {
    identical(totals[at], curve.total(from, ticks[at]))
  }
}

// An arrival holds exactly the total up to its tick, and the total a tick earlier falls short.
pub proof fn arrival_agrees_with_total(curve: Curve, from: Tick, amount: F64) {
  claim if curve.when_reached(from, amount) returns some(arrival) {
    identical(arrival.total, curve.total(from, arrival.tick))
      and (arrival.tick == from or not reaches(curve.total(from, arrival.tick - 1).amount, amount))
  }
}

// Between two breaks, a total is exactly what the readings there would give if they were the only
// ones. So nothing beyond a jump or an overlong gap can change its amount or its error.
pub proof fn no_rule_crosses_a_break(
  readings: [Reading],
  max_gap: MaxGap,
  jumps: [Tick],
  start: Int,
  end: Int,
  from: Tick,
  to: Tick,
) {
  require input.is_valid(readings, jumps), breaks.is_run(readings, start, end, jumps, max_gap)
  require readings[start].tick <= from <= to <= readings[end - 1].tick

  claim input.is_valid(readings[start..end], [])
  claim if Curve(readings, max_gap, jumps) returns whole
      and Curve(readings[start..end], max_gap) returns alone {
    identical(whole.total(from, to), alone.total(from, to))
  }

  if Curve(readings, max_gap, jumps) returns whole
      and Curve(readings[start..end], max_gap) returns alone {
    run = readings[start..end]
    prove breaks.is_run(run, 0, run.size, [], max_gap)
    prove identical(whole.spans[start + 1..end], alone.spans[1..run.size])
    timeline.tiles_are_in_order(whole.spans)
    timeline.other_spans_add_nothing(whole.spans, start + 1, end, from, to)
    timeline.other_spans_add_nothing(alone.spans, 1, run.size, from, to)
  }
}
