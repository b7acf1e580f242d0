// The rules that compare one call with another.
part of areas

// A running total is exactly the total of the window that ends at its tick.
pub proof fn running_totals_are_window_totals(curve: Curve, from: Tick, ticks: [Tick], at: Int) {
  require 0 <= at < ticks.size

  claim if curve.running_totals(from, ticks) returns totals {
    identical(totals[at], curve.total(from, ticks[at]))
  }
}
