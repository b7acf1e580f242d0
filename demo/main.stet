// A morning at a water meter. Ticks are minutes, and rates are liters a minute.
import areas { Curve, Reading }

const log: List<(Int, F64)> = [
  // Demand rises and levels off.
  (0, 2.0),
  (7, 5.1),
  (18, 8.3),
  (30, 9.6),
  (41, 9.2),
  // The pump stops at minute 50, and the pipe drains. The meter has the rate on both sides.
  (50, 8.0),
  (50, 4.0),
  (56, 2.2),
  (67, 0.73),
  (80, 0.2),
  // The logger is off for 40 minutes. Then there's a short draw.
  (120, 0.0),
  (130, 0.0),
  (138, 6.0),
  (150, 6.0),
]

fn main() {
  readings = log.map(((tick, rate)) => Reading { tick, rate })
  curve = Curve(readings, max_gap: 15, jumps: [50])

  total = curve.total(0, 180)
  Console.print("{total.amount.to_fixed(1)} liters, give or take {total.error.to_fixed(1)}")
  Console.print("{total.covered} minutes covered, {total.uncovered} uncovered")
  for gap in curve.gaps(0, 180) { Console.print("  {gap.from} to {gap.to}: {gap.reason.name}") }

  Console.print("Running total:")
  minutes: List<areas.Tick> = [30, 60, 90, 120, 150]
  for at, so_far in curve.running_totals(0, minutes) {
    rule = curve.rule_at(minutes[at] - 1)?.name else "uncovered"
    Console.print("  minute {minutes[at]}: {so_far.amount.to_fixed(1)} ({rule})")
  }

  if curve.when_reached(0, 400.0) is some(arrival) {
    Console.print("400 liters had passed by minute {arrival.tick}")
  }
}
