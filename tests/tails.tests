import areas { Curve, Reach, Tick }
import ./helpers { expect_estimates, held, last_tick, series, tail, two_places }

// This goes from any of these readings to the end of time.
const endless = last_tick + 1

fn with_tails(points: [(Int, F64)], reach: Reach, jumps: [Tick] = []) -> Curve {
  Curve(series(points), max_gap: 100, jumps: jumps, reach: reach, decaying_tails: true)
}

const dose: List<(Int, F64)> = [(0, 80.0), (10, 40.0), (20, 20.0)]

test "a dose's whole tail is estimated" {
  sign = each(1.0, -1.0)
  curve = with_tails(dose.map(((tick, rate)) => (tick, sign * rate)), endless, jumps: [0])
  expect curve.total(0, 30).amount.is_near(sign * 865.62, two_places)
  expect_estimates(curve.estimates(0, 30), [tail(20, 30, sign * 144.27)])
  expect curve.total(30, 40).estimated_amount.is_near(sign * 72.13, two_places)

  whole = curve.total(-5, last_tick)
  expect whole.estimated_amount.is_near(sign * 288.54, two_places)
  expect whole.overall().is_near(sign * 1154.16, two_places)
  expect whole.estimated_ticks == last_tick - 20
}

test "an amount is reached in a tail, unless the whole tail falls short" {
  curve = with_tails(dose, endless, jumps: [0])
  expect curve.when_reached(0, 1100.0, :overall)?.tick == 45
  expect curve.when_reached(0, 1200.0, :overall) is none
}

test "a moment is found from a start inside a negative tail" {
  curve = with_tails([(0, -80.0), (10, -40.0), (20, -20.0)], 1000)
  expect curve.when_reached(25, -100.0, :overall) is some(arrival)
    and arrival.tick == 35
    and arrival.total.overall().is_near(-102.01, two_places)
  expect curve.when_reached(25, -205.0, :overall) is none
  expect curve.when_reached(25, -100.0) is none
}

test "without tails, a dose's last reading is held" {
  curve = Curve(series(dose), max_gap: 100, jumps: [0], reach: endless)
  expect curve.total(20, 30).estimated_amount == 200.0
}

test "a tail goes through the first and last of three readings, whatever their rules" {
  curve = with_tails([(0, 80.0), (10, 50.0), (20, 20.0)], 10)
  expect curve.rule_at(each(0, 10)) == :trapezoid
  expect_estimates(curve.estimates(-10, 30), [held(-10, 0, 0, 800.0), tail(20, 30, 144.27)])
}

test "a run that doesn't end by dying away has no tail" {
  (a, b, c) = each(
    (80.0, 20.0, 20.0),
    (80.0, 80.0, 20.0),
    (80.0, 50.0, 0.0),
    (80.0, 50.0, -20.0),
    (20.0, 50.0, 80.0),
    (-20.0, -50.0, -80.0),
  )

  expect with_tails([(0, a), (10, b), (20, c)], 10).estimates(0, 30) == []
}

test "a tail needs three readings of one run" {
  expect with_tails([(0, 80.0), (10, 50.0), (20, 20.0)], 10, jumps: [5]).estimates(20, 30) == []
  expect with_tails([(-200, 80.0), (10, 50.0), (20, 20.0)], 10).estimates(20, 30) == []
  expect with_tails([(10, 80.0), (10, 50.0), (20, 20.0)], 10, jumps: [10]).estimates(20, 30) == []
}

test "a tail stops at a jump, or at the middle of an overlong gap" {
  points = dose + [(221, 1.0)]
  expect with_tails(points, 999).estimates(0, 221).map(part => part.to) == [121, 221]
  expect with_tails(points, 999, jumps: [30]).estimates(0, 221).map(part => part.to) == [30, 221]
}

test "a backward estimate doesn't take the half of a gap that has no tail" {
  expect with_tails([(0, 1.0), (201, 2.0)], 999).estimates(0, 201) == [held(101, 201, 201, 200.0)]
}

test "readings that barely fall give a huge tail, which only the reach limits" {
  noise = [(0, 10.02), (60, 10.01), (120, 10.0)]
  whole = with_tails(noise, endless).total(0, last_tick)
  expect whole.amount.is_near(1201.0, 0.5) and whole.estimated_amount.is_near(600_600.0, 0.5)
  expect with_tails(noise, 60).total(0, last_tick).estimated_amount.is_near(600.0, 0.5)
}

test "a tail keeps its precision when its readings barely fall" {
  step = 2.0.powi(-51)
  curve = with_tails([(0, 3.0 + 2.0 * step), (1, 3.0 + step), (2, 3.0)], Int.max_value())
  expect curve.total(2, 12).estimated_amount.is_near(30.0, 1e-10)
  expect (curve.total(2, last_tick).estimated_amount * step).is_near(9.0, 1e-10)
}

test "a tail is found when the ratio of its readings overflows" {
  curve = with_tails([(0, 1e200), (1, 1.0), (2, 1e-200)], Int.max_value())
  expect (curve.total(2, last_tick).estimated_amount * 1e200 * 1e200.ln()).is_near(1.0, 1e-10)
}
