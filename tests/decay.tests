import areas { Curve }
import ./helpers { joined, sampled, series }

test "an unevenly sampled decay is exact in any window" {
  peak = each(80.0, -80.0)
  curve = sampled([0, 1, 7, 9, 20], t => peak * (-t / 4.0).exp())
  (from, to) = (each(0..=8), each(8..=20))
  exact = peak * 4.0 * ((-F64(from) / 4.0).exp() - (-F64(to) / 4.0).exp())
  expect curve.total(from, to).amount.is_near(exact, 1e-12)
  expect curve.rule_at(from) == :decay
}

test "three readings are enough to show a decay, and two aren't" {
  expect joined([(0, 100.0), (5, 10.0), (10, 1.0)]).rule_at(each(0, 5)) == :decay
  expect joined([(0, 100.0), (5, 10.0)]).rule_at(0) == :trapezoid
  readings = series([(0, 100.0), (5, 10.0), (10, 1.0)])
  expect Curve(readings, max_gap: 5, jumps: [7]).rule_at(0) == :trapezoid
}

test "a little noise doesn't hide a decay" {
  curve = joined([(0, 101.0), (10, 49.5), (20, 25.2), (30, 12.4), (40, 6.3)])
  expect curve.rule_at(each(0, 10, 20, 30)) == :decay
}

test "the far tail of a decay keeps its precision" {
  curve = sampled(List.filled_by(41, at => at * 5), t => (-t).exp())
  exact = (-190.0).exp() - (-200.0).exp()
  expect (curve.total(190, 200).amount / exact).is_near(1.0, 1e-12)
}

test "other declines aren't taken for decays" {
  expect sampled([0, 1, 2, 3], t => 1000.0 - t).rule_at(1) == :trapezoid
  expect sampled([0, 1, 2], t => (3.0 - t) * (3.0 - t)).rule_at(1) == :parabola
  expect joined([(0, 1000.0), (1, 10.0), (2, 9.0), (3, 8.0)]).rule_at(each(0..3)) == :trapezoid
}

test "a parabola that resembles a decay is still a parabola" {
  expect sampled([0, 1, 2, 3], t => 20_000.0 - 200.0 * t + t * t).rule_at(1) == :parabola
}

test "growth, a fall to zero and a fall through zero aren't decays" {
  expect joined([(0, 1.0), (1, 2.0), (2, 4.0)]).rule_at(0) != :decay
  expect joined([(0, 100.0), (1, 1.0), (2, each(0.0, -0.01))]).rule_at(0) != :decay
}

test "a fall that's too steep for an F64 gets straight lines" {
  expect joined([(0, 1e250), (2, 1.0), (4, 1e-250)]).total(0, 4).amount == 1e250
}
