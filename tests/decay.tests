import areas { Curve }
import ./helpers { joined, sampled, series }

test "an unevenly sampled decay is exact in any window" {
  peak = each(80.0, -80.0)
  curve = sampled([0, 1, 7, 9, 20], t => peak * (-t / 4.0).exp())
  (from, to) = (each(0..=8), each(8..=20))
  exact = peak * 4.0 * ((-F64(from) / 4.0).exp() - (-F64(to) / 4.0).exp())
  expect curve.total(from, to).amount.is_near(exact, 1e-12)
  expect curve.rule_at(from) == :decay
}

test "three readings are enough to show a decay, and two aren't" {
  expect joined([(0, 100.0), (5, 10.0), (10, 1.0)]).rule_at(each(0, 5)) == :decay
  expect joined([(0, 100.0), (5, 10.0)]).rule_at(0) == :trapezoid
  readings = series([(0, 100.0), (5, 10.0), (10, 1.0)])
  expect Curve(readings, max_gap: 5, jumps: [7]).rule_at(0) == :trapezoid
}

test "a little noise doesn't hide a decay" {
  curve = joined([(0, 101.0), (10, 49.5), (20, 25.2), (30, 12.4), (40, 6.3)])
  expect curve.rule_at(each(0, 10, 20, 30)) == :decay
}

test "a decay has to fit ten times better than a line" {
  // Halfway from 100 to 25, a decay is at 50 and a line is at 62.5.
  expect joined([(0, 100.0), (1, each(48.62, 51.13)), (2, 25.0)]).rule_at(0) == :decay
  expect joined([(0, 100.0), (1, each(48.61, 51.14)), (2, 25.0)]).rule_at(0) == :parabola
}

// Returns the stretches that aren't decays, among ten readings that halve but for a stray one.
fn spoiled_by(stray: Int) -> List<Int> {
  curve = joined(List.filled_by(10, at => (at, if at == stray { 0.0 } else { 0.5.powi(at) })))
  List.filled_by(9, at => at).filter(at => curve.rule_at(at) != :decay)
}

test "a decay is judged by the stretch and one reading on each side" {
  expect spoiled_by(4) == [2, 3, 4, 5]
  expect spoiled_by(5) == [3, 4, 5, 6]
}

test "at either end of a run, a decay is judged by the nearest four readings" {
  expect spoiled_by(0) == [0, 1]
  expect spoiled_by(3) == [0, 1, 2, 3, 4]
  expect spoiled_by(6) == [4, 5, 6, 7, 8]
  expect spoiled_by(9) == [7, 8]
}

test "the far tail of a decay keeps its precision" {
  curve = sampled(List.filled_by(41, at => at * 5), t => (-t).exp())
  exact = (-190.0).exp() - (-200.0).exp()
  expect (curve.total(190, 200).amount / exact).is_near(1.0, 1e-12)
}

test "one tick of a long decay keeps its precision" {
  curve = sampled([0, 1 << 50, 1 << 51], t => (-t / 1e15).exp())
  expect curve.total(0, 1).amount.is_near(1.0, 1e-12)
}

test "each of a decay's readings has to shrink, however well the rest fit" {
  expect joined([(0, 100.0), (1, 99.9), (500, 10.0), (1000, 1.0)]).rule_at(500) == :decay
  expect joined([(0, 100.0), (1, 100.0), (500, 10.0), (1000, 1.0)]).rule_at(500) != :decay
}

test "other declines aren't taken for decays" {
  expect sampled([0, 1, 2, 3], t => 1000.0 - t).rule_at(1) == :trapezoid
  expect sampled([0, 1, 2], t => (3.0 - t) * (3.0 - t)).rule_at(1) == :parabola
  expect joined([(0, 1000.0), (1, 10.0), (2, 9.0), (3, 8.0)]).rule_at(each(0..3)) == :trapezoid
}

test "a parabola that resembles a decay is still a parabola" {
  expect sampled([0, 1, 2, 3], t => 20_000.0 - 200.0 * t + t * t).rule_at(1) == :parabola
}

test "growth, a fall to zero and a fall through zero aren't decays" {
  expect joined([(0, 1.0), (1, 2.0), (2, 4.0)]).rule_at(0) != :decay
  expect joined([(0, 100.0), (1, 1.0), (2, each(0.0, -0.01))]).rule_at(0) != :decay
}

test "a fall that's too steep for an F64 gets straight lines" {
  expect joined([(0, 1e250), (2, 1.0), (4, 1e-250)]).total(0, 4).amount == 1e250
}
