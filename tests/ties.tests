// A meter's readings are round numbers, so they often land exactly on the edge between two rules.
import ./helpers { joined }

test "decimal readings in a straight line get trapezoids" {
  curve = joined([(0, 0.2), (10, 0.3), (20, 0.4), (30, 3.0)])
  expect curve.total(10, 20).amount.is_near(3.5, 1e-12)
  expect curve.rule_at(each(0, 10)) == :trapezoid
}

test "a straight decline that's small beside its rates isn't a decay" {
  curve = joined([(0, 100_000_000.3), (1, 100_000_000.2), (2, 100_000_000.1)])
  expect curve.rule_at(each(0, 1)) == :trapezoid
}

test "a parabola that starts from rest is kept" {
  curve = joined([(0, 0.0), (10, 1.0), (30, 9.0)])
  expect curve.total(0, 30).amount.is_near(90.0, 1e-10)
  expect curve.rule_at(each(0, 10)) == :parabola
}

test "a decay that fits exactly ten times better than a line isn't picked" {
  expect joined([(0, 50.0), (10, 19.0), (20, 8.0)]).rule_at(0) == :parabola
  expect joined([(0, 5.0), (10, 1.9), (20, 0.8)]).rule_at(0) == :parabola
}

test "a decay that fits exactly as well as a parabola is picked" {
  unit = each(1.0, 10.0, 100.0, 1000.0)
  curve = joined([(0, 72.0 / unit), (1, 37.0 / unit), (2, 17.0 / unit), (3, 9.0 / unit)])
  expect curve.rule_at(1) == :decay
}
