import areas { Curve, Reading, Tick }

type Magnitude = zero | tiniest | tiny | one | almost_one | huge | greatest

table rate_of(magnitude: Magnitude) -> F64 {
  :zero       => 0.0
  :tiniest    => 5e-324
  :tiny       => 1e-200
  :one        => 1.0
  :almost_one => 0.9999999999999999
  :huge       => 1e200
  :greatest   => 1e250
}

type Points = List<(Tick, Magnitude, Bool)> where it.size <= 12

test "extreme ticks and rates give finite answers" (
  points: Points,
  a: Tick,
  b: Tick,
  signed: Bool,
) {
  var readings = points.map(((tick, magnitude, is_negative)) => {
    Reading {
      tick,
      rate: if signed and is_negative { -rate_of(magnitude) } else { rate_of(magnitude) },
    }
  })

  readings.sort_by(reading => reading.tick)
  readings.dedup_by(reading => reading.tick)

  curve = Curve(readings, max_gap: Int.max_value())
  (from, to) = (min(a, b), max(a, b))
  total = curve.total(from, to)
  expect total.amount.is_finite() and total.error.is_finite() and total.error >= 0.0
  expect signed or total.amount >= 0.0

  // With ticks this fine, rounding can move the moment within its stretch.
  arrival = curve.when_reached(from, total.amount)
  stretch_end = readings.first_where(reading => reading.tick >= to)?.tick else to
  expect arrival is some(found) and found.tick <= stretch_end
  if arrival is some(found) and found.tick > from {
    expect found.total == curve.total(from, found.tick)
    earlier = curve.total(from, found.tick - 1).amount
    expect if total.amount < 0.0 { earlier > total.amount } else { earlier < total.amount }
  }
}
