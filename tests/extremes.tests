import areas { Curve, MaxGap, Reach, Reading, Tick }
import ./helpers { first_tick, last_tick }

type Magnitude = zero | tiniest | tiny | one | almost_one | huge | greatest

table rate_of(magnitude: Magnitude) -> F64 {
  :zero       => 0.0
  :tiniest    => 5e-324
  :tiny       => 1e-200
  :one        => 1.0
  :almost_one => 0.9999999999999999
  :huge       => 1e200
  :greatest   => 1e250
}

type Points = List<(Tick, Magnitude, Bool)> where it.size <= 12

fn readings_at(points: Points, signed: Bool) -> List<Reading> {
  var readings = points.map(((tick, magnitude, is_negative)) => {
    Reading {
      tick,
      rate: if signed and is_negative { -rate_of(magnitude) } else { rate_of(magnitude) },
    }
  })

  readings.sort_by(reading => reading.tick)
  readings.dedup_by(reading => reading.tick)
  readings
}

test "extreme ticks and rates give finite answers" (
  points: Points,
  a: Tick,
  b: Tick,
  signed: Bool,
) {
  readings = readings_at(points, signed)
  curve = Curve(readings, max_gap: Int.max_value())
  (from, to) = (min(a, b), max(a, b))
  total = curve.total(from, to)
  expect total.amount.is_finite() and total.error.is_finite() and total.error >= 0.0
  expect signed or total.amount >= 0.0

  // With ticks this fine, rounding can move the moment within its stretch.
  arrival = curve.when_reached(from, total.amount)
  stretch_end = readings.first_where(reading => reading.tick >= to)?.tick else to
  expect arrival is some(found) and found.tick <= stretch_end
  if arrival is some(found) and found.tick > from {
    expect found.total == curve.total(from, found.tick)
    earlier = curve.total(from, found.tick - 1).amount
    expect if total.amount < 0.0 { earlier > total.amount } else { earlier < total.amount }
  }
}

test "extreme ticks, rates and reaches give finite estimates" (
  points: Points,
  max_gap: MaxGap,
  reach: Reach,
  a: Tick,
  b: Tick,
  signed: Bool,
) {
  // Sorting the rates from the greatest down makes tails.
  var readings = readings_at(points, signed)
  if each(false, true) {
    rates = readings.map(reading => reading.rate).sorted_by(rate => -rate.abs())
    for at, rate in rates { readings[at].rate = rate }
  }

  (widest, tails) = (each(max_gap, Int.max_value()), each(false, true))
  curve = Curve(readings, widest, reach: each(reach, Int.max_value()), decaying_tails: tails)
  (from, to) = (min(a, b), max(a, b))
  total = curve.total(from, to)
  expect total.estimated_amount.is_finite() and total.overall().is_finite()
  expect signed or curve.estimates(from, to).all(estimate => estimate.amount >= 0.0)

  // With ticks this fine, rounding can move the moment within its stretch or estimate.
  estimate = curve.estimates(first_tick, last_tick).first_where(part => part.from < to <= part.to)
  end = estimate?.to else readings.first_where(reading => reading.tick >= to)?.tick else to
  arrival = curve.when_reached(from, total.overall(), :overall)
  expect arrival is some(found) and found.tick <= end
  if arrival is some(found) and found.tick > from {
    expect found.total == curve.total(from, found.tick)
    earlier = curve.total(from, found.tick - 1).overall()
    expect if total.overall() < 0.0 { earlier > total.overall() } else { earlier < total.overall() }
  }
}
