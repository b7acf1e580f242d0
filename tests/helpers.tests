import areas { Reading }

pub fn series(points: [(Int, F64)]) -> List<Reading> {
  points.map(((tick, rate)) => Reading { tick, rate })
}
