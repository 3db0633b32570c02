// The smallest upright box that holds some points.
import ./vector { Vector }

// These are its top left and bottom right corners.
pub data Bounds { low: Vector, high: Vector }

pub fn Bounds.at(point: Vector) -> Bounds { Bounds { low: point, high: point } }

pub fn Bounds.grown_to_hold(self, points: [Vector]) -> Bounds {
  var low = @low, high = @high
  for point in points {
    low = Vector { x: min(low.x, point.x), y: min(low.y, point.y) }
    high = Vector { x: max(high.x, point.x), y: max(high.y, point.y) }
  }

  Bounds { low, high }
}

expect Bounds.at(Vector { x: 1.0, y: 5.0 }).grown_to_hold([Vector { x: 4.0, y: 2.0 }])
  == Bounds { low: Vector { x: 1.0, y: 2.0 }, high: Vector { x: 4.0, y: 5.0 } }
