// The square of the meadow that's in view.
import ./bounds { Bounds }
import ./grid { meadow_size }
import ./outcome { Outcome }
import ./vector { Vector }

const whole_side = F64(meadow_size)

// A close-up is this many times as wide as its subject.
const roominess = 1.4

// By default, it shows the whole meadow.
pub data Camera { corner: Vector = Vector {}, side: F64 = whole_side }

// Frames a stroke and its ring, without looking past the meadow's edge.
pub fn Camera.close_on(outcome: Outcome) -> Camera {
  center = Vector.at(outcome.ring.circle.center)
  reach = Vector { x: 1.0, y: 1.0 } * F64(outcome.ring.circle.radius)
  around_ring = Bounds { low: center - reach, high: center + reach }
  Bounds { low, high } = around_ring.grown_to_hold(outcome.points)
  side = min(roominess * max(high.x - low.x, high.y - low.y), whole_side)
  x = ((low.x + high.x - side) / 2.0).clamp(0.0, whole_side - side)
  y = ((low.y + high.y - side) / 2.0).clamp(0.0, whole_side - side)
  Camera { corner: Vector { x, y }, side }
}

pub fn Camera.zoom(self) -> F64 { whole_side / @side }

pub fn Camera.toward(self, other: Camera, share: F64) -> Camera {
  Camera { corner: @corner.toward(other.corner, share), side: @side + (other.side - @side) * share }
}
