// Strokes for tests, drawn with faults of a known size.
import ./grid { Circle }
import ./stroke { Stroke }
import ./vector { Vector }

// `stretch` lengthens the axis at `tilt` degrees by that share of the radius, and shortens the
// other. `tremor` is the height of a ripple, as a share of the radius. `from` and `to` are degrees.
pub data Hand {
  center: Vector,
  radius: F64,
  stretch: F64 = 0.0,
  tilt: F64 = 0.0,
  tremor: F64 = 0.0,
  from: F64 = 0.0,
  to: F64 = 360.0,
}

pub fn circle(radius: F64, x: F64, y: F64) -> Hand { Hand { center: Vector { x, y }, radius } }

pub fn Hand.on(outline: Circle) -> Hand {
  Hand { center: Vector.at(outline.center), radius: F64(outline.radius) }
}

pub fn Hand.trace(self, steps: Size = 180) -> List<Vector> {
  List.filled_by(steps + 1, step => {
    angle = (@from + (@to - @from) * F64(step) / F64(steps)).to_radians()
    round = Vector.polar(@radius * (1.0 + @tremor * (9.0 * angle).sin()), angle)
    oval = Vector { x: round.x * (1.0 + @stretch), y: round.y * (1.0 - @stretch) }
    @center + oval.turned(@tilt.to_radians())
  })
}

pub fn Hand.stroke(self) -> Stroke { stroke_of(@trace()) }

pub fn stroke_of(trace: [Vector]) -> Stroke {
  Stroke.of(trace) else panic("the stroke is too short")
}
