// The smooth oval that lies under a freehand stroke.
import json { Json }
import ./least_squares
import ./stroke { Stroke }
import ./vector { Vector }

// A stroke's size is its mean distance from its middle. Even the thinnest oval reaches only twice
// its own size, so a fit that reaches further than this has run far past the stroke.
const most_reach = 2.5

// A pointer that jitters can leave every point in one place, and a size of 0 can't be divided by.
const least_size = 1.0

// `long` and `short` are half of each axis, and `tilt` is the angle of the long one.
pub data Oval { center: Vector, long: F64, short: F64, tilt: F64 }
pub Oval is Json

// The radius of the circle that it was meant to be.
pub fn Oval.radius(self) -> F64 { (@long + @short) / 2.0 }

// How far its outline is from its center, in one direction.
pub fn Oval.reach(self, angle: F64) -> F64 {
  @long * @short / (@short * (angle - @tilt).cos()).hypot(@long * (angle - @tilt).sin())
}

// How far a point is from its outline, along the spoke from its center.
pub fn Oval.distance_to(self, point: Vector) -> F64 {
  spoke = point - @center
  (spoke.length() - @reach(spoke.angle())).abs()
}

pub fn Oval.under(stroke: Stroke) -> Oval {
  middle = stroke.centroid()
  size = max(least_size, stroke.mean(point => point.distance_to(middle)))

  // The sums are more accurate for points that are about one unit from the origin.
  unit = fit(stroke.points.map(point => (point - middle) / size)) else return spread_of(stroke)
  Oval {
    ..unit,
    center: middle + unit.center * size,
    long: unit.long * size,
    short: unit.short * size,
  }
}

// A scribble that's like no oval gets the one that spreads as far from its middle, each way.
fn spread_of(stroke: Stroke) -> Oval {
  center = stroke.centroid()
  across = stroke.mean(point => (point.x - center.x).powi(2))
  down = stroke.mean(point => (point.y - center.y).powi(2))
  slant = stroke.mean(point => (point.x - center.x) * (point.y - center.y))
  lean = Vector { x: across - down, y: 2.0 * slant }
  Oval {
    center,
    long: max(least_size * least_size, across + down + lean.length()).sqrt(),
    short: max(least_size * least_size, across + down - lean.length()).sqrt(),
    tilt: lean.angle() / 2.0,
  }
}

// Every ellipse can be written as x² + y² = p(x² - y²) + q(2xy) + dx + ey + f, which is linear in
// its five unknowns. Fitting them together means that a gap in the stroke doesn't pull the center.
fn fit(points: [Vector]) -> Oval? {
  rows = points.map(it => least_squares.Row {
    terms: [it.x * it.x - it.y * it.y, 2.0 * it.x * it.y, it.x, it.y, 1.0],
    target: it.x * it.x + it.y * it.y,
  })

  [p, q, d, e, f] = try least_squares.solve(rows, 5) else return none

  // From a skew of 1, the curve no longer closes.
  skew = p.hypot(q)
  if skew >= 1.0 { return none }

  center = Vector { x: (1.0 + p) * d + q * e, y: q * d + (1.0 - p) * e } / (2.0 - 2.0 * skew * skew)
  level = f + (center.x * d + center.y * e) / 2.0
  (long, short) = ((level / (1.0 - skew)).sqrt(), (level / (1.0 + skew)).sqrt())
  if long > most_reach { return none }
  Oval { center, long, short, tilt: q.atan2(p) / 2.0 }
}
