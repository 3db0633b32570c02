// A freehand stroke, and what can be measured about it.
import ./vector { Vector, turn_between }

// Anything shorter is a tap or a slip of the hand.
const shortest = 40.0

const spacing = 5.0
const most_points = 1500

// Rounding can leave a sum of turns just under a whole degree that the stroke did reach.
const degree_slack = 0.001

// A line straight through a point passes on neither side of it. So turns are measured about a point
// that's this far off, which is too little to use up the slack.
const nudge = Vector { x: 0.000001, y: 0.0000016180339887 }

// `trace` is where the pointer was seen. The points are evenly spaced along it, so a part that was
// drawn slowly counts no more than the rest.
pub type Stroke { pub readonly trace: List<Vector>, pub readonly points: List<Vector> }
  claim @points.size > 0

// Returns none if the pointer hardly moved.
pub fn Stroke.of(trace: [Vector]) -> Stroke? {
  length = length_of(trace)
  if length < shortest { return none }

  step = max(spacing, length / F64(most_points))
  var points: List<Vector> = [trace[0]]
  var walked = 0.0
  for i in 1..trace.size {
    leg = trace[i - 1].distance_to(trace[i])
    while F64(points.size) * step <= walked + leg {
      points.push(trace[i - 1].toward(trace[i], (F64(points.size) * step - walked) / leg))
    }

    walked += leg
  }

  Stroke { trace, points }
}

fn length_of(trace: [Vector]) -> F64 {
  var length = 0.0
  for i in 1..trace.size { length += trace[i - 1].distance_to(trace[i]) }
  length
}

pub fn Stroke.mean(self, measure: fn(Vector) -> F64) -> F64 {
  @points.sum(point => measure(point)) / F64(@points.size)
}

pub fn Stroke.centroid(self) -> Vector {
  Vector { x: @mean(point => point.x), y: @mean(point => point.y) }
}

// How many whole degrees it sweeps about a point, in one stretch that keeps `berth` away from it.
// Going back over the same ground adds nothing. This follows the trace, since the points stop short
// of its end and cut its corners.
pub fn Stroke.degrees_around(self, center: Vector, berth: F64 = 0.0) -> Int {
  pivot = center + nudge
  var turned = 0.0, least = 0.0, most = 0.0, widest = 0.0
  for i in 1..@trace.size {
    (from, to) = (@trace[i - 1], @trace[i])
    if center.distance_to_segment(from, to) < berth {
      least = turned
      most = turned
      continue
    }

    turned += turn_between((from - pivot).angle(), (to - pivot).angle())
    least = min(least, turned)
    most = max(most, turned)
    widest = max(widest, most - least)
  }

  (widest.to_degrees() + degree_slack).floor().to_int_clamped()
}

pub fn Stroke.distance_to(self, target: Vector) -> F64 {
  var nearest = F64.infinity()
  for point in @points { nearest = min(nearest, point.distance_to(target)) }
  nearest
}
