import ./hands { Hand, stroke_of }

const center = Vector { x: 400.0, y: 300.0 }
const hand = Hand { center, radius: 200.0 }

test "a tap isn't a stroke" {
  expect Stroke.of([]) is none
  expect Stroke.of([center]) is none
  expect Stroke.of([center, center + Vector { x: 39.0 }]) is none
}

test "the points are evenly spaced, however the hand sped up or rested" {
  stroke = stroke_of([0.0, 1.0, 1.0, 1.0, 2.0, 33.0, 42.0].map(x => Vector { x }))
  expect stroke.points.size == 9
  for i, point in stroke.points { expect point.x.is_near(5.0 * F64(i), 1e-9) }
}

test "a very long scribble is thinned out" {
  expect stroke_of(Hand { ..hand, to: 36000.0 }.trace(steps: 5000)).points.size <= 1501
}

test "travel is measured in either direction, from any start" {
  from = each(0.0, 100.0, 170.0, -95.0)
  sweep = each(90.0, -90.0, 300.0, -300.0, 400.0)
  degrees = Hand { ..hand, from, to: from + sweep }.stroke().degrees_around(center)
  expect F64(degrees) == sweep.abs()
}

test "going back and forth over half a circle is still half a circle" {
  there = Hand { ..hand, to: 180.0 }.trace()
  expect stroke_of(there + there.reversed() + there).degrees_around(center) == 180
}

// A straight move of the pointer, which turns that far about the center and ends that far from it.
data Move { degrees: Int, distance: Int } where -170 <= degrees <= 170 and 5 <= distance <= 700

test "travel is the widest angle between any two moments of a stroke" (moves: List<Move>) {
  var bearings: List<Int> = [0]
  var trace: List<Vector> = [center + Vector { x: 200.0 }]
  for move in moves {
    bearing = bearings[bearings.size - 1] + move.degrees
    bearings.push(bearing)
    trace.push(center + Vector.polar(F64(move.distance), F64(bearing).to_radians()))
  }

  stroke = Stroke.of(trace) else return
  expect stroke.degrees_around(center) == bearings.flat_map(a => bearings.map(b => a - b)).max()
}

test "a stroke that doubles back is measured to where it turned" {
  there = Hand { ..hand, to: 270.0 }.trace()
  expect stroke_of(there + there.reversed()).degrees_around(center) == 270
}

// Each pass used to be half a turn the same way, so that two of them made a whole ring.
test "going back and forth along a line through the center is only half a turn" {
  (x, y) = each((100.0, 0.0), (-100.0, 0.0), (0.0, 100.0), (70.1, 70.1), (30.3, -90.9))
  shares: List<F64> = each([-1.0, 1.0, -1.0, 1.0], [-1.0, 0.0, 1.0, 0.3, -0.7, 0.9, 0.0, -1.0])
  line = stroke_of(shares.map(share => center + Vector { x, y } * share))
  expect line.degrees_around(center) == 180
}

test "a loop doesn't travel around a point outside it" {
  // From twice its radius away, a circle fills 60 degrees.
  expect hand.stroke().degrees_around(Vector { x: 800.0, y: 300.0 }) == 60
}
