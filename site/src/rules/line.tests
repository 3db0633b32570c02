import ./hands { stroke_of }

// How far the worst point has moved, once a copy has been saved and read again.
fn worst_slip(stroke: Stroke) -> F64 {
  points = json.decode<Line>(json.encode(Line.of(stroke))).points()
  expect points.size == stroke.points.size
  List.filled_by(points.size, i => points[i].distance_to(stroke.points[i])).max() else 0.0
}

test "a copy of any stroke in the meadow is true to about a hundredth of a unit" (
  places: List<(u16, u16)>,
) {
  trace = places.map(((x, y)) => Vector { x: F64(x), y: F64(y) } * (1000.0 / 65535.0))
  expect worst_slip(Stroke.of(trace) else return) < 0.011
}

test "a stroke with no height is copied, and so is one that goes far outside the meadow" {
  expect worst_slip(stroke_of([Vector { y: 7.0 }, Vector { x: 90.0, y: 7.0 }])) < 0.011
  expect worst_slip(stroke_of([Vector { x: -6000.0 }, Vector { x: 7000.0, y: 900.0 }])) < 0.11
}

test "the longest scribble's copy has little over 8,000 characters" {
  trace = List.filled_by(20_000, i => Vector.polar(400.0, F64(i)))
  expect json.encode(Line.of(stroke_of(trace))).size < 8200
}
