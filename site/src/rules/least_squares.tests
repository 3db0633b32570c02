fn line_through(points: [(F64, F64)]) -> List<F64>? {
  solve(points.map(((x, y)) => Row { terms: [x, 1.0], target: y }), 2)
}

test "the best line through three points" {
  line = line_through([(0.0, 0.0), (1.0, 3.0), (2.0, 3.0)]) else panic("there's no line")
  expect line[0].is_near(1.5, 1e-9) and line[1].is_near(0.5, 1e-9)
}

test "points above one another give no slope" {
  expect line_through([(2.0, 0.0), (2.0, 3.0)]) is none
}
