test "a rock covers its ground from the round in which it appears" {
  rock = Rock { center: Vector { x: 100.0, y: 100.0 }, radius: 30.0, since: 2 }
  terrain = Terrain { rocks: [rock], trails: [] }
  beside = Vector { x: 135.0, y: 100.0 }
  expect terrain.is_open(beside, 1, 10.0) and terrain.is_open(beside, 2, 4.0)
  expect not terrain.is_open(beside, 2, 10.0)
}

test "a path widens as the meadow ages" {
  trail = Trail { heading: 0.0, offset: 100.0, sway: 0.0, phase: 0.0, since: 0 }
  terrain = Terrain { rocks: [], trails: [trail] }
  verge = Vector { x: 30.0, y: 620.0 }
  expect terrain.is_open(verge, 0, 0.0) and not terrain.is_open(verge, 6, 0.0)
}

test "a path covers the line that it's drawn along" (seed: u16, along: i8) {
  var rng = random.new(seed)
  terrain = Terrain(edit rng)
  for trail in terrain.trails {
    expect not terrain.is_open(trail.point(4.0 * F64(along)), trail.since, 0.0)
  }
}
