import math { tau }

// The angle that a remnant spans, which is a whole turn less the widest gap between its mushrooms.
fn span_of(ring: Ring) -> F64 {
  center = Vector.at(ring.circle.center)
  angles = ring.mushrooms.map(spot => (Vector.at(spot) - center).angle()).sorted()
  var widest_gap = angles[0] + tau - angles[angles.size - 1]
  for i in 1..angles.size { widest_gap = max(widest_gap, angles[i] - angles[i - 1]) }
  tau - widest_gap
}

// The center of the circle through three points, as a ruler and compass would find it.
fn circumcenter(a: Vector, b: Vector, c: Vector) -> Vector {
  (u, v) = (b - a, c - a)
  (uu, vv) = (u.x * u.x + u.y * u.y, v.x * v.x + v.y * v.y)
  a + Vector { x: v.y * uu - u.y * vv, y: u.x * vv - v.x * uu } / (2.0 * (u.x * v.y - u.y * v.x))
}

test "a number always grows the same meadow, and the next grows another" {
  expect sow(12) == sow(12)
  expect sow(12).meadow != sow(13).meadow
}

fn gives_back_its_circle(ring: Ring) -> Bool {
  points = ring.mushrooms.map(Vector.at)
  three_give_back(ring, points[0], points[points.size / 2], points[points.size - 1])
}

fn three_give_back(ring: Ring, a: Vector, b: Vector, c: Vector) -> Bool {
  center = circumcenter(a, b, c)
  radius = F64(ring.circle.radius)
  center.distance_to(Vector.at(ring.circle.center)) < 0.06 * radius
    and center.distance_to(a).is_near(radius, 0.06 * radius)
}

test "every meadow grows, its arcs narrow, and three mushrooms give each circle to within 6%" {
  set_time_limit(10m)
  for number in 1..=last_meadow {
    seasons = sow(number).meadow.seasons
    for round, season in seasons {
      for id, ring in season.rings {
        expect gives_back_its_circle(ring)
        if round > 0 { expect span_of(ring) < span_of(seasons[round - 1].rings[id]) }
      }
    }
  }
}

test "a ring that's picked as bare as it can be, from one end, still gives its circle to within 6%" (
  number: MeadowNumber,
  is_from_last: Bool,
) {
  for ring in sow(number).meadow.seasons.flat_map(season => season.rings) {
    var picks = List<Spot>()
    for spot in if is_from_last { ring.mushrooms.reversed() } else { ring.mushrooms } {
      if picks.size < 8 and ring.can_spare(picks + [spot]) { picks.push(spot) }
    }

    left = ring.without(picks).mushrooms.map(Vector.at)
    expect left.any(b => three_give_back(ring, left[0], b, left[left.size - 1]))
  }
}

test "no mushroom grows on a rock or a path" (number: MeadowNumber) {
  land = sow(number)
  for round, season in land.meadow.seasons {
    spots = season.rings.flat_map(ring => ring.mushrooms) + season.strays.map(stray => stray.spot)
    expect spots.all(spot => land.terrain.is_open(Vector.at(spot), round, 5.0))
  }
}

test "strays multiply as the meadow ages" {
  expect sow(1).meadow.seasons.map(season => season.strays.size) == [8, 12, 16, 20, 24, 28, 32]
}
