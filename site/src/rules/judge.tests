import ./hands { Hand, circle, stroke_of }
import ./meadow { Round }
import ./samples { sample_ring, sample_rings }
import ./sowing { MeadowNumber, sow }

type Bearing = Int where 0 <= it < 360
type Sweep = Int where 120 <= it <= 400
type Radius = Int where 100 <= it <= 350

test "a stroke counts from three quarters of the way around" {
  rings = sample_rings(100)
  hand = Hand.on(rings[4].circle)
  expect ring_to_score(Hand { ..hand, to: 274.0 }.stroke(), rings).id == 4
  expect ring_to_score(Hand { ..hand, to: -274.0 }.stroke(), rings).id == 4
  expect ring_to_score(Hand { ..hand, to: 269.5 }.stroke(), rings) fails Refusal.stopped_short(269)
}

// This was refused as 268 degrees while travel was measured on the evenly spaced points.
test "an arc of 271 degrees counts in the first year of meadow 42" {
  rings = sow(42).meadow.seasons[0].rings
  stroke = Hand { center: Vector { x: 658.0, y: 354.0 }, radius: 111.0, to: 271.0 }.stroke()
  expect ring_to_score(stroke, rings).id == 3 and travel(stroke, rings[3]) == 271
}

test "270 degrees count and 269.99 don't, on a ring of any size, in either direction" {
  (from, way) = (each(0.0, 100.0, 180.0, -37.5), each(1.0, -1.0))
  for radius in 50..=500 {
    rings = [sample_ring(0, 500, 500, radius)]
    hand = Hand { ..Hand.on(rings[0].circle), from }
    expect ring_to_score(Hand { ..hand, to: from + way * 270.0 }.stroke(), rings) succeeds
    expect ring_to_score(
      Hand { ..hand, to: from + way * 269.99 }.stroke(),
      rings,
    ) fails Refusal.stopped_short(269)
  }
}

test "a loop drawn about the mushrooms themselves doesn't count" {
  lasso = circle(90.0, 590.0, 590.0)
  expect ring_to_score(lasso.stroke(), sample_rings(100)) fails Refusal.beside_center
}

test "a stroke beside the center is only called a loop if it nearly closes" {
  lasso = circle(90.0, 590.0, 590.0)
  rings = sample_rings(100)
  expect ring_to_score(Hand { ..lasso, to: 345.0 }.stroke(), rings) fails Refusal.beside_center
  expect ring_to_score(Hand { ..lasso, to: 330.0 }.stroke(), rings) fails Refusal.stopped_short(_)
}

test "a straight line past the center doesn't count" {
  (y, degrees) = each((501.0, 0), (530.0, 146))
  line = stroke_of([Vector { x: 400.0, y }, Vector { x: 600.0, y }])
  expect ring_to_score(line, sample_rings(100)) fails Refusal.stopped_short(degrees)
}

test "travel counts from a quarter of the radius out" (radius: Radius) {
  rings = [sample_ring(0, 500, 500, radius)]
  exact = Hand.on(rings[0].circle)
  expect ring_to_score(Hand { ..exact, radius: 0.251 * exact.radius }.stroke(), rings) succeeds
  expect ring_to_score(
    Hand { ..exact, radius: 0.249 * exact.radius }.stroke(),
    rings,
  ) fails Refusal.near_center
}

test "two halves that are joined through the center aren't a whole ring" {
  rings = [sample_ring(0, 500, 500, 200)]
  exact = Hand.on(rings[0].circle)
  halves =
    Hand { ..exact, to: 200.0 }.trace() + [exact.center] + Hand { ..exact, from: 200.0 }.trace()
  expect travel(stroke_of(halves), rings[0]) == 200
}

test "a circle through the arc that's 38.7% too small counts only if it begins by the center" {
  rings = sow(42).meadow.seasons[0].rings
  from_the_arc = circle(68.0, 700.0, 354.0)
  expect ring_to_score(from_the_arc.stroke(), rings) fails Refusal.near_center
  expect ring_to_score(Hand { ..from_the_arc, from: 180.0, to: 540.0 }.stroke(), rings).id == 3
}

test "a tiny loop that marks a ring's center doesn't count" {
  rings = sow(42).meadow.seasons[0].rings
  expect ring_to_score(
    Hand { ..Hand.on(rings[3].circle), radius: 10.0 }.stroke(),
    rings,
  ) fails Refusal.near_center
}

test "two spokes from an arc's ends that meet just past its center don't count" {
  corners = [(700.0, 500.0), (495.0, 495.0), (500.0, 700.0)]
  spokes = stroke_of(corners.map(((x, y)) => Vector { x, y }))
  expect ring_to_score(spokes, [sample_ring(0, 500, 500, 200)]) fails Refusal.near_center
}

test "no doodle at the center makes up for a part of the ring that wasn't drawn" (
  radius: Radius,
  from: Bearing,
  sweep: u8,
  doodle: List<(i8, i8)>,
) {
  ring = sample_ring(0, 500, 500, radius)
  hand = Hand { ..Hand.on(ring.circle), from: F64(from), to: F64(from) + F64(sweep) }

  // The stroke goes straight in from its end, and doodles within a fifth of the radius.
  marks =
    doodle.map(((x, y)) => hand.center + Vector { x: F64(x), y: F64(y) } * (hand.radius / 910.0))
  stroke = stroke_of(hand.trace() + [hand.center] + marks)
  expect ring_to_score(stroke, [ring]) fails _
}

test "a whole ring counts, even if it's a third too small or begins at the center" (
  radius: Radius,
  from: Bearing,
  side: Bearing,
  starts_at_center: Bool,
) {
  ring = sample_ring(0, 500, 500, radius)
  exact = Hand.on(ring.circle)
  center = exact.center + Vector.polar(exact.radius / 3.0, F64(side).to_radians())
  hand = Hand { center, radius: exact.radius * 2.0 / 3.0, from: F64(from), to: F64(from + 360) }
  lead: List<Vector> = if starts_at_center { [exact.center] } else { [] }
  expect ring_to_score(stroke_of(lead + hand.trace()), [ring]) succeeds
}

test "a stroke that stops short isn't given to a worse ring that it does go around" {
  rings = [sample_ring(0, 500, 500, 300), sample_ring(1, 430, 700, 75)]
  stroke = Hand { ..Hand.on(rings[0].circle), to: 240.0 }.stroke()
  expect travel(stroke, rings[1]) >= 270
  expect ring_to_score(stroke, rings) fails Refusal.stopped_short(240)
}

// A stroke on a ring's very outline, which leaves its gap in the middle of the ring's mushrooms.
fn stroke_with_gap_on_arc(ring: Ring, degrees: F64) -> Stroke {
  hand = Hand.on(ring.circle)
  ends =
    Vector.at(ring.mushrooms[0]).toward(Vector.at(ring.mushrooms[ring.mushrooms.size - 1]), 0.5)
  opposite = (hand.center - ends).angle().to_degrees()
  Hand { ..hand, from: opposite - degrees / 2.0, to: opposite + degrees / 2.0 }.stroke()
}

test "a true stroke whose gap is on the mushrooms goes to its own ring" {
  rings = sow(43).meadow.seasons[6].rings
  expect ring_to_score(stroke_with_gap_on_arc(rings[1], 272.0), rings).id == 1
}

test "a short stroke whose gap is on the mushrooms isn't scored against a neighbor" {
  rings = sow(1).meadow.seasons[6].rings
  stroke = stroke_with_gap_on_arc(rings[3], 240.0)
  expect ring_to_score(stroke, rings) fails Refusal.stopped_short(240)
}

test "any true arc is judged against its own ring, wherever its gap falls" (
  number: MeadowNumber,
  round: Round,
  from: Bearing,
  sweep: Sweep,
) {
  rings = sow(number).meadow.seasons[round].rings
  for ring in rings {
    stroke = Hand { ..Hand.on(ring.circle), from: F64(from), to: F64(from + sweep) }.stroke()
    expect best_fit(stroke, rings).id == ring.id
  }
}

// The mushrooms' distance is to the nearest of a stroke's points, which are 5 units apart. These
// strokes are far enough off that this adds less than a tenth of a unit.
test "a circle about the right center is as far from the mushrooms as from the outline" {
  ring = sample_ring(0, 500, 500, 200, count: each(5, 6))
  hand = Hand { ..Hand.on(ring.circle), radius: each(140.0, 260.0) }
  expect F64(misfit(hand.stroke(), ring)).is_near(100.0 * (60.0 + 60.0), 10.0)
}

test "a misfit is the sum of its two mean distances" {
  // The points are 20, 15, 10, 5, 0, 5, 10, 15 and 20 from the outline, which is 11.111 on average.
  // The mushrooms are 180, 178.213, 170.880, 161.245 and 128.062 from the stroke's right end, which
  // is 163.680 on average.
  line = stroke_of([Vector { x: 380.0, y: 500.0 }, Vector { x: 420.0, y: 500.0 }])
  expect misfit(line, sample_ring(0, 500, 500, 100)) == 17479
}

// README.md's rule, worked out from the stroke's points and its oval with none of the code's
// helpers.
fn plain_misfit(stroke: Stroke, ring: Ring) -> F64 {
  (center, radius) = (ring.circle.center, F64(ring.circle.radius))
  var units = 0.0
  for point in stroke.points {
    from_center = (point.x - F64(center.x)).hypot(point.y - F64(center.y))
    units += (from_center - radius).abs() / F64(stroke.points.size)
  }

  oval = Oval.under(stroke)
  for spot in ring.mushrooms {
    var gaps = stroke.points.map(point => (point.x - F64(spot.x)).hypot(point.y - F64(spot.y)))

    // The oval would pass through the mushroom if it were `scale` times as large.
    (x, y) = (F64(spot.x) - oval.center.x, F64(spot.y) - oval.center.y)
    along = x * oval.tilt.cos() + y * oval.tilt.sin()
    aside = y * oval.tilt.cos() - x * oval.tilt.sin()
    scale = (along / oval.long).hypot(aside / oval.short)
    gaps.push(if scale == 0.0 { oval.short } else { x.hypot(y) * (1.0 - 1.0 / scale).abs() })
    units += (gaps.min() else panic("the stroke has no points")) / F64(ring.mushrooms.size)
  }

  units
}

test "any scribble's misfit is the plain version's, to a hundredth" (corners: List<(u8, u8)>) {
  stroke = Stroke.of(corners.map(((x, y)) => Vector { x: F64(x), y: F64(y) } * 4.0)) else return
  for ring in [sample_ring(0, 300, 600, 110), sample_ring(1, 550, 400, 330, count: 6)] {
    expect F64(misfit(stroke, ring)).is_near(100.0 * plain_misfit(stroke, ring), 1.0)
  }
}

test "a misfit to flowers is the sum of the mean distances each way" {
  // The short line's 9 points are on the long one. The long one's other 8 are 5, 10, … 40 from the
  // short one's end, which is 180 / 17 on average over all of its points.
  line = stroke_of([Vector {}, Vector { x: 40.0 }])
  longer = stroke_of([Vector {}, Vector { x: 80.0 }])
  expect misfit_to_flowers(line, longer) == 1058 and misfit_to_flowers(longer, line) == 1058
  expect misfit_to_flowers(line, stroke_of([Vector { y: 7.0 }, Vector { x: 40.0, y: 7.0 }])) == 1400
}

test "a ring wins a tie with flowers, and loses by a hundredth" {
  // The line's misfit to this ring is 174.79, and to a copy of itself it's twice their distance.
  rings = [sample_ring(0, 500, 500, 100)]
  line = stroke_of([Vector { x: 380.0, y: 500.0 }, Vector { x: 420.0, y: 500.0 }])
  (distance, hundredths, are_flowers_best) = each((87.397, 17479, false), (87.392, 17478, true))
  flowers = stroke_of(line.trace.map(point => point + Vector { y: distance }))
  expect misfit_to_flowers(line, flowers) == hundredths
  expect fits_flowers_best(line, [flowers], rings) == are_flowers_best
}

test "a stroke through one ring's mushrooms isn't given to a ring whose outline is nearer" {
  rings = [sample_ring(0, 500, 500, 200), sample_ring(1, 540, 530, 175)]
  stroke = circle(175.0, 520.0, 515.0).stroke()
  expect ring_to_score(stroke, rings).id == 0
}

test "a stroke along one ring's outline isn't given to a ring whose mushrooms it crosses" {
  rings = [sample_ring(0, 500, 500, 300), sample_ring(1, 580, 560, 220)]
  stroke = circle(318.0, 500.0, 500.0).stroke()
  expect ring_to_score(stroke, rings).id == 0
}

test "of rings that fit equally well, the first is scored" {
  twins = [sample_ring(7, 500, 500, 200), sample_ring(2, 500, 500, 200)]
  expect ring_to_score(Hand.on(twins[0].circle).stroke(), twins).id == 7
}

// The ids of the rings that get a rough stroke through each ring's arc in turn. Each stroke touches
// the middle of its arc, but is a fifth too small.
fn rough_matches(number: MeadowNumber, round: Round) -> List<Int> {
  rings = sow(number).meadow.seasons[round].rings
  rings.map(ring => {
    middle = Vector.at(ring.mushrooms[ring.mushrooms.size / 2])
    center = Vector.at(ring.circle.center).toward(middle, 0.2)
    hand = Hand { center, radius: 0.8 * F64(ring.circle.radius), stretch: 0.04, tremor: 0.02 }
    ring_to_score(hand.stroke(), rings).id
  })
}

test "a rough stroke through an arc goes to that arc's ring" (number: MeadowNumber, round: Round) {
  expect rough_matches(number, round) == [0, 1, 2, 3, 4, 5, 6, 7, 8]
}

test "a rough stroke from one end of an arc round to the other is judged against that ring" (
  number: MeadowNumber,
  round: Round,
) {
  rings = sow(number).meadow.seasons[round].rings
  for ring in rings {
    exact = Hand.on(ring.circle)
    bearings = ring.mushrooms.map(spot => (Vector.at(spot) - exact.center).angle().to_degrees())
    from = bearings[bearings.size - 1]
    hand = Hand { ..exact, tremor: 0.02, from, to: from + (bearings[0] - from).floor_mod(360.0) }
    expect best_fit(hand.stroke(), rings).id == ring.id
  }
}

// These meadows went wrong while large rings were kept no further apart than small ones.
test "a large ring doesn't lose a rough stroke to its neighbor" {
  expect rough_matches(each(67, 221, 390, 415), 6) == [0, 1, 2, 3, 4, 5, 6, 7, 8]
}
