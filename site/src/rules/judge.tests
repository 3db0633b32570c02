import ./hands { Hand, stroke_of }
import ./meadow { Round }
import ./samples { sample_ring, sample_rings }
import ./sowing { MeadowNumber, sow }

test "a stroke counts from three quarters of the way around" {
  rings = sample_rings(100)
  hand = Hand.on(rings[4].circle)
  expect ring_to_score(Hand { ..hand, to: 274.0 }.stroke(), rings).id == 4
  expect ring_to_score(Hand { ..hand, to: -274.0 }.stroke(), rings).id == 4
  expect ring_to_score(Hand { ..hand, to: 269.5 }.stroke(), rings) fails Refusal.stopped_short(269)
}

// This was refused as 268 degrees while travel was measured on the evenly spaced points.
test "an arc of 271 degrees counts in the first year of meadow 42" {
  rings = sow(42).meadow.seasons[0].rings
  stroke = Hand { center: Vector { x: 658.0, y: 354.0 }, radius: 111.0, to: 271.0 }.stroke()
  expect ring_to_score(stroke, rings).id == 3 and travel(stroke, rings[3]) == 271
}

test "270 degrees count and 269.9 don't, on a ring of any size, in either direction" {
  (from, way) = (each(0.0, 100.0, 180.0, -37.5), each(1.0, -1.0))
  for radius in 50..=500 {
    rings = [sample_ring(0, 500, 500, radius)]
    hand = Hand { ..Hand.on(rings[0].circle), from }
    expect ring_to_score(Hand { ..hand, to: from + way * 270.0 }.stroke(), rings) succeeds
    expect ring_to_score(
      Hand { ..hand, to: from + way * 269.9 }.stroke(),
      rings,
    ) fails Refusal.stopped_short(269)
  }
}

test "a loop drawn about the mushrooms themselves doesn't count" {
  lasso = Hand { center: Vector { x: 590.0, y: 590.0 }, radius: 90.0 }
  expect ring_to_score(lasso.stroke(), sample_rings(100)) fails Refusal.beside_center
}

test "a straight line past the center doesn't count" {
  line = stroke_of([Vector { x: 400.0, y: 501.0 }, Vector { x: 600.0, y: 501.0 }])
  expect ring_to_score(line, sample_rings(100)) fails Refusal.stopped_short(178)
}

test "a stroke that stops short isn't given to a worse ring that it does go around" {
  rings = [sample_ring(0, 500, 500, 300), sample_ring(1, 430, 700, 75)]
  stroke = Hand { ..Hand.on(rings[0].circle), to: 240.0 }.stroke()
  expect travel(stroke, rings[1]) >= 270
  expect ring_to_score(stroke, rings) fails Refusal.stopped_short(240)
}

// The ids of the rings that get a rough stroke through each ring's arc in turn. Each stroke touches
// the middle of its arc, but is a fifth too small.
fn rough_matches(number: MeadowNumber, round: Round) -> List<Int> {
  rings = sow(number).meadow.seasons[round].rings
  rings.map(ring => {
    middle = Vector.at(ring.mushrooms[ring.mushrooms.size / 2])
    center = Vector.at(ring.circle.center).toward(middle, 0.2)
    hand = Hand { center, radius: 0.8 * F64(ring.circle.radius), stretch: 0.04, tremor: 0.02 }
    ring_to_score(hand.stroke(), rings).id
  })
}

test "a rough stroke through an arc goes to that arc's ring" (number: MeadowNumber, round: Round) {
  expect rough_matches(number, round) == [0, 1, 2, 3, 4, 5, 6, 7, 8]
}

// These meadows went wrong while large rings were kept no further apart than small ones.
test "a large ring doesn't lose a rough stroke to its neighbor" {
  expect rough_matches(each(67, 221, 390, 415), 6) == [0, 1, 2, 3, 4, 5, 6, 7, 8]
}
