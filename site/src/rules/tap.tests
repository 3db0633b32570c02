fn target_of(x: F64, y: F64, places: [(Int, Int)]) -> (Int, Int)? {
  standing =
    places.map(place => Mushroom { spot: Spot { x: place.0, y: place.1 }, species: :blewit })
  Tap.at(Vector { x, y }).target(standing).map(spot => (spot.x, spot.y))
}

test "a tap reaches 30 units, and no further" {
  (x, y, is_on) = each(
    (450.0, 103.0, true),
    (450.0, 103.0001, true),
    (450.0, 103.01, false),
    (432.0, 49.0, true),
    (428.0, 51.0, false),
  )
  expect (target_of(x, y, [(450, 73)]) is not none) == is_on
  expect target_of(x, y, []) is none
}

test "a tap is on the nearest, wherever that's listed" {
  expect target_of(208.0, 530.0, [(225, 514), (197, 534), (228, 539)]) == (197, 534)
}

test "a tie goes to the lower one, and then to the left one" {
  // The places are all 25 units away, give or take a screen's rounding.
  (x, y) = (100.0 + each(-0.0001, 0.0, 0.0001), 100.0 + each(-0.0001, 0.0, 0.0001))
  (winner, loser) = each(((115, 120), (75, 100)), ((100, 125), (85, 120)), ((85, 120), (115, 120)))
  expect target_of(x, y, [winner, loser]) == winner and target_of(x, y, [loser, winner]) == winner
}
