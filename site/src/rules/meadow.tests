import ./ring { Species }
import ./samples { sample_ring, sample_rings }

// The rings grow from a radius of 100 to 112, but the first one ends up as `last`.
fn meadow_ending_in(last: Ring) -> Meadow? {
  Meadow.of(List.filled_by(7, round => {
    var rings = sample_rings(100 + 2 * round)
    if round == 6 { rings[0] = last }
    Season.of(rings, []) else panic("the sample isn't a season")
  }))
}

test "a ring has to widen every round" {
  expect meadow_ending_in(sample_ring(0, 200, 200, 111)) is not none
  expect meadow_ending_in(sample_ring(0, 200, 200, 110)) is none
}

test "a ring can't move its center, or gain mushrooms" {
  expect meadow_ending_in(sample_ring(0, 201, 200, 112)) is none
  expect meadow_ending_in(sample_ring(0, 200, 200, 112, count: 6)) is none
}

test "a ring can't change its kind" {
  ring = sample_ring(0, 200, 200, 112)
  for species in Species.all {
    last = Ring.of(0, species, ring.circle, ring.mushrooms) else panic("the sample isn't a ring")
    expect (meadow_ending_in(last) is not none) == (species == ring.species)
  }
}

expect Meadow.of([]) is none
