// A meadow's whole life, with one season for each round of the game.
import ./ring { Ring }
import ./season { Season, ring_count }

pub const round_count = 7

// A round is what the player knows as a year. Rounds are counted from 0, and years from 1.
pub type Round = Int where 0 <= it < round_count

// Each round, every ring is bigger about the same center, is of the same kind, and has no more
// mushrooms to mark it.
pub type Meadow { pub readonly seasons: List<Season> }
  claim @seasons.size == round_count
  claim every round in 1..round_count {
    every id in 0..ring_count {
      (earlier, later) = (@seasons[round - 1].rings[id], @seasons[round].rings[id])
      later.circle.center == earlier.circle.center
        and later.species == earlier.species
        and later.circle.radius > earlier.circle.radius
        and later.mushrooms.size <= earlier.mushrooms.size
    }
  }

// Returns none unless each season is an older version of the one before it.
pub fn Meadow.of(take seasons: List<Season>) -> Meadow? {
  if seasons.size != round_count { return none }
  for round in 1..round_count {
    for id in 0..ring_count {
      if not has_aged(seasons[round - 1].rings[id], seasons[round].rings[id]) { return none }
    }
  }

  Meadow { seasons }
}

fn has_aged(earlier: Ring, later: Ring) -> Bool {
  later.circle.center == earlier.circle.center
    and later.species == earlier.species
    and later.circle.radius > earlier.circle.radius
    and later.mushrooms.size <= earlier.mushrooms.size
}
