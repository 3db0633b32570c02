// Which mushroom a tap is on.
import ./grid { Spot }
import ./season { Mushroom }
import ./vector { Vector }

// A tap is on a mushroom whose cap's middle is at most this many units away.
const reach = 30

const hundredths = 100

// Where the pointer went down, in whole hundredths of a unit. So the rounding in a screen's scale
// can't decide a tie, or what's just in reach.
pub data Tap { x: Int, y: Int }

pub fn Tap.at(point: Vector) -> Tap {
  scaled = point * F64(hundredths)
  Tap { x: scaled.x.round().to_int_clamped(), y: scaled.y.round().to_int_clamped() }
}

pub fn Tap.target(self, standing: [Mushroom]) -> Spot? {
  claim (result is none) == (every seen in standing { squared_gap(self, seen.spot) > 3000 * 3000 })
  claim if result is some(spot) {
    squared_gap(self, spot) <= 3000 * 3000 and any seen in standing { seen.spot == spot }
  }

  // It's the nearest. A tie goes to the lower one, and then to the left one.
  claim if result is some(spot) {
    every seen in standing {
      other = seen.spot
      if squared_gap(self, spot) == squared_gap(self, other) {
        spot.y > other.y or (spot.y == other.y and spot.x <= other.x)
      } else {
        squared_gap(self, spot) < squared_gap(self, other)
      }
    }
  }

  spots = standing.map(mushroom => mushroom.spot)
  nearest = try spots.min_by(spot => (@squared_distance_to(spot), -spot.y, spot.x))
  if @squared_distance_to(nearest) <= (reach * hundredths).pow(2) { nearest } else { none }
}

fn Tap.squared_distance_to(self, spot: Spot) -> Int {
  (across, down) = (@x - hundredths * spot.x, @y - hundredths * spot.y)
  across * across + down * down
}

// The claims measure with this, so that they share no helper or constant with the code.
spec fn squared_gap(tap: Tap, spot: Spot) -> Int {
  (tap.x - 100 * spot.x) * (tap.x - 100 * spot.x) + (tap.y - 100 * spot.y) * (tap.y - 100 * spot.y)
}
