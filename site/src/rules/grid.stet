// Mushrooms and rings stand on whole numbers, so that the rules about them are exact.
import json { Json }

// The meadow is a square with sides this long, and y points down.
pub const meadow_size = 1000

// A mushroom's place is rounded to the grid, so it may be this far from its own ring's outline.
const rounding = 1

// This is wider than any cap, so an outline that's further away doesn't touch the mushroom.
const clearance = 14

pub type Coordinate = Int where 0 <= it <= meadow_size
pub type Radius = Int where 50 <= it <= 500

pub data Spot { x: Coordinate, y: Coordinate }
pub Spot is Json

pub data Circle { center: Spot, radius: Radius }

pub fn Spot.squared_distance_to(self, other: Spot) -> Int {
  (@x - other.x) * (@x - other.x) + (@y - other.y) * (@y - other.y)
}

pub fn has_repeats(spots: [Spot]) -> Bool {
  claim result == not spots.all_distinct(spot => spot)

  for i, spot in spots {
    if spots[..i].has(spot) { return true }
  }

  false
}

// Twice the area of a triangle, which is zero if its corners are in a line.
pub fn doubled_area(a: Spot, b: Spot, c: Spot) -> Int {
  // This is the shoelace formula.
  claim result == (a.x * (b.y - c.y) + b.x * (c.y - a.y) + c.x * (a.y - b.y)).abs()

  ((b.x - a.x) * (c.y - a.y) - (b.y - a.y) * (c.x - a.x)).abs()
}

fn Circle.comes_within(self, reach: Int, spot: Spot) -> Bool {
  (inner, outer) = (@radius - reach, @radius + reach)
  inner * inner <= spot.squared_distance_to(@center) <= outer * outer
}

// Whether a spot is from `least` to `most` units from a center. The claims measure with this, so
// that they share no helper or constant with the code.
spec fn is_between(least: Int, most: Int, center: Spot, spot: Spot) -> Bool {
  (across, down) = (spot.x - center.x, spot.y - center.y)
  least * least <= across * across + down * down <= most * most
}

pub fn Circle.passes_through(self, spot: Spot) -> Bool {
  claim result == is_between(@radius - 1, @radius + 1, @center, spot)

  @comes_within(rounding, spot)
}

pub fn Circle.stays_clear_of(self, spot: Spot) -> Bool {
  claim result == not is_between(@radius - 14, @radius + 14, @center, spot)
  claim not (result and @passes_through(spot))

  not @comes_within(clearance, spot)
}

pub fn Circle.is_in_meadow(self) -> Bool {
  spec low = min(@center.x, @center.y) - @radius
  spec high = max(@center.x, @center.y) + @radius
  claim result == (low >= 0 and high <= 1000)

  @radius <= @center.x <= meadow_size - @radius and @radius <= @center.y <= meadow_size - @radius
}
