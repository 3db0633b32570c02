// Grows a meadow from its number. This code only proposes: `Ring.of`, `Season.of` and `Meadow.of`
// decide what keeps the rules, and whatever they refuse is tried again.
import random { Rng }
import ./chance
import ./colony { Colony, scatter }
import ./grid { Circle, Spot }
import ./meadow { Meadow, Round, round_count }
import ./ring { Ring, Species }
import ./season { Mushroom, Season }
import ./terrain { Terrain }
import ./vector { Vector }

// This keeps neighbors' caps from overlapping.
const least_gap = 25

// A mushroom needs this much grass about it.
const cap_room = 9.0

// How many degrees a remnant may fall short of its round's arc. That's less than the step from one
// round to the next, so every arc narrows.
const arc_slack = 14

pub const last_meadow = 9999

pub type MeadowNumber = Int where 1 <= it <= last_meadow

pub data Land { terrain: Terrain, meadow: Meadow }

// The most that's left of a ring, in degrees and in mushrooms, and how many strays there are.
data Age { arc: Int, mushrooms: Int, strays: Int }

table age_in(round: Round) -> Age {
  0    => Age { arc: 220, mushrooms: 16, strays: 8 }
  1    => Age { arc: 185, mushrooms: 14, strays: 12 }
  2    => Age { arc: 155, mushrooms: 12, strays: 16 }
  3    => Age { arc: 130, mushrooms: 11, strays: 20 }
  4    => Age { arc: 110, mushrooms: 10, strays: 24 }
  5    => Age { arc: 92, mushrooms: 8, strays: 28 }
  else => Age { arc: 74, mushrooms: 7, strays: 32 }
}

// All that decides where a mushroom can come up in one round. The outlines are listed by ring id.
data Bed { terrain: Terrain, round: Round, outlines: List<Circle> }

pub fn sow(number: MeadowNumber) -> Land {
  var rng = random.new(number)
  loop {
    terrain = Terrain(edit rng)
    if grow_meadow(edit rng, terrain) is some(meadow) { return Land { terrain, meadow } }
  }
}

fn grow_meadow(edit rng: Rng, terrain: Terrain) -> Meadow? {
  colonies = try scatter(edit rng)
  var seasons = List<Season>()
  for round in 0..round_count {
    bed = Bed {
      terrain: copy terrain,
      round,
      outlines: colonies.map(colony => colony.circle(round)),
    }

    var rings = List<Ring>()
    for colony in colonies {
      var most = age_in(round).mushrooms
      if round > 0 {
        most = min(most, seasons[round - 1].rings[colony.id].mushrooms.size)
      }

      rings.push(try bed.grow_ring(edit rng, colony, most))
    }

    strays = bed.grow_strays(edit rng, rings)
    seasons.push(try Season.of(rings, strays))
  }

  Meadow.of(seasons)
}

// A ring survives on much the same side from year to year, so the search begins there and widens.
fn Bed.grow_ring(self, edit rng: Rng, colony: Colony, most: Int) -> Ring? {
  age = age_in(@round)
  for drift in 5..=180 by 3 {
    start = colony.hardy_side + rng.between(-drift, drift) - age.arc / 2
    var spots = @sprout(colony.id, start, age.arc) else continue
    if 4 * spots.size < 3 * age.mushrooms { continue }

    // The two ends stay, since they do the most to fix the circle.
    while spots.size > most { _ = spots.remove(1 + rng.below(spots.size - 2)) }
    ring = Ring.of(colony.id, colony.species, @outlines[colony.id], spots) else continue
    return ring
  }

  none
}

// Fills an arc wherever a mushroom can grow. Returns none if too much is lost from its ends.
fn Bed.sprout(self, id: Int, start: Int, arc: Int) -> List<Spot>? {
  var spots = List<Spot>(), first = start, last = start
  for degrees in start..=start + arc {
    spot = spot_on(@outlines[id], degrees)
    if spots.last() is some(neighbor) and are_crowded(spot, neighbor) { continue }
    if not @has_room(spot, owner: id) { continue }
    if spots.is_empty() { first = degrees }
    last = degrees
    spots.push(spot)
  }

  if last - first < arc - arc_slack { none } else { spots }
}

fn Bed.grow_strays(self, edit rng: Rng, rings: [Ring]) -> List<Mushroom> {
  var taken = rings.flat_map(ring => ring.mushrooms)
  var strays = List<Mushroom>()
  while strays.size < age_in(@round).strays {
    spot = nearest_spot(chance.point(edit rng, margin: 40.0))
    if not @has_room(spot) or taken.any(other => are_crowded(spot, other)) { continue }
    taken.push(spot)
    strays.push(Mushroom { spot, species: Species.all[rng.below(Species.all.size)] })
  }

  strays
}

// Whether a spot is on grass, and clear of every outline but its owner's.
fn Bed.has_room(self, spot: Spot, owner: Int? = none) -> Bool {
  for id, outline in @outlines {
    if owner != id and not outline.stays_clear_of(spot) { return false }
  }

  @terrain.is_open(Vector.at(spot), @round, cap_room)
}

fn are_crowded(a: Spot, b: Spot) -> Bool { a.squared_distance_to(b) < least_gap * least_gap }

fn spot_on(circle: Circle, degrees: Int) -> Spot {
  nearest_spot(
    Vector.at(circle.center) + Vector.polar(F64(circle.radius), F64(degrees).to_radians())
  )
}

fn nearest_spot(point: Vector) -> Spot {
  Spot { x: point.x.round().to_int_clamped(), y: point.y.round().to_int_clamped() }
}
