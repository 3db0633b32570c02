// All the mushrooms that come up in one year.
import ./grid { Circle, Spot, has_repeats }
import ./ring { Ring, Species }

pub const ring_count = 9

pub data Mushroom { spot: Spot, species: Species }

// Every mushroom belongs to exactly one ring or is a stray, and that's true of where it stands as
// well as of which list it's in. So none grows where two outlines cross, and no stray is on one.
pub type Season { pub readonly rings: List<Ring>, pub readonly strays: List<Mushroom> }
  claim @rings.size == ring_count
  claim every id, ring in @rings { ring.id == id }
  claim every ring in @rings {
    every other in @rings {
      other.id == ring.id or every spot in ring.mushrooms { other.circle.stays_clear_of(spot) }
    }
  }
  claim every stray in @strays {
    every ring in @rings { ring.circle.stays_clear_of(stray.spot) }
  }
  claim @strays.all_distinct(stray => stray.spot)

// Returns none if these wouldn't keep a season's rules.
pub fn Season.of(take rings: List<Ring>, take strays: List<Mushroom>) -> Season? {
  if rings.size != ring_count { return none }
  for id, ring in rings {
    if ring.id != id { return none }
  }

  if not rings.all(ring => rings.all(other => keeps_off(ring, other))) { return none }
  if not strays.all(stray => rings.all(ring => ring.circle.stays_clear_of(stray.spot))) {
    return none
  }

  if has_repeats(strays.map(stray => stray.spot)) { return none }
  Season { rings, strays }
}

fn keeps_off(ring: Ring, other: Ring) -> Bool {
  other.id == ring.id or ring.mushrooms.all(spot => other.circle.stays_clear_of(spot))
}

pub fn Season.can_spare(self, picks: [Spot]) -> Bool { @rings.all(ring => ring.can_spare(picks)) }

// No two mushrooms share a spot, so a spot is enough to say which was picked.
pub fn Season.without(self, picks: [Spot]) -> Season {
  require @can_spare(picks)

  claim every id, ring in @rings { identical(result.rings[id], ring.without(picks)) }
  claim result.strays == @strays.filter(stray => not picks.has(stray.spot))

  Season {
    rings: @rings.map(ring => ring.without(picks)),
    strays: @strays.filter(stray => not picks.has(stray.spot)),
  }
}

// Someone who traces an outline never meets a mushroom that isn't that ring's own.
pub proof fn no_mushroom_misleads(season: Season, traced: Int, owner: Int) {
  require 0 <= traced < ring_count, 0 <= owner < ring_count

  spec outline = season.rings[traced].circle
  claim every spot in season.rings[owner].mushrooms {
    outline.passes_through(spot) == (owner == traced)
  }

  claim every stray in season.strays { not outline.passes_through(stray.spot) }
}
