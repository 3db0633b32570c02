// What's left of one fairy ring in one year.
import ./grid { Circle, Spot, doubled_area, has_repeats }

// Three points fix a circle, but it takes a few more before an eye sees an arc.
pub const fewest_mushrooms = 5

pub table Species | title: Str {
  fly_agaric      | "fly agarics"
  champignon      | "champignons"
  blewit          | "wood blewits"
  chanterelle     | "chanterelles"
  roundhead       | "blue roundheads"
}

// A ring keeps its id from year to year. Its mushrooms are listed in order along the arc.
pub type Ring {
  pub readonly id: Int,
  pub readonly species: Species,
  pub readonly circle: Circle,
  pub readonly mushrooms: List<Spot>,
}
  // The player has room to draw all of it.
  claim @circle.is_in_meadow()
  claim every spot in @mushrooms { @circle.passes_through(spot) }
  // It retains enough mushrooms to determine its circle, and none of them is counted twice.
  claim @mushrooms.size >= 5
  claim @mushrooms.all_distinct(spot => spot)
  claim any_three_fix(@mushrooms, @circle)

// Three points that are nearly in a line fix a circle only in theory. So they have to make a
// triangle as large as the ends and the middle of an arc of about 55 degrees do.
fn three_fix(a: Spot, b: Spot, c: Spot, circle: Circle) -> Bool {
  10 * doubled_area(a, b, c) >= circle.radius * circle.radius
}

fn any_three_fix(arc: [Spot], circle: Circle) -> Bool {
  arc.any(a => arc.any(b => arc.any(c => three_fix(a, b, c, circle))))
}

// In a ring that has just come up, those three are its own ends and middle.
fn bends_enough(arc: [Spot], circle: Circle) -> Bool {
  if arc.is_empty() { return false }
  three_fix(arc[0], arc[arc.size / 2], arc[arc.size - 1], circle)
}

// Returns none if these wouldn't keep a ring's rules.
pub fn Ring.of(id: Int, species: Species, circle: Circle, take mushrooms: List<Spot>) -> Ring? {
  claim if result is some(ring) { bends_enough(ring.mushrooms, ring.circle) }

  if not circle.is_in_meadow() { return none }
  if not mushrooms.all(spot => circle.passes_through(spot)) { return none }
  if mushrooms.size < fewest_mushrooms or not bends_enough(mushrooms, circle) { return none }
  if has_repeats(mushrooms) { return none }
  Ring { id, species, circle, mushrooms }
}

// Whether it would still have enough to determine its circle, if these were picked.
pub fn Ring.can_spare(self, picks: [Spot]) -> Bool {
  spec kept = @mushrooms.filter(spot => not picks.has(spot))
  spec has_triangle = any a in kept {
    any b in kept {
      any c in kept {
        20 * doubled_area(a, b, c) >= 2 * @circle.radius * @circle.radius
      }
    }
  }

  claim result == (kept.size >= 5 and has_triangle)

  left = @left_after(picks)
  left.size >= fewest_mushrooms and any_three_fix(left, @circle)
}

pub fn Ring.without(self, picks: [Spot]) -> Ring {
  require @can_spare(picks)

  claim result.id == @id and result.species == @species and result.circle == @circle
  claim result.mushrooms == @mushrooms.filter(spot => not picks.has(spot))

  Ring { ..self, mushrooms: @left_after(picks) }
}

fn Ring.left_after(self, picks: [Spot]) -> List<Spot> {
  @mushrooms.filter(spot => not picks.has(spot))
}

// Three of a ring's mushrooms make a triangle of at least a twentieth of its radius squared. So the
// player is never left with mushrooms that are all in a line, which no circle would fit.
pub proof fn is_never_nearly_straight(ring: Ring) {
  spec radius = ring.circle.radius
  claim any a in ring.mushrooms {
    any b in ring.mushrooms {
      any c in ring.mushrooms { 20 * doubled_area(a, b, c) >= 2 * radius * radius }
    }
  }
}
