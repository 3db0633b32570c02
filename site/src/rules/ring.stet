// What's left of one fairy ring in one year.
import ./grid { Circle, Spot, doubled_area, has_repeats }

// Three points fix a circle, but it takes a few more before an eye sees an arc.
pub const fewest_mushrooms = 5

pub table Species | title: Str {
  fly_agaric      | "fly agarics"
  champignon      | "champignons"
  blewit          | "wood blewits"
  chanterelle     | "chanterelles"
  roundhead       | "blue roundheads"
}

// A ring keeps its id from year to year. Its mushrooms are listed in order along the arc.
pub type Ring {
  pub readonly id: Int,
  pub readonly species: Species,
  pub readonly circle: Circle,
  pub readonly mushrooms: List<Spot>,
}
  // The player has room to draw all of it.
  claim @circle.is_in_meadow()
  claim every spot in @mushrooms { @circle.passes_through(spot) }
  // It retains enough mushrooms to determine its circle, and none of them is counted twice.
  claim @mushrooms.size >= 5
  claim @mushrooms.all_distinct(spot => spot)
  claim bends_enough(@mushrooms, @circle)

// Three points that are nearly in a line fix a circle only in theory. So the ends and the middle of
// the arc have to make a triangle as large as those of an arc of about 55 degrees do.
fn bends_enough(arc: [Spot], circle: Circle) -> Bool {
  if arc.is_empty() { return false }
  10 * doubled_area(arc[0], arc[arc.size / 2], arc[arc.size - 1]) >= circle.radius * circle.radius
}

// Returns none if these wouldn't keep a ring's rules.
pub fn Ring.of(id: Int, species: Species, circle: Circle, take mushrooms: List<Spot>) -> Ring? {
  if not circle.is_in_meadow() { return none }
  if not mushrooms.all(spot => circle.passes_through(spot)) { return none }
  if mushrooms.size < fewest_mushrooms or not bends_enough(mushrooms, circle) { return none }
  if has_repeats(mushrooms) { return none }
  Ring { id, species, circle, mushrooms }
}

// The player is never left with mushrooms that are all in a line, which no circle would fit.
pub proof fn is_never_straight(ring: Ring) {
  claim any a in ring.mushrooms {
    any b in ring.mushrooms {
      any c in ring.mushrooms { doubled_area(a, b, c) > 0 }
    }
  }
}

// Three of a ring's mushrooms make a triangle of at least a twentieth of its radius squared.
pub proof fn is_never_nearly_straight(ring: Ring) {
  spec radius = ring.circle.radius
  claim any a in ring.mushrooms {
    any b in ring.mushrooms {
      any c in ring.mushrooms { 20 * doubled_area(a, b, c) >= 2 * radius * radius }
    }
  }
}
