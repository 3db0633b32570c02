// The fungus under each ring, which spreads outward from one spot at a steady rate.
import random { Rng }
import ./grid { Circle, Radius, Spot, meadow_size }
import ./meadow { Round, round_count }
import ./ring { Species }
import ./season { ring_count }

// A full-grown ring leaves this much room at the meadow's edges for a hand that strays.
const edge_room = 30

// Centers that were closer would make rings that a fair stroke couldn't tell apart.
const least_separation = 135

const first_radius_percent = 50

// `hardy_side` is the bearing, in degrees, on which its mushrooms last the longest.
pub data Colony { id: Int, species: Species, center: Spot, last_radius: Radius, hardy_side: Int }

pub fn Colony.circle(self, round: Round) -> Circle {
  first_radius = @last_radius * first_radius_percent / 100
  growth = (@last_radius - first_radius) * round / (round_count - 1)
  Circle { center: @center, radius: first_radius + growth }
}

// Returns none if the first colonies happen to leave no room for the last.
pub fn scatter(edit rng: Rng) -> List<Colony>? {
  var colonies = List<Colony>()
  for _ in 0..500 {
    newcomer = new_colony(edit rng, colonies.size)
    if colonies.all(other => are_apart(newcomer, other)) { colonies.push(newcomer) }
    if colonies.size == ring_count { return colonies }
  }

  none
}

fn new_colony(edit rng: Rng, id: Int) -> Colony {
  last_radius = rng.between(215, 340)
  margin = last_radius + edge_room
  x = rng.between(margin, meadow_size - margin)
  y = rng.between(margin, meadow_size - margin)
  species = Species.all[id % Species.all.size]
  Colony { id, species, center: Spot { x, y }, last_radius, hardy_side: rng.below(360) }
}

// A player's errors grow with the ring, so a large one needs more room than the least.
fn are_apart(a: Colony, b: Colony) -> Bool {
  separation = max(least_separation, max(a.last_radius, b.last_radius) / 2)
  a.center.squared_distance_to(b.center) >= separation * separation
}
