// Hand-made rings for tests. They stand in three rows of three, and don't touch unless they're
// moved.
import ./grid { Circle, Spot }
import ./ring { Ring }

// These are points of a circle of radius 25, from due east round to the southwest.
const steps = [(25, 0), (24, 7), (20, 15), (15, 20), (0, 25), (-15, 20)]

pub fn sample_ring(id: Int, x: Int, y: Int, radius: Int, count: Int = 5) -> Ring {
  mushrooms = steps[..count].map(((across, down)) => Spot {
    x: x + (across * radius + 12).floor_div(25),
    y: y + (down * radius + 12).floor_div(25),
  })

  circle = Circle { center: Spot { x, y }, radius }
  Ring.of(id, :blewit, circle, mushrooms) else panic("the sample isn't a ring")
}

pub fn sample_rings(radius: Int) -> List<Ring> {
  List.filled_by(9, id => sample_ring(id, 200 + id % 3 * 300, 200 + id / 3 * 300, radius))
}
