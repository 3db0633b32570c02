// A pointer that's down on the meadow, and which of its positions count.
import ./stroke { Stroke }
import ./vector { Vector }

// A drag that begins where a button has just been pressed may be the second half of a double tap.
// Its positions are held back until it's longer than a tap, and then all of them count.
pub type Drag { pub readonly pointer: Int, held_back: List<Vector>? }

pub fn Drag.new(pointer: Int, may_be_second_tap: Bool) -> Drag {
  Drag { pointer, held_back: if may_be_second_tap { List<Vector>() } else { none } }
}

// Returns the positions that count now, and didn't before.
pub fn Drag.move_through(edit self, take points: List<Vector>) -> List<Vector> {
  if edit @held_back is some(held) {
    held.extend(points)
    if Stroke.of(held) is none { return [] }
  }

  @held_back.take() else points
}

test "each position counts once, but a second tap's not until it's 40 units long" {
  (may_be_second_tap, counted) = each((false, [1, 1, 1, 1]), (true, [0, 0, 3, 1]))
  points: List<Vector> = [0.0, 39.9, 40.0, 41.0].map(x => Vector { x })
  var drag = Drag(1, may_be_second_tap), all = List<Vector>()
  for i, point in points {
    more = drag.move_through([point])
    expect more.size == counted[i]
    all.extend(more)
  }

  expect all == points
}
