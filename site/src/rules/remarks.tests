import ./attempt { Attempt }
import ./hands { Hand, circle }
import ./samples { sample_ring }
import ./vector { Vector }

const steady = circle(200.0, 500.0, 500.0)

fn remark(hand: Hand, fault: Fault) -> Text {
  on_fault(Attempt(hand.stroke(), [sample_ring(0, 500, 500, 200)]).outcome(), fault)
}

test "a mistaken center is given its direction on the screen" {
  (x, y, way) = each(
    (10.0, 0.0, "to the right"),
    (8.0, 6.0, "down and right"),
    (0.0, 10.0, "too low"),
    (-6.0, 8.0, "down and left"),
    (-10.0, 0.0, "to the left"),
    (-8.0, -6.0, "up and left"),
    (0.0, -10.0, "too high"),
    (6.0, -8.0, "up and right"),
  )
  hand = Hand { ..steady, center: steady.center + Vector { x, y } }
  expect remark(hand, :center) == "5.0% of a radius {way}"
}

test "a mistaken radius is too small or too large" {
  expect remark(Hand { ..steady, radius: 185.0 }, :radius) == "7.5% too small"
  expect remark(Hand { ..steady, radius: 215.0 }, :radius) == "7.5% too large"
  expect remark(steady, :radius) == "Just the right size"
}

test "an oval is wide, tall or slanted" {
  (tilt, shape) =
    each((5.0, "wider than tall"), (95.0, "taller than wide"), (-45.0, "longer on the slant"))
  expect remark(Hand { ..steady, stretch: 0.2, tilt }, :oval) == "50.0% {shape}"
}
