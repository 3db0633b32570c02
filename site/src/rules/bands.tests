import ./attempt { Attempt }
import ./hands { Hand }
import ./samples { sample_ring }

fn widest(band: Band) -> F64 {
  List.filled_by(band.before.size, i => band.before[i].distance_to(band.after[i])).max() else 0.0
}

test "each band is as wide as its own error" {
  hand = Hand { center: Vector { x: 530.0, y: 540.0 }, radius: 200.0, stretch: 0.05, tremor: 0.02 }
  outcome = Attempt(hand.stroke(), [sample_ring(0, 500, 500, 225)]).outcome()
  (fault, width) =
    each((Fault.center, 50.0), (Fault.radius, 25.0), (Fault.oval, 10.0), (Fault.shake, 4.0))
  expect widest(Band(outcome, fault)).is_near(width, 0.5)
}
