import ./hands { Hand }
import ./samples { sample_ring }

// The view's left, top and side, for a ring of radius 100 and a stroke about the same center.
fn close_up(x: Int, y: Int, drawn_radius: F64) -> (F64, F64, F64) {
  ring = sample_ring(0, x, y, 100)
  camera =
    Camera.close_on(Attempt(Hand { ..Hand.on(ring.circle), radius: drawn_radius }.stroke(), [ring]))
  (camera.corner.x.round(), camera.corner.y.round(), camera.side.round())
}

test "a close-up has room for both the ring and the stroke" {
  expect close_up(400, 600, 80.0) == (260.0, 460.0, 280.0)
  expect close_up(400, 600, 150.0) == (190.0, 390.0, 420.0)
}

test "a close-up stays inside the meadow" {
  expect close_up(100, 900, 100.0) == (0.0, 720.0, 280.0)
  expect close_up(400, 600, 700.0) == (0.0, 0.0, 1000.0)
}
