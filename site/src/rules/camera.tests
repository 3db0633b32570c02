import ./attempt { Attempt }
import ./hands { Hand, stroke_of }
import ./samples { sample_ring }

// The view's left, top and side, for a ring of radius 100 and a stroke about the same center.
fn close_up(x: Int, y: Int, drawn_radius: F64) -> (F64, F64, F64) {
  ring = sample_ring(0, x, y, 100)
  camera = Camera.close_on(
    Attempt(Hand { ..Hand.on(ring.circle), radius: drawn_radius }.stroke(), [ring]).outcome()
  )
  (camera.corner.x.round(), camera.corner.y.round(), camera.side.round())
}

test "a close-up has room for both the ring and the stroke" {
  expect close_up(400, 600, 80.0) == (260.0, 460.0, 280.0)
  expect close_up(400, 600, 150.0) == (190.0, 390.0, 420.0)
}

test "a close-up stays inside the meadow" {
  expect close_up(100, 900, 100.0) == (0.0, 720.0, 280.0)
  expect close_up(400, 600, 700.0) == (0.0, 0.0, 1000.0)
}

type Place = Int where -1000 <= it <= 2000
type Reach = Int where 30 <= it <= 2000

test "the whole ring is in its close-up, wherever the stroke strays" (
  column: u8,
  row: u8,
  stray: (Place, Place),
  reach: Reach,
) {
  // The ring keeps 30 units from the meadow's edge, as every ring that's sown does.
  (x, y) = (130 + Int(column) * 740 / 255, 130 + Int(row) * 740 / 255)
  ring = sample_ring(0, x, y, 100)
  around = Hand { ..Hand.on(ring.circle), radius: F64(reach) }.trace()
  trace = around + [Vector { x: F64(stray.0), y: F64(stray.1) }]
  camera = Camera.close_on(Attempt(stroke_of(trace), [ring]).outcome())

  // The gold line and its glow reach 4 units past the circle.
  for middle in [F64(x) - camera.corner.x, F64(y) - camera.corner.y] {
    expect 104.0 <= middle <= camera.side - 104.0
  }
}
