// Tells the second half of a double tap from a tap that's meant by itself.
import ./vector { Vector }

const echo_ms = 500.0
const echo_pixels = 30.0

// Where in the window a pointer was pressed, and when.
pub data Press { pixel: Vector, ms: F64 }

pub fn Press.is_soon_after(self, earlier: Press) -> Bool { @ms - earlier.ms <= echo_ms }

pub fn Press.echoes(self, earlier: Press) -> Bool {
  @is_soon_after(earlier) and @pixel.distance_to(earlier.pixel) <= echo_pixels
}

test "half a second and 30 pixels are just within reach" {
  (x, ms, is_echo) = each((18.0, 500.0, true), (18.1, 500.0, false), (18.0, 500.1, false))
  earlier = Press { pixel: Vector {}, ms: 0.0 }
  expect Press { pixel: Vector { x, y: -24.0 }, ms }.echoes(earlier) == is_echo
}
