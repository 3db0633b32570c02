// Tells the second half of a double tap from a tap that's meant by itself.
import ./vector { Vector }

const double_tap_ms = 500.0
const double_tap_pixels = 30.0

// Where in the window a pointer was pressed, and when.
pub data Press { pixel: Vector, ms: F64 }

pub fn Press.is_soon_after(self, earlier: Press) -> Bool { @ms - earlier.ms <= double_tap_ms }

pub fn Press.repeats(self, earlier: Press) -> Bool {
  @is_soon_after(earlier) and @pixel.distance_to(earlier.pixel) <= double_tap_pixels
}

test "half a second and 30 pixels are just within reach" {
  (x, ms, is_repeat) = each((18.0, 500.0, true), (18.1, 500.0, false), (18.0, 500.1, false))
  earlier = Press { pixel: Vector {}, ms: 0.0 }
  expect Press { pixel: Vector { x, y: -24.0 }, ms }.repeats(earlier) == is_repeat
}
