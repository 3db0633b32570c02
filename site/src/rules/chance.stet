// Random choices that a seed repeats.
import math { tau }
import random { Rng }
import ./grid { meadow_size }
import ./vector { Vector }

pub fn between(edit rng: Rng, low: F64, high: F64) -> F64 { low + (high - low) * rng.float() }

pub fn angle(edit rng: Rng) -> F64 { tau * rng.float() }

// A point in the meadow that's at least `margin` from its edges.
pub fn point(edit rng: Rng, margin: F64 = 0.0) -> Vector {
  x = between(edit rng, margin, F64(meadow_size) - margin)
  y = between(edit rng, margin, F64(meadow_size) - margin)
  Vector { x, y }
}
