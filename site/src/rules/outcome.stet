// All that's shown of a scored stroke. Only an Attempt is judged, but this can outlive the
// pointer's positions that it was judged on.
import ./oval { Oval }
import ./ring { Ring }
import ./score { Errors }
import ./vector { Vector }

pub data Outcome { points: List<Vector>, ring: Ring, oval: Oval, errors: Errors }

// The step from the ring's center to the stroke's.
pub fn Outcome.drift(self) -> Vector { @oval.center - Vector.at(@ring.circle.center) }

pub fn Outcome.is_too_small(self) -> Bool { @oval.radius() < F64(@ring.circle.radius) }
