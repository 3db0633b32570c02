// A stroke that counted, with its errors sorted by kind.
import ./judge
import ./outcome { Outcome }
import ./oval { Oval }
import ./refusal { Refusal }
import ./ring { Ring }
import ./score { Errors, Permille }
import ./stroke { Stroke }
import ./vector { Vector }

pub type Attempt {
  pub readonly stroke: Stroke,
  pub readonly ring: Ring,
  pub readonly oval: Oval,
  pub readonly errors: Errors,
}
  // Only a stroke that travels most of the way around has a score.
  claim judge.travel(@stroke, @ring) >= 270
  // Its errors are those of its own stroke, against its own ring.
  claim identical(@oval, Oval.under(@stroke))
  claim @errors == errors_of(@stroke, @oval, @ring)

pub fn Attempt.new(stroke: Stroke, rings: [Ring]) -> Attempt fails Refusal {
  require not rings.is_empty()

  claim succeeds == (judge.travel(stroke, judge.best_fit(stroke, rings)) >= 270)
  claim if succeeds { rings.has(result.ring) and identical(result.stroke, stroke) }
  claim if succeeds {
    every other in rings {
      judge.misfit(stroke, result.ring) <= judge.misfit(stroke, other)
    }
  }

  ring = judge.ring_to_score(stroke, rings)
  oval = Oval.under(stroke)
  Attempt { stroke, ring, oval, errors: errors_of(stroke, oval, ring) }
}

// The same stroke is just as oval and just as shaky, whichever ring it's scored against.
pub proof fn hand_errors_ignore_the_ring(one: Attempt, other: Attempt) {
  require identical(one.stroke, other.stroke)

  claim one.errors.oval == other.errors.oval and one.errors.shake == other.errors.shake
}

// Nobody scores more or less for a ring's kind, or for which of its mushrooms are left.
pub proof fn only_the_circle_counts(one: Attempt, other: Attempt) {
  require identical(one.stroke, other.stroke), one.ring.circle == other.ring.circle

  claim one.errors == other.errors
}

// A mistaken center is never charged as a mistaken radius too.
pub proof fn radius_error_ignores_the_center(one: Attempt, other: Attempt) {
  require identical(one.stroke, other.stroke), one.ring.circle.radius == other.ring.circle.radius

  claim one.errors.radius == other.errors.radius
}

pub fn Attempt.outcome(self) -> Outcome {
  Outcome { points: @stroke.points, ring: @ring, oval: @oval, errors: @errors }
}

// The first two errors compare the oval with the ring, and are the eye's. The other two don't
// depend on the ring at all, and are the hand's.
fn errors_of(stroke: Stroke, oval: Oval, ring: Ring) -> Errors {
  radius = F64(ring.circle.radius)
  Errors {
    center: permille(oval.center.distance_to(Vector.at(ring.circle.center)) / radius),
    radius: permille((oval.radius() - radius).abs() / radius),
    oval: permille(oval.long / oval.short - 1.0),
    shake: permille(wobble(stroke, oval) / oval.radius()),
  }
}

// The root mean square of the stroke's distance from its oval.
fn wobble(stroke: Stroke, oval: Oval) -> F64 {
  stroke.mean(point => oval.distance_to(point).powi(2)).sqrt()
}

// An error that couldn't be measured is the largest, so that a slip in the fit never earns points.
fn permille(share: F64) -> Permille {
  rounded = (1000.0 * share).round().to_int() else return u32.max_value()
  u32.of(rounded) else u32.max_value()
}

expect permille(0.1234) == 123 and permille(0.0) == 0
expect permille(each(F64.nan(), F64.infinity(), 1e7)) == u32.max_value()
