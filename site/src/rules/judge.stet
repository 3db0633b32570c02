// Decides which ring a stroke is scored against, and whether it's scored at all.
import ./oval { Oval }
import ./refusal { Refusal }
import ./ring { Ring }
import ./stroke { Stroke }
import ./vector { Vector }

// "Most of the way around" is three quarters of a turn.
pub const least_degrees = 270

// Near the center, the least mark sweeps a wide angle without going around the ring. So travel only
// counts beyond this share of the radius.
const hub = 0.25

// A stroke that sweeps this far about its own middle looks like a closed loop.
const closed_degrees = 340

// How badly a stroke fits a ring, in hundredths of a unit. It's the mean distance from the stroke
// to the outline, plus that from the ring's mushrooms to the stroke. Without the second part, a
// misjudged circle through one ring's arc could be given to a ring whose arc it never went near.
pub fn misfit(stroke: Stroke, ring: Ring) -> Int {
  center = Vector.at(ring.circle.center)
  off_outline = stroke.mean(point => (point.distance_to(center) - F64(ring.circle.radius)).abs())

  // A stroke may leave its gap on the mushrooms, so its oval counts as part of it.
  oval = Oval.under(stroke)
  off_mushrooms =
    ring.mushrooms.map(Vector.at).sum(cap => min(stroke.distance_to(cap), oval.distance_to(cap)))
  (100.0 * (off_outline + off_mushrooms / F64(ring.mushrooms.size))).to_int_clamped()
}

// How badly a stroke fits the flowers that lie along an earlier one, on the same scale.
pub fn misfit_to_flowers(stroke: Stroke, flowers: Stroke) -> Int {
  off_flowers = stroke.mean(point => flowers.distance_to(point))
  off_stroke = flowers.mean(point => stroke.distance_to(point))
  (100.0 * (off_flowers + off_stroke)).to_int_clamped()
}

pub fn travel(stroke: Stroke, ring: Ring) -> Int {
  stroke.degrees_around(Vector.at(ring.circle.center), berth: hub * F64(ring.circle.radius))
}

// Of rings that fit equally well, this takes the first.
pub fn best_fit(stroke: Stroke, rings: [Ring]) -> Ring {
  require not rings.is_empty()

  claim rings.has(result)
  claim every other in rings { misfit(stroke, result) <= misfit(stroke, other) }

  rings.min_by(ring => misfit(stroke, ring)) else panic("there are no rings")
}

// Whether a stroke fits some earlier stroke's flowers better than every ring. A ring wins a tie.
pub fn fits_flowers_best(stroke: Stroke, earlier: [Stroke], rings: [Ring]) -> Bool {
  require not rings.is_empty()

  to_beat = misfit(stroke, best_fit(stroke, rings))
  earlier.any(flowers => misfit_to_flowers(stroke, flowers) < to_beat)
}

pub fn ring_to_score(stroke: Stroke, rings: [Ring]) -> Ring fails Refusal {
  require not rings.is_empty()

  claim succeeds == (travel(stroke, best_fit(stroke, rings)) >= 270)
  claim if succeeds { rings.has(result) and travel(stroke, result) >= 270 }
  claim if succeeds {
    every other in rings { misfit(stroke, result) <= misfit(stroke, other) }
  }

  best = best_fit(stroke, rings)
  degrees = travel(stroke, best)
  if degrees >= least_degrees { return best }
  if stroke.degrees_around(Vector.at(best.circle.center)) >= least_degrees {
    fail Refusal.near_center
  }

  if stroke.degrees_around(stroke.centroid()) >= closed_degrees { fail Refusal.beside_center }
  fail Refusal.stopped_short(degrees)
}
