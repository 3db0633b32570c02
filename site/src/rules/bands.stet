// Four changes turn the true ring into the player's stroke: it's moved, resized, squashed and
// shaken. The band that each one sweeps out is a picture of that kind of error.
import math { tau }
import ./outcome { Outcome }
import ./score { Fault }
import ./vector { Vector }

const segments = 120

// A curve before and after one error. They have a point for each of the same angles.
pub data Band { before: List<Vector>, after: List<Vector> }

pub fn Band.new(outcome: Outcome, fault: Fault) -> Band {
  oval = outcome.oval
  angles = if fault == :shake {
    outcome.points.map(point => (point - oval.center).angle())
  } else {
    List.filled_by(segments + 1, i => tau * F64(i) / F64(segments))
  }

  radius = F64(outcome.ring.circle.radius)
  ring = angles.map(angle => Vector.at(outcome.ring.circle.center) + Vector.polar(radius, angle))
  moved = angles.map(angle => oval.center + Vector.polar(radius, angle))
  resized = angles.map(angle => oval.center + Vector.polar(oval.radius(), angle))
  squashed = angles.map(angle => oval.center + Vector.polar(oval.reach(angle), angle))
  match fault {
    :center => Band { before: ring, after: moved }
    :radius => Band { before: moved, after: resized }
    :oval => Band { before: resized, after: squashed }
    :shake => Band { before: squashed, after: outcome.points }
  }
}

// The curve when a share of the change has been made.
pub fn Band.partway(self, share: F64) -> List<Vector> {
  List.filled_by(@before.size, i => @before[i].toward(@after[i], share))
}
