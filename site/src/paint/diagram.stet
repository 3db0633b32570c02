// The true ring, the player's stroke, and the errors that lie between them.
import browser
import math { pi }
import ../rules/bands { Band }
import ../rules/outcome { Outcome }
import ../rules/ring { Ring }
import ../rules/score { Fault }
import ../rules/vector { Vector }
import ./brush { Pen }
import ./colors
import ./timing { ease }

// The part of the diagram that lies behind the ring's mushrooms.
pub fn paint_errors(pen: Pen, outcome: Outcome, lens: Fault?, seconds: F64) {
  match lens {
    some(fault) => paint_one(pen, outcome, fault)
    none => paint_all(pen, outcome, seconds)
  }
}

// The part that goes over them.
pub fn paint_outlines(pen: Pen, outcome: Outcome, lens: Fault?, seconds: F64) {
  if lens is some(fault) {
    brush.line(pen, outcome.points, 1.3, "rgb(255 253 244 / 0.25)")
    paint_ring(pen, outcome.ring, lens, seconds)
    if fault == :center { paint_centers(pen, outcome, 1.0) }
  } else {
    paint_ring(pen, outcome.ring, lens, seconds)
    brush.line(pen, outcome.points, 2.4, colors.stroke)
    if seconds > 0.8 { paint_centers(pen, outcome, ease(seconds, 1.1, 0.5)) }
  }
}

// Rubs the true ring's shape out of a canvas above the diagram's, so what's there seems behind it.
pub fn uncover_ring(pen: Pen, ring: Ring, lens: Fault?, seconds: F64) {
  pen.save()
  pen.global_composite_operation = :destination_out
  paint_ring(pen, ring, lens, seconds)
  pen.restore()
}

// Once the ring has drawn itself, it turns into the stroke one error at a time.
fn paint_all(pen: Pen, outcome: Outcome, seconds: F64) {
  for i, fault in Fault.all {
    share = ease(seconds, 1.1 + 0.55 * F64(i), 0.5)
    if share > 0.0 {
      paint_band(pen, Band(outcome, fault), share, 1.1, colors.of_fault(fault))
    }
  }
}

fn paint_one(pen: Pen, outcome: Outcome, fault: Fault) {
  band = Band(outcome, fault)
  color = colors.of_fault(fault)
  paint_band(pen, band, 1.0, 2.2, color)
  if fault != :center {
    brush.dashes(pen, band.before, 1.3, "rgb(255 253 244 / 0.85)")
  }

  oval = outcome.oval
  match fault {
    :radius => {
      brush.disc(pen, oval.center, 5.0, color)
      brush.arrow(pen, oval.center, oval.center + Vector.polar(oval.radius(), -pi / 4.0), color)
    }
    :oval => for quarter in 0..4 {
      angle = oval.tilt + F64(quarter) * pi / 2.0
      brush.arrow(pen, oval.center, oval.center + Vector.polar(oval.reach(angle), angle), color)
    }
    :center | :shake => {}
  }
}

fn paint_band(pen: Pen, band: Band, share: F64, edge_width: F64, color: Str) {
  edge = band.partway(share)
  brush.polygon(pen, band.before + edge.reversed(), "{color}59")
  brush.line(pen, edge, edge_width, color)
}

// The outline spreads both ways from the middle of the surviving arc. Of the four kinds of error,
// only the center's is shown with it.
fn paint_ring(pen: Pen, ring: Ring, lens: Fault?, seconds: F64) {
  share = match lens {
    none => ease(seconds, 0.1, 0.7)
    some(:center) => 1.0
    some(_) => return
  }

  center = Vector.at(ring.circle.center)
  middle = (Vector.at(ring.mushrooms[ring.mushrooms.size / 2]) - center).angle()

  // Each way has its own arc. With rounded angles, Chromium may take one whole turn for none.
  pen.begin_path()
  pen.arc(center.x, center.y, ring.circle.radius, middle - pi * share, middle)
  pen.arc(center.x, center.y, ring.circle.radius, middle, middle + pi * share)
  brush.ink(pen, 8.0, "{colors.true_ring}26")
  brush.ink(pen, 3.0, colors.true_ring)
}

fn paint_centers(pen: Pen, outcome: Outcome, share: F64) {
  center = Vector.at(outcome.ring.circle.center)
  mistaken = center + outcome.drift() * share
  brush.line(pen, [center, mistaken], 3.0, colors.of_fault(:center))
  brush.disc(pen, center, 5.0, colors.true_ring)
  brush.disc(pen, mistaken, 3.6, colors.stroke)
}
