// A finished ring goes to flower, just where the player drew it.
import browser
import math { tau }
import random
import ../rules/chance
import ../rules/outcome { Outcome }
import ../rules/vector { Vector }
import ./brush { Pen }
import ./mushrooms
import ./timing { ease }

// The flowers open along the stroke, over the first two seconds. Better rings have more of them.
pub fn paint_garland(pen: Pen, outcome: Outcome, size: F64, seconds: F64) {
  var rng = random.new(outcome.ring.id)
  points = outcome.points
  color = "rgb({mushrooms.color_of(outcome.ring.species)})"
  for i in 0..points.size by 2 {
    opened = size * ease(seconds, 1.5 * F64(i) / F64(points.size), 0.5)
    angle = chance.angle(edit rng)
    aside = Vector.polar(0.6 * size, angle)
    brush.blob(pen, points[i] - aside, opened, 0.38 * opened, "#3a7d54", tilt: angle)
    if rng.below(150) < 15 + outcome.errors.score() {
      paint_flower(
        pen,
        points[i] + aside,
        opened * chance.between(edit rng, 0.6, 1.1),
        angle,
        color,
      )
    }
  }
}

fn paint_flower(pen: Pen, center: Vector, radius: F64, angle: F64, color: Str) {
  pen.fill_style = color
  pen.begin_path()
  for i in 0..5 {
    petal = center + Vector.polar(0.6 * radius, angle + tau * F64(i) / 5.0)
    pen.move_to(petal.x, petal.y)
    pen.arc(petal.x, petal.y, 0.4 * radius, 0, tau)
  }

  pen.fill()
  brush.disc(pen, center, 0.28 * radius, "#fff2b0")
}
