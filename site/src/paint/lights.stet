// The lights that move over the meadow. `clock` is a time in seconds.
import browser
import math { tau }
import random
import ../rules/chance
import ../rules/outcome { Outcome }
import ../rules/vector { Vector }
import ./brush { Pen }

pub fn paint_fireflies(pen: Pen, clock: F64) {
  var rng = random.new(1)
  for _ in 0..22 {
    home = chance.point(edit rng)
    beat = clock * chance.between(edit rng, 0.6, 1.2) + 100.0 * rng.float()
    place = home + Vector { x: 60.0 * (0.23 * beat).sin(), y: 40.0 * (0.37 * beat).cos() }
    shine = max(0.0, beat.sin())
    brush.glow(pen, place, 13.0, "214 255 140", 0.4 * shine)
    brush.disc(pen, place, 1.6, "rgb(240 255 200 / {shine})")
  }
}

// One fairy comes to dance the true circle for every ten points.
pub fn paint_fairies(pen: Pen, outcome: Outcome, clock: F64, presence: F64) {
  circle = outcome.ring.circle
  count = outcome.errors.score() / 10
  pen.global_alpha = presence
  for i in 0..count {
    angle = tau * F64(i) / F64(count) + 38.0 * clock / F64(circle.radius)
    beat = clock + 1.7 * F64(i)
    hover = Vector { y: -12.0 + 3.0 * (3.0 * beat).sin() }
    paint_fairy(
      pen,
      Vector.at(circle.center) + Vector.polar(F64(circle.radius), angle) + hover,
      beat,
    )
  }

  pen.global_alpha = 1
}

fn paint_fairy(pen: Pen, heart: Vector, beat: F64) {
  wing = "rgb(214 240 255 / 0.7)"
  body = "#fff8dc"

  brush.glow(pen, heart, 22.0, "255 226 150", 0.5)
  spread = 4.2 + 1.3 * (11.0 * beat).sin()
  for side in [-1.0, 1.0] {
    brush.blob(
      pen,
      heart + Vector { x: side * spread, y: -3.0 },
      spread,
      2.2,
      wing,
      tilt: -0.7 * side,
    )
    brush.blob(pen, heart + Vector { x: side * 3.2, y: 1.2 }, 2.8, 1.3, wing, tilt: 0.5 * side)
    brush.line(pen, [heart, heart + Vector { x: 1.4 * side, y: 9.0 }], 0.7, body)
  }

  dress = [Vector { y: -3.0 }, Vector { x: 2.8, y: 5.5 }, Vector { x: -2.8, y: 5.5 }]
  brush.polygon(pen, dress.map(corner => heart + corner), body)
  brush.disc(pen, heart + Vector { y: -4.0 }, 1.8, body)
}
