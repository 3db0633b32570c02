// What's in the meadow in each phase of the game. `seconds` is the time since the phase began.
import browser
import ../rules/attempt { Attempt }
import ../rules/game { Game }
import ../rules/grid { meadow_size }
import ../rules/score { Fault }
import ./brush { Pen }
import ./diagram
import ./flowers
import ./lights
import ./mushrooms
import ./timing { ease, settled }

pub fn paint(pen: Pen, game: Game, lens: Fault?, seconds: F64) {
  if game.phase == :over {
    dim(pen, 0.45)
    for i, attempt in game.attempts {
      flowers.paint_garland(pen, attempt, 8.5, seconds - 0.3 * F64(i))
    }
  } else if game.under_review() is some(attempt) {
    paint_growth(pen, game, settled)
    paint_review(pen, attempt, lens, seconds)
  } else {
    paint_growth(pen, game, seconds)
  }
}

pub fn paint_lights(pen: Pen, game: Game, lens: Fault?, seconds: F64, clock: F64) {
  lights.paint_fireflies(pen, clock)
  presence = ease(seconds, 2.8, 1.0)
  if game.phase == :over {
    for attempt in game.attempts { lights.paint_fairies(pen, attempt, clock, presence) }
  } else if game.under_review() is some(attempt) {
    // The fairies may pass over the true ring, but the fireflies may not.
    diagram.uncover_ring(pen, attempt.ring, lens, seconds)
    if lens is none { lights.paint_fairies(pen, attempt, clock, presence) }
  }
}

fn paint_growth(pen: Pen, game: Game, seconds: F64) {
  // Until the game is over the flowers are faint, so that they don't hide the arcs.
  pen.global_alpha = 0.3
  for attempt in game.attempts[..game.round] { flowers.paint_garland(pen, attempt, 4.2, seconds) }
  pen.global_alpha = 1

  for mushroom in game.standing_mushrooms() {
    growth = ease(seconds, 0.3 + 0.7 * mushrooms.quirk(mushroom.spot), 0.45)
    if growth > 0.0 {
      mushrooms.paint(pen, mushroom.spot, mushroom.species, growth: growth)
    }
  }
}

// The rest of the meadow dims, which shows just which mushrooms were this ring's.
fn paint_review(pen: Pen, attempt: Attempt, lens: Fault?, seconds: F64) {
  shown = ease(seconds, 0.0, 0.5)
  dim(pen, 0.76 * shown)
  diagram.paint_errors(pen, attempt, lens, seconds)
  for spot in attempt.ring.mushrooms {
    mushrooms.paint(pen, spot, attempt.ring.species, growth: 1.0 - 0.25 * shown, light: 0.2 * shown)
  }

  diagram.paint_outlines(pen, attempt, lens, seconds)
}

fn dim(pen: Pen, share: F64) {
  pen.fill_style = "rgb(7 18 26 / {share})"
  pen.fill_rect(0, 0, meadow_size, meadow_size)
}
