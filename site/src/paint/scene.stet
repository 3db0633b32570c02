// All that grows or is marked on the ground, in each phase of the game.
import browser
import ../rules/attempt { Attempt }
import ../rules/game { Game }
import ../rules/grid { meadow_size }
import ../rules/score { Fault }
import ./brush { Pen }
import ./diagram
import ./mushrooms
import ./timing { ease }

// `seconds` is the time since the phase began.
pub fn paint(pen: Pen, game: Game, lens: Fault?, seconds: F64) {
  for stray in game.season().strays { mushrooms.paint(pen, stray.spot, stray.species) }
  for ring in game.unfinished_rings() {
    for spot in ring.mushrooms { mushrooms.paint(pen, spot, ring.species) }
  }

  if game.under_review() is some(attempt) { paint_review(pen, attempt, lens, seconds) }
}

// The rest of the meadow dims, which shows just which mushrooms were this ring's.
fn paint_review(pen: Pen, attempt: Attempt, lens: Fault?, seconds: F64) {
  shown = ease(seconds, 0.0, 0.5)
  pen.fill_style = "rgb(7 18 26 / {0.76 * shown})"
  pen.fill_rect(0, 0, meadow_size, meadow_size)
  for spot in attempt.ring.mushrooms {
    mushrooms.paint(pen, spot, attempt.ring.species, growth: 1.0 - 0.25 * shown, light: 0.2 * shown)
  }

  match lens {
    some(fault) => diagram.paint_one(pen, attempt, fault)
    none => diagram.paint_all(pen, attempt, seconds)
  }
}
