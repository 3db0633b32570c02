// What's in the meadow in each phase of the game. `seconds` is the time since the phase began.
import browser
import ../rules/grid { meadow_size }
import ../rules/outcome { Outcome }
import ../rules/score { Fault }
import ../rules/sight { Sight }
import ./brush { Pen }
import ./diagram
import ./flowers
import ./lights
import ./mushrooms
import ./timing { ease, settled }

pub fn paint(pen: Pen, sight: Sight, lens: Fault?, seconds: F64) {
  if sight.phase == :over {
    dim(pen, 0.45)
    for i, outcome in sight.outcomes {
      flowers.paint_garland(pen, outcome, 8.5, seconds - 0.3 * F64(i))
    }
  } else if sight.under_review() is some(outcome) {
    paint_growth(pen, sight, settled)
    paint_review(pen, outcome, lens, seconds)
  } else {
    paint_growth(pen, sight, seconds)
  }
}

pub fn paint_lights(pen: Pen, sight: Sight, lens: Fault?, seconds: F64, clock: F64) {
  lights.paint_fireflies(pen, clock)
  presence = ease(seconds, 2.8, 1.0)
  if sight.phase == :over {
    for outcome in sight.outcomes { lights.paint_fairies(pen, outcome, clock, presence) }
  } else if sight.under_review() is some(outcome) {
    // The fairies may pass over the true ring, but the fireflies may not.
    diagram.uncover_ring(pen, outcome.ring, lens, seconds)
    if lens is none { lights.paint_fairies(pen, outcome, clock, presence) }
  }
}

fn paint_growth(pen: Pen, sight: Sight, seconds: F64) {
  // Until the game is over the flowers are faint, so that they don't hide the arcs.
  pen.global_alpha = 0.3
  for outcome in sight.outcomes[..sight.round] { flowers.paint_garland(pen, outcome, 4.2, seconds) }
  pen.global_alpha = 1

  for mushroom in sight.standing {
    growth = ease(seconds, 0.3 + 0.7 * mushrooms.quirk(mushroom.spot), 0.45)
    if growth > 0.0 {
      mushrooms.paint(pen, mushroom.spot, mushroom.species, growth: growth)
    }
  }
}

// The rest of the meadow dims, which shows just which mushrooms were this ring's.
fn paint_review(pen: Pen, outcome: Outcome, lens: Fault?, seconds: F64) {
  shown = ease(seconds, 0.0, 0.5)
  dim(pen, 0.76 * shown)
  diagram.paint_errors(pen, outcome, lens, seconds)
  for spot in outcome.ring.mushrooms {
    mushrooms.paint(pen, spot, outcome.ring.species, growth: 1.0 - 0.25 * shown, light: 0.2 * shown)
  }

  diagram.paint_outlines(pen, outcome, lens, seconds)
}

fn dim(pen: Pen, share: F64) {
  pen.fill_style = "rgb(7 18 26 / {share})"
  pen.fill_rect(0, 0, meadow_size, meadow_size)
}
