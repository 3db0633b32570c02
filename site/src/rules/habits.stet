// What a whole game's strokes say about the player.
import ./entry { Entry }
import ./game { Game }
import ./lean { Lean, signed_radius_error }
import ./mean { rounded_mean }
import ./outcome { Outcome }
import ./progress { Progress }
import ./score { Fault }

pub fn lost_to(outcomes: [Outcome], fault: Fault) -> Int {
  outcomes.sum(outcome => outcome.errors.cost_of(fault))
}

// The kind of error that cost the most, or none if none cost anything.
fn costliest(outcomes: [Outcome]) -> Fault? {
  worst = try Fault.all.max_by(fault => lost_to(outcomes, fault))
  if lost_to(outcomes, worst) > 0 { worst } else { none }
}

pub fn advice(outcomes: [Outcome]) -> Text {
  fault = costliest(outcomes) else return "Not a point lost. The fairies suspect a compass."
  cost = "cost you most: {lost_to(outcomes, fault).with_noun("point", "points")}"
  match fault {
    :center =>
      "Mistaken centers {cost}. Picture a spoke from each end of the arc, and see where they cross."
    :radius => "Mistaken radii {cost}. {on_lean(lean_of(outcomes))}"
    :oval => "Ovals {cost}. Try drawing from the elbow, with your wrist still."
    :shake => "A shaky hand {cost}. A quick, bold stroke is smoother than a careful one."
  }
}

table on_lean(lean: Lean) -> Str {
  :small        => "Your rings run small."
  :true_to_size => "On average, your rings run true to size."
  :large        => "Your rings run large."
}

fn lean_of(outcomes: [Outcome]) -> Lean {
  require not outcomes.is_empty()

  // A mean of 1.95% is the least that's rounded to 2.0%.
  spec tenths = outcomes.sum(it => (if it.is_too_small() { -1 } else { 1 }) * Int(it.errors.radius))
  claim (result == :small) == (10 * tenths <= -195 * outcomes.size)
  claim (result == :large) == (10 * tenths >= 195 * outcomes.size)

  sum = outcomes.sum(outcome => signed_radius_error(outcome.errors, outcome.is_too_small()))
  Lean.of(rounded_mean(sum, outcomes.size))
}

// A game's ending never disagrees about its rings' size with a journal that holds just that game.
pub proof fn ending_agrees_with_journal(game: Game, entry: Entry, progress: Progress) {
  require game.attempts.size == 7
  require identical(entry, Entry.of(game, entry.id, entry.serial, entry.number, entry.date, false))
  require progress.games.size == 1, identical(progress.games[0], entry)

  claim lean_of(game.attempts.map(attempt => attempt.outcome())) == Lean.of(progress.radius_bias())

  prove identical(progress.latest().flat_map(it => it.rounds), entry.rounds)
  prove every round, attempt in game.attempts {
    entry.rounds[round].is_too_small == attempt.outcome().is_too_small()
  }
}

pub table rank(total: Int) -> Str {
  630..=700 => "One of the fair folk"
  550..=629 => "Keeper of the rings"
  450..=549 => "Moonlight dancer"
  300..=449 => "Mushroom gatherer"
  else      => "Lost traveler"
}
