// What a whole game's strokes say about the player.
import ./outcome { Outcome }
import ./score { Fault }

pub fn lost_to(outcomes: [Outcome], fault: Fault) -> Int {
  outcomes.sum(outcome => outcome.errors.cost_of(fault))
}

// The kind of error that cost the most, or none if none cost anything.
fn costliest(outcomes: [Outcome]) -> Fault? {
  worst = try Fault.all.max_by(fault => lost_to(outcomes, fault))
  if lost_to(outcomes, worst) > 0 { worst } else { none }
}

pub fn advice(outcomes: [Outcome]) -> Text {
  fault = costliest(outcomes) else return "Not a point lost. The fairies suspect a compass."
  cost = "cost you most: {lost_to(outcomes, fault).with_noun("point", "points")}"
  match fault {
    :center =>
      "Mistaken centers {cost}. Picture a spoke from each end of the arc, and see where they cross."
    :radius =>
      "Mistaken radii {cost}. Your rings run {if run_small(outcomes) { "small" } else { "large" }}."
    :oval => "Ovals {cost}. Try drawing from the elbow, with your wrist still."
    :shake => "A shaky hand {cost}. A quick, bold stroke is smoother than a careful one."
  }
}

fn run_small(outcomes: [Outcome]) -> Bool {
  2 * lost_to(outcomes.filter(outcome => outcome.is_too_small()), :radius)
    > lost_to(outcomes, :radius)
}

pub table rank(total: Int) -> Str {
  630..=700 => "One of the fair folk"
  550..=629 => "Keeper of the rings"
  450..=549 => "Moonlight dancer"
  300..=449 => "Mushroom gatherer"
  else      => "Lost traveler"
}
