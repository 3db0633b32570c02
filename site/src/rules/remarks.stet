// What the page says about a stroke or a tap.
import ./judge { least_degrees }
import ./outcome { Outcome }
import ./refusal { Refusal }
import ./score { Fault }

pub fn on_refusal(reason: Refusal) -> Text {
  match reason {
    :no_mushroom => "Hold down and draw a whole ring, without letting go."
    :gone_to_flower => "That ring has already gone to flower. Pick an arc of mushrooms."
    :stopped_short(degrees) => "That went {percent_of_turn(degrees)}% of the way around. It takes {percent_of_turn(least_degrees)}% to count, so try again."
    :beside_center =>
      "That loop misses the center of the ring it fits best. Follow the arc’s own curve."
    :near_center =>
      "That goes too near the center of the ring it fits best. Follow the arc’s own curve."
    :meadow_moved => "The meadow moved while you were drawing. That cost nothing, so try again."
    :basket_full => "Your basket is full. Put them back to pick others."
    :ring_needs_it => "That one has to stay. Its ring needs it to mark out its circle."
  }
}

// This rounds down, so that a stroke that was refused is never said to have gone far enough.
fn percent_of_turn(degrees: Int) -> Int { degrees * 100 / 360 }

expect percent_of_turn(269) == 74 and percent_of_turn(270) == 75

pub table on_score(score: Int) -> Str {
  93..=100 => "Fairy-made"
  80..=92  => "Fit for dancing"
  65..=79  => "A fair ring"
  40..=64  => "A stumbling dance"
  else     => "Pixie-led"
}

// How large one kind of error was, and which way it went.
pub fn on_fault(outcome: Outcome, fault: Fault) -> Text {
  size = outcome.errors.size_of(fault)
  if size == 0 { return flawless(fault) }

  percent = "{size / 10}.{size % 10}%"
  match fault {
    :center => "{percent} of a radius {direction(outcome.drift().angle())}"
    :radius => "{percent} too {if outcome.is_too_small() { "small" } else { "large" }}"
    :oval => "{percent} {stretch(outcome.oval.tilt)}"
    :shake => "{percent} wobble"
  }
}

table flawless(fault: Fault) -> Str {
  :center => "Dead center"
  :radius => "Just the right size"
  :oval   => "Perfectly round"
  :shake  => "Perfectly steady"
}

fn direction(angle: F64) -> Text {
  match eighths(angle).floor_mod(8) {
    0 => "to the right"
    1 => "down and right"
    2 => "too low"
    3 => "down and left"
    4 => "to the left"
    5 => "up and left"
    6 => "too high"
    else => "up and right"
  }
}

fn stretch(tilt: F64) -> Text {
  match eighths(tilt).floor_mod(4) {
    0 => "wider than tall"
    2 => "taller than wide"
    else => "longer on the slant"
  }
}

// An angle, to the nearest eighth of a turn.
fn eighths(angle: F64) -> Int { (angle.to_degrees() / 45.0).round().to_int_clamped() }

pub fn on_cost(points: Int) -> Text {
  if points == 0 { "0" } else { "−{points}" }
}
