// What the page says about a stroke.
import ./judge { Refusal, least_degrees }

pub fn on_refusal(reason: Refusal) -> Text {
  match reason {
    :too_short => "Hold down and draw a whole ring, without letting go."
    :stopped_short(degrees) => "That went {percent_of_turn(degrees)}% of the way around. It takes {percent_of_turn(least_degrees)}% to count, so try again."
    :beside_center =>
      "That loop misses the center of the ring it fits best. Follow the arc’s own curve."
  }
}

// This rounds down, so that a stroke that was refused is never said to have gone far enough.
fn percent_of_turn(degrees: Int) -> Int { degrees * 100 / 360 }

expect percent_of_turn(269) == 74 and percent_of_turn(270) == 75
