import ./attempt { Attempt }
import ./hands { Hand, circle }
import ./journal { Journal }
import ./sample_games { game_after, the_seven, today }
import ./samples { sample_ring }
import ./sowing { sow }
import ./vector { Vector }

const steady = circle(200.0, 500.0, 500.0)

fn advice_for(hands: [Hand]) -> Text {
  advice(hands.map(hand => Attempt(hand.stroke(), [sample_ring(0, 500, 500, 200)]).outcome()))
}

test "the advice is about the error that cost most over the whole game" {
  oval = Hand { ..steady, stretch: 0.1 }
  misplaced = Hand { ..steady, center: Vector { x: 530.0, y: 500.0 } }
  expect advice_for([oval, misplaced]).starts_with("Mistaken centers cost you most: 15 points.")
  expect advice_for([oval, misplaced, oval]).starts_with("Ovals cost you most: 22 points.")
  expect advice_for([steady]).starts_with("Not a point lost.")
}

test "rings run small or large by their mean, and not by their number" {
  expect advice_for([204.0, 204.0, 180.0].map(radius => Hand { ..steady, radius }))
    == "Mistaken radii cost you most: 14 points. Your rings run small."
  expect advice_for([196.0, 196.0, 220.0].map(radius => Hand { ..steady, radius }))
    == "Mistaken radii cost you most: 14 points. Your rings run large."
}

test "one wild year doesn't outweigh a habit that cost more" {
  // The oval is four times as long as it's wide, and the others are each 18% off center.
  wild = Hand { ..steady, stretch: 0.6 }
  misplaced = Hand { ..steady, center: Vector { x: 536.0, y: 500.0 } }
  expect advice_for([wild] + List.filled(6, misplaced))
    .starts_with("Mistaken centers cost you most: 108 points.")
}

test "rings whose mean is under 2.0% off, as it's rounded, run true to size" {
  true_to_size = "On average, your rings run true to size."
  (radii, total, lean) = each(
    ([108.0, 189.2, 139.5, 182.6, 207.0, 228.8, 247.0], 640, true_to_size),
    ([108.0, 189.2, 139.5, 182.6, 207.0, 228.8, 222.3], 630, true_to_size),
    ([104.4, 172.0, 155.0, 166.0, 230.0, 208.0, 247.0], 687, true_to_size),
    ([103.2, 172.0, 155.0, 166.0, 230.0, 208.0, 247.0], 686, "Your rings run small."),
    ([136.8, 172.0, 155.0, 166.0, 230.0, 208.0, 247.0], 686, "Your rings run large."),
  )
  game = game_after(List.filled_by(7, i => Hand { ..the_seven(42)[i], radius: radii[i] }))
  expect game.total() == total
  expect advice(game.attempts.map(attempt => attempt.outcome()))
    == "Mistaken radii cost you most: {700 - total} points. {lean}"
}

type Tenths = Int where -150 <= it <= 150

// Each ring is too large by some tenths of a percent.
test "an ending never disagrees about size with a journal of just that game" (sizes: [Tenths; 7]) {
  var hands = the_seven(42)
  for i, size in sizes { hands[i].radius *= 1.0 + F64(size) / 1000.0 }
  game = game_after(hands, steps: 60)
  entry = Entry.of(game, "game", 0, 42, today, false)
  progress = Progress.of(Journal.of([entry])) else panic("it's a first play")
  said = advice(game.attempts.map(attempt => attempt.outcome()))
  expect advice(entry.sight(sow(42), none).outcomes) == said
  if said.starts_with("Mistaken radii") {
    for lean in ["true to size", "small", "large"] {
      expect said.contains(lean) == progress.on_radius().contains(lean)
    }
  }
}
