// Strokes, games and entries for other files' tests to start from.
import time { Date }
import ./entry { Entry }
import ./game { Game }
import ./grid { Spot }
import ./hands { Hand, circle, stroke_of }
import ./sowing { MeadowNumber, sow }

// This is the day on which a page's tests begin.
pub const today = Date.parse("2027-03-01") else panic("that isn't a date")

// A meadow's first ring in its first year, its second in its second, and so on, each drawn too
// large by this many percent.
pub fn the_seven(number: MeadowNumber, percent: F64 = 0.0) -> List<Hand> {
  seasons = sow(number).meadow.seasons
  List.filled_by(7, round => {
    exact = Hand.on(seasons[round].rings[round].circle)
    Hand { ..exact, radius: exact.radius * (1.0 + percent / 100.0) }
  })
}

// The first five rings of meadow 7, written out so that a change to the meadow would show.
pub const five_in_meadow_7: List<Hand> = [
  circle(143.0, 316.0, 540.0), circle(177.0, 649.0, 393.0), circle(219.0, 511.0, 518.0),
  circle(167.0, 559.0, 709.0), circle(227.0, 381.0, 392.0),
]

// The game in which these strokes were drawn, with the last of them under review.
pub fn game_after(hands: [Hand], number: MeadowNumber = 42, steps: Size = 180) -> Game {
  var game = Game(sow(number).meadow)
  for hand in hands {
    game.advance()
    game.submit(stroke_of(hand.trace(steps: steps)))
  }

  game
}

// Tries to pick these mushrooms, by their places among those that are standing.
pub fn pick_at_random(edit game: Game, choices: [u8]) {
  for choice in choices {
    standing = game.standing_mushrooms()
    game.pick(copy standing[Int(choice) % standing.size].spot) catch _ {}
  }
}

// These are two of the twelve fly agarics of ring 0, in the first year of meadow 42.
pub const the_two: List<Spot> = [Spot { x: 491, y: 466 }, Spot { x: 516, y: 465 }]

pub fn entry_of(
  number: MeadowNumber,
  hands: [Hand],
  serial: Size = 0,
  is_replay: Bool = false,
  id: Str? = none,
  steps: Size = 180,
) -> Entry {
  Entry.of(
    game_after(hands, number: number, steps: steps),
    id else "game-{serial}",
    serial,
    number,
    today,
    is_replay,
  )
}
