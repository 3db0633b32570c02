// What's saved of a game. It's only the picks and the strokes, which are played again when it's
// resumed, so no saved text can break the claims on a Game.
import json { Json }
import ./game { Basket, Game }
import ./meadow { Meadow }
import ./sowing { MeadowNumber, sow }
import ./stroke { Stroke }
import ./vector { Vector }

// A drag can leave the meadow, but no screen is a thousand meadows wide.
pub type Reach = F64 where -1000000.0 <= it <= 1000000.0

data Position { x: Reach, y: Reach }
Position is Json

// A game `is_left_out` if it was finished, and the browser wouldn't save it in the journal.
pub type Record {
  pub readonly number: MeadowNumber,
  traces: List<List<Position>>,
  baskets: List<Basket> = [],
  is_reviewing: Bool,
  pub readonly is_left_out: Bool = false,
}

pub Record is Json

pub fn Record.of(number: MeadowNumber, game: Game, is_left_out: Bool = false) -> Record {
  traces =
    game.attempts.map(attempt => attempt.stroke.trace.map(it => Position { x: it.x, y: it.y }))
  Record {
    number,
    traces,
    baskets: game.baskets,
    is_reviewing: game.phase == :reviewing,
    is_left_out,
  }
}

// The meadow that a page opens in, when its tab keeps this game and its address has this link.
pub fn Record.meadow_to_open(self, linked: MeadowNumber?) -> MeadowNumber {
  spec kept = @resume(sow(@number).meadow)

  // No link takes the place of an unfinished game that has a scored year.
  claim if kept.attempts.size > 0 and kept.phase != :over { result == @number }
  claim if kept.attempts.size == 0 or kept.phase == :over { result == (linked else @number) }

  other = linked else return @number
  if other != @number and @resume(sow(@number).meadow).is_at_stake() { @number } else { other }
}

// Plays the game again, and stops at a pick that's refused, or a stroke that doesn't go far enough
// around its ring.
pub fn Record.resume(self, take meadow: Meadow) -> Game {
  var game = Game(meadow)
  for trace in @traces {
    game.advance()
    @pick_again(edit game) catch _ { return game }
    stroke = Stroke.of(trace.map(it => Vector { x: it.x, y: it.y })) else return game
    game.score_against_rings(stroke) catch _ { return game }
  }

  if not @is_reviewing { game.advance() }
  @pick_again(edit game) catch _ { return game }
  game
}

// An older page saved no baskets.
fn Record.pick_again(self, edit game: Game) {
  basket = @baskets.get(game.round) else return
  for spot in basket { game.pick(spot) }
}
