// One moment of a game, as it's shown. It has none of a Game's moves.
import ./game { Game, Phase }
import ./meadow { Round }
import ./outcome { Outcome }
import ./season { Mushroom }
import ./sowing { MeadowNumber }
import ./terrain { Terrain }

pub data Sight {
  number: MeadowNumber,
  terrain: Terrain,
  round: Round,
  phase: Phase,
  outcomes: List<Outcome>,
  standing: List<Mushroom>,
}

pub fn Sight.of(number: MeadowNumber, terrain: Terrain, game: Game) -> Sight {
  Sight {
    number,
    terrain,
    round: game.round,
    phase: game.phase,
    outcomes: game.attempts.map(attempt => attempt.outcome()),
    standing: game.standing_mushrooms(),
  }
}

pub fn Sight.under_review(self) -> read Outcome? {
  if @phase == :reviewing { @outcomes[@round] } else { none }
}
