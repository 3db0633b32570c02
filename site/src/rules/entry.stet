// A finished game, as the journal keeps it. Its figures are kept as they were shown, and are never
// worked out again from its lighter strokes.
import json { Json }
import time { Date }
import ./attempt { Attempt }
import ./game { Basket, Game, is_unfinished, standing_in }
import ./line { Line }
import ./meadow { Meadow, Round, round_count }
import ./outcome { Outcome }
import ./oval { Oval }
import ./score { Errors, Fault }
import ./season { Season, ring_count }
import ./sight { Sight }
import ./sowing { Land, MeadowNumber }

type RingId = Int where 0 <= it < ring_count

// What an entry keeps of one round.
pub data SavedRound {
  ring: RingId,
  oval: Oval,
  errors: Errors,
  is_too_small: Bool,
  line: Line,
  basket: Basket = [],
}

pub SavedRound is Json

// A later game has a higher `serial`, even if the clock has been put back.
pub type Entry {
  pub readonly key id: Text,
  pub readonly serial: Size,
  pub readonly number: MeadowNumber,
  pub readonly date: Date,
  pub readonly is_replay: Bool,
  pub readonly rounds: List<SavedRound>,
}
  claim @rounds.size == round_count

pub Entry is Json {
  is_saved = true
  rounds as "years"
}

pub fn Entry.of(
  game: Game,
  id: Str,
  serial: Size,
  number: MeadowNumber,
  date: Date,
  is_replay: Bool,
) -> Entry {
  require game.attempts.size == round_count

  // It has the figures that the player saw.
  claim every round, attempt in game.attempts {
    saved = result.rounds[round]
    saved.errors == attempt.errors and saved.ring == attempt.ring.id
  }

  claim result.total() == game.total()

  // It has the mushrooms that the player saw too, in the scored ring and all around it.
  claim every round, attempt in game.attempts {
    season = result.season(game.meadow, round)
    identical(season, game.meadow.seasons[round].without(game.baskets[round]))
      and season.rings[attempt.ring.id] == attempt.ring
  }

  rounds =
    List.filled_by(round_count, round => SavedRound.of(game.attempts[round], game.baskets[round]))
  Entry { id, serial, number, date, is_replay, rounds }
}

fn SavedRound.of(attempt: Attempt, basket: Basket) -> SavedRound {
  SavedRound {
    ring: attempt.ring.id,
    oval: attempt.oval,
    errors: attempt.errors,
    is_too_small: attempt.outcome().is_too_small(),
    line: Line.of(attempt.stroke),
    basket,
  }
}

pub fn Entry.total(self) -> Int { @rounds.sum(saved => saved.errors.score()) }

pub fn Entry.cost_of(self, fault: Fault) -> Int {
  @rounds.sum(saved => saved.errors.cost_of(fault))
}

// This holds for whatever can be read as an entry, and not just for those that were written here.
pub proof fn adds_up_to_700(entry: Entry) {
  spec eye = entry.cost_of(:center) + entry.cost_of(:radius)
  spec hand = entry.cost_of(:oval) + entry.cost_of(:shake)
  claim entry.total() + eye + hand == 700
}

// A year's mushrooms, less its picks. Only a damaged entry has picks that couldn't have been made,
// and that can't be told without growing its meadow. Then the year is shown as it came up.
fn Entry.season(self, meadow: Meadow, round: Round) -> Season {
  (grown, basket) = (meadow.seasons[round], @rounds[round].basket)
  if grown.can_spare(basket) { grown.without(basket) } else { grown }
}

// One year's review as it first was, or for none, the game's ending.
pub fn Entry.sight(self, land: Land, reviewed: Round?) -> Sight {
  round = reviewed else round_count - 1
  outcomes = List.filled_by(round + 1, i => Outcome {
    points: @rounds[i].line.points(),
    ring: @season(land.meadow, i).rings[@rounds[i].ring],
    oval: @rounds[i].oval,
    errors: @rounds[i].errors,
  })

  season = @season(land.meadow, round)
  finished = outcomes.map(outcome => outcome.ring)
  unfinished = season.rings.filter(ring => is_unfinished(ring, finished))
  Sight {
    number: @number,
    terrain: land.terrain,
    round,
    phase: if reviewed is none { :over } else { :reviewing },
    outcomes,
    standing: standing_in(season, unfinished),
  }
}
