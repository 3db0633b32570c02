// A game: one ring to finish in each round, while the meadow ages.
import ./attempt { Attempt }
import ./grid { Spot }
import ./judge
import ./meadow { Meadow, Round, round_count }
import ./pick_proof { one_more_pick }
import ./refusal { Refusal }
import ./ring { Ring }
import ./score { full_marks }
import ./season { Mushroom, Season }
import ./stroke { Stroke }

pub const best_total = round_count * full_marks

pub const basket_size = 8

// Where the mushrooms stood that were picked in one year.
pub type Basket = List<Spot> where it.size <= basket_size

pub type Phase = drawing | reviewing | over

pub type Game {
  pub readonly meadow: Meadow,
  pub readonly round: Round = 0,
  pub readonly phase: Phase = :drawing,
  pub readonly attempts: List<Attempt> = [],
  pub readonly baskets: List<Basket> = [[]],
}
  // Each round is scored exactly once, and the game isn't over until they all have been.
  claim @attempts.size == @round + (if @phase == :drawing { 0 } else { 1 })
  claim if @phase == :over { @round == round_count - 1 }
  // Each year has its own basket, which never leaves a ring too bare to determine its circle.
  claim @baskets.size == @round + 1
  claim every round, basket in @baskets { @meadow.seasons[round].can_spare(basket) }
  // Each year's score is for one of that year's rings, less what was picked from it.
  claim every round, attempt in @attempts {
    @meadow.seasons[round].without(@baskets[round]).rings.has(attempt.ring)
  }
  // A ring whose circle has been shown can't be scored again.
  claim every later in 0..@attempts.size {
    every earlier in 0..later { @attempts[earlier].ring.id != @attempts[later].ring.id }
  }

pub fn Game.new(take meadow: Meadow) -> Game {
  claim identical(result.meadow, meadow) and result.round == 0 and result.phase == :drawing
  claim result.basket().is_empty()

  Game { meadow }
}

pub fn Game.basket(self) -> read Basket { @baskets[@round] }

// This year's mushrooms, less those that have been picked.
pub fn Game.season(self) -> Season {
  claim identical(result, @meadow.seasons[@round].without(@baskets[@round]))
  claim if @basket().is_empty() { identical(result, @meadow.seasons[@round]) }

  @meadow.seasons[@round].without(@basket())
}

// Each is as it was in the year that it was scored.
pub fn Game.finished_rings(self) -> List<Ring> { @attempts.map(attempt => attempt.ring) }

// A finished ring goes to flower, and has no mushrooms in later rounds. These are the rest.
pub fn Game.unfinished_rings(self) -> List<Ring> {
  claim every ring in result { @season().rings.has(ring) }
  claim every ring in @season().rings {
    result.has(ring) == (every attempt in @attempts { attempt.ring.id != ring.id })
  }

  // There's always a ring left to draw.
  claim result.size == 9 - @attempts.size and not result.is_empty()

  finished = @finished_rings()
  proof each_attempt_takes_one_ring(@season(), finished)
  @season().rings.filter(ring => is_unfinished(ring, finished))
}

// A ring is a different one each year, but keeps its id.
pub fn is_unfinished(ring: Ring, finished: [Ring]) -> Bool {
  finished.all(other => other.id != ring.id)
}

proof fn each_attempt_takes_one_ring(season: Season, finished: [Ring]) {
  require finished.all_distinct(ring => ring.id)
  require every ring in finished { 0 <= ring.id < 9 }

  claim season.rings.count(ring => is_unfinished(ring, finished)) == 9 - finished.size

  if finished.last() is some(last) {
    earlier = finished[..finished.size - 1]
    each_attempt_takes_one_ring(season, earlier)
    count_differs_at(
      season.rings,
      last.id,
      ring => is_unfinished(ring, finished),
      ring => is_unfinished(ring, earlier),
    )
  }
}

// The mushrooms as the player sees them, from back to front, with nothing to say which are strays.
pub fn Game.standing_mushrooms(self) -> List<Mushroom> {
  claim is_permutation(result, @season().strays + @unfinished_rings().flat_map(crop_of))
  claim every seen in result {
    @season().strays.has(seen) or any ring in @unfinished_rings() {
      ring.mushrooms.has(seen.spot) and seen.species == ring.species
    }
  }

  claim every i in 1..result.size { result[i - 1].spot.y <= result[i].spot.y }

  standing_in(@season(), @unfinished_rings())
}

pub fn standing_in(season: Season, rings: [Ring]) -> List<Mushroom> {
  var standing = copy season.strays
  for at, ring in rings {
    invariant standing == season.strays + rings[..at].flat_map(crop_of)

    standing.append(ring.mushrooms.map(spot => Mushroom { spot, species: ring.species }))
  }

  standing.sorted_by(mushroom => mushroom.spot.y)
}

pub spec fn crop_of(ring: Ring) -> [Mushroom] {
  ring.mushrooms.map(spot => Mushroom { spot, species: ring.species })
}

// Whatever the player sees near an outline is that ring's own, and of its kind. So nothing marks a
// finished ring, which would invite a stroke that can't be scored against it.
pub proof fn nothing_in_sight_misleads(game: Game) {
  claim every seen in game.standing_mushrooms() {
    every ring in game.season().rings {
      if not ring.circle.stays_clear_of(seen.spot) {
        ring.mushrooms.has(seen.spot)
          and seen.species == ring.species
          and every attempt in game.attempts { attempt.ring.id != ring.id }
      }
    }
  }
}

// No stroke is scored against mushrooms that the player couldn't see.
pub proof fn nothing_to_draw_is_hidden(game: Game) {
  claim every ring in game.unfinished_rings() {
    every spot in ring.mushrooms {
      game.standing_mushrooms().has(Mushroom { spot, species: ring.species })
    }
  }
}

pub fn Game.under_review(self) -> read Attempt? {
  claim (result is not none) == (@phase == :reviewing)
  claim if result is some(attempt) { identical(attempt, @attempts[@attempts.size - 1]) }

  if @phase == :reviewing { @attempts[@round] } else { none }
}

// Whether leaving it would lose a scored year, so that the player has to be asked.
pub fn Game.is_at_stake(self) -> Bool { @phase != :over and not @attempts.is_empty() }

pub fn Game.total(self) -> Int {
  claim result == @attempts.sum(attempt => attempt.errors.score())
  claim 0 <= result <= 100 * @attempts.size <= 700

  @attempts.sum(attempt => attempt.errors.score())
}

// Takes the mushroom that stands at a spot, if there is one and this round hasn't been scored.
pub fn Game.pick(edit self, spot: Spot) fails Refusal {
  spec is_there = old @phase == :drawing
    and any seen in old @standing_mushrooms() { seen.spot == spot }
  spec is_full = (old @basket()).size == 8
  spec is_needed = not (old @meadow).seasons[old @round].can_spare((old @basket()) + [spot])

  claim never panics
  claim (fails :basket_full) == (is_there and is_full)
  claim fails == (is_there and (is_full or is_needed))
  claim if fails or not is_there {
    identical(self, old self)
  } else {
    @basket() == old @basket() + [spot]
  }

  // It takes exactly one mushroom, and leaves all the others standing.
  claim if succeeds and is_there {
    @standing_mushrooms().size == (old @standing_mushrooms()).size - 1
  }

  claim if succeeds and is_there {
    every seen: Mushroom {
      @standing_mushrooms().has(seen)
        == ((old @standing_mushrooms()).has(seen) and seen.spot != spot)
    }
  }

  // It never uses up a year, or changes an earlier one or a later one.
  claim @round == old @round and @phase == old @phase and identical(@attempts, old @attempts)
  claim identical(@meadow, old @meadow) and identical(@baskets[..@round], old @baskets[..@round])

  if @phase != :drawing or not @standing_mushrooms().any(seen => seen.spot == spot) { return }
  if @basket().size == basket_size { fail Refusal.basket_full }

  picks = @basket() + [spot]
  if not @meadow.seasons[@round].can_spare(picks) { fail Refusal.ring_needs_it }
  spec before = self
  @baskets[@round] = picks
  proof one_more_pick(before, self, spot)
}

// Empties the basket, unless this round has been scored.
pub fn Game.put_back(edit self) {
  claim never panics
  claim if old @phase == :drawing {
    @basket().is_empty() and identical(@season(), @meadow.seasons[@round])
  } else {
    identical(self, old self)
  }

  claim @round == old @round and @phase == old @phase and identical(@attempts, old @attempts)
  claim identical(@meadow, old @meadow) and identical(@baskets[..@round], old @baskets[..@round])

  if @phase == :drawing { @baskets[@round] = [] }
}

// Scores a stroke, unless this round already has one.
pub fn Game.submit(edit self, stroke: Stroke) fails Refusal {
  spec rings = old @unfinished_rings()
  spec fits_flowers_best = any finished in old @attempts {
    every ring in rings {
      judge.misfit_to_flowers(stroke, finished.stroke) < judge.misfit(stroke, ring)
    }
  }

  claim never panics
  claim if old @phase == :drawing {
    (@phase == :reviewing)
      == (not fits_flowers_best and judge.travel(stroke, judge.best_fit(stroke, rings)) >= 270)
  }

  // Tracing flowers never uses up a year, and no other reason is given in place of that one.
  claim if fits_flowers_best { identical(self, old self) }
  claim if old @phase == :drawing { (fails :gone_to_flower) == fits_flowers_best }

  // A stroke that doesn't count costs nothing.
  claim if fails or old @phase != :drawing { identical(self, old self) }
  claim if @phase != old @phase {
    scored = @attempts[@round].ring
    rings.has(scored)
      and judge.travel(stroke, scored) >= 270
      and every other in rings { judge.misfit(stroke, scored) <= judge.misfit(stroke, other) }
  }

  // One that does count adds its own attempt, and leaves the meadow and the earlier scores alone.
  claim identical(@meadow, old @meadow) and @round == old @round
  claim identical(@baskets, old @baskets)
  claim if succeeds and old @phase == :drawing {
    @phase == :reviewing
      and identical(@attempts[..@round], old @attempts[..])
      and identical(@attempts[@round].stroke, stroke)
  }

  if @phase != :drawing { return }
  if judge.fits_flowers_best(stroke, @attempts.map(it => it.stroke), @unfinished_rings()) {
    fail Refusal.gone_to_flower
  }

  @score_against_rings(stroke)
}

// Every stroke gets its score here. A new one is first checked against the flowers, by `submit`. A
// saved one isn't, since it may be from before they could refuse a stroke, and a reload mustn't
// take back that year and the rest.
pub fn Game.score_against_rings(edit self, stroke: Stroke) fails Refusal {
  if @phase != :drawing { return }
  @attempts.push(Attempt(stroke, @unfinished_rings()))
  @phase = :reviewing
}

// Ages the meadow, or ends the game. This does nothing until the round has been scored.
pub fn Game.advance(edit self) {
  claim never panics
  claim identical(@meadow, old @meadow) and identical(@attempts, old @attempts)
  claim if old @phase != :reviewing {
    identical(self, old self)
  } else if old @attempts.size == 7 {
    @phase == :over
  } else {
    @phase == :drawing and @round == old @round + 1
  }

  // A new year has an empty basket, and all of its mushrooms.
  claim identical(@baskets[..=old @round], old @baskets[..])
  claim if @round != old @round {
    @basket().is_empty() and identical(@season(), @meadow.seasons[@round])
  }

  if @phase != :reviewing { return }
  if @round == round_count - 1 {
    @phase = :over
  } else {
    @round += 1
    @baskets.push([])
    @phase = :drawing
  }
}
