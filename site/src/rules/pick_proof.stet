// The proof that a pick takes exactly one mushroom. The strays and each ring lose whatever stands
// at the picked spot, and no two mushrooms share a spot.
import ./game { Game, crop_of, is_unfinished }
import ./grid { Spot }
import ./ring { Ring, Species }
import ./season { Mushroom, Season }

pub proof fn one_more_pick(before: Game, after: Game, spot: Spot) {
  require identical(after.meadow, before.meadow), identical(after.attempts, before.attempts)
  require after.round == before.round, after.basket() == before.basket() + [spot]
  require any seen in before.standing_mushrooms() { seen.spot == spot }

  claim is_permutation(
    after.standing_mushrooms(),
    before.standing_mushrooms().filter(seen => seen.spot != spot),
  )
  claim after.standing_mushrooms().size == before.standing_mushrooms().size - 1

  grown = before.meadow.seasons[before.round]
  strays_lose_a_spot(grown.strays, before.basket(), after.basket(), spot)
  prove every id in 0..9 {
    crop_of(after.season().rings[id])
      == crop_of(before.season().rings[id]).filter(seen => seen.spot != spot)
  } by {
    arc_loses_a_spot(
      grown.rings[id].mushrooms,
      grown.rings[id].species,
      before.basket(),
      after.basket(),
      spot,
    )
  }

  crops_lose_a_spot(before.season(), after.season(), spot, before.finished_rings(), 9)
  spots_are_unshared(before.season(), before.finished_rings(), 9)
  crops_are_standing(before)
  crops_are_standing(after)
  all = crops(before.season(), before.finished_rings(), 9)
  permutation_filter(before.standing_mushrooms(), all, seen => seen.spot != spot)
  just_one_goes(all, spot)
}

// The strays, and the mushrooms of those of the first `count` rings that are unfinished.
spec fn crops(season: Season, finished: [Ring], count: Int) -> [Mushroom] {
  season.strays
    + season.rings[..count].filter(ring => is_unfinished(ring, finished)).flat_map(crop_of)
}

proof fn one_more_crop(season: Season, finished: [Ring], id: Int) {
  require 0 <= id < 9

  spec ring = season.rings[id]
  claim crops(season, finished, id + 1)
    == crops(season, finished, id)
      + (if is_unfinished(ring, finished) { crop_of(ring) } else { [] })
}

proof fn spots_are_unshared(season: Season, finished: [Ring], count: Int) {
  require 0 <= count <= 9

  claim crops(season, finished, count).all_distinct(seen => seen.spot)
  claim every seen in crops(season, finished, count) {
    every id in count..9 { season.rings[id].circle.stays_clear_of(seen.spot) }
  }

  if count > 0 {
    spots_are_unshared(season, finished, count - 1)
    one_more_crop(season, finished, count - 1)
  }
}

proof fn crops_lose_a_spot(
  before: Season,
  after: Season,
  spot: Spot,
  finished: [Ring],
  count: Int,
) {
  require 0 <= count <= 9
  require after.strays == before.strays.filter(seen => seen.spot != spot)
  require every id in 0..9 {
    crop_of(after.rings[id]) == crop_of(before.rings[id]).filter(seen => seen.spot != spot)
  }

  claim crops(after, finished, count)
    == crops(before, finished, count).filter(seen => seen.spot != spot)

  if count > 0 { crops_lose_a_spot(before, after, spot, finished, count - 1) }
}

proof fn strays_lose_a_spot(strays: [Mushroom], picks: [Spot], more: [Spot], spot: Spot) {
  require more == picks + [spot]

  claim strays.filter(stray => not more.has(stray.spot))
    == strays.filter(stray => not picks.has(stray.spot)).filter(seen => seen.spot != spot)

  if not strays.is_empty() {
    strays_lose_a_spot(strays[..strays.size - 1], picks, more, spot)
  }
}

proof fn arc_loses_a_spot(arc: [Spot], species: Species, picks: [Spot], more: [Spot], spot: Spot) {
  require more == picks + [spot]

  claim arc.filter(it => not more.has(it)).map(it => Mushroom { spot: it, species })
    == arc
      .filter(it => not picks.has(it))
      .map(it => Mushroom { spot: it, species })
      .filter(seen => seen.spot != spot)

  if not arc.is_empty() {
    arc_loses_a_spot(arc[..arc.size - 1], species, picks, more, spot)
  }
}

proof fn just_one_goes(standing: [Mushroom], spot: Spot) {
  require standing.all_distinct(seen => seen.spot)

  claim standing.count(seen => seen.spot != spot)
    == standing.size - (if standing.any(seen => seen.spot == spot) { 1 } else { 0 })

  if not standing.is_empty() { just_one_goes(standing[..standing.size - 1], spot) }
}

proof fn crops_are_standing(game: Game) {
  claim is_permutation(game.standing_mushrooms(), crops(game.season(), game.finished_rings(), 9))

  prove game.season().rings[..9] == game.season().rings
}
