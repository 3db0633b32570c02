import ./hands { Hand, circle, stroke_of }
import ./sample_games { five_in_meadow_7, pick_at_random, the_two }
import ./sowing { MeadowNumber, sow }
import ./vector { Vector }

fn tracing(game: Game, id: Int) -> Hand { Hand.on(game.season().rings[id].circle) }

test "any seven rings can be finished for full marks" (number: MeadowNumber, pick: u8) {
  var game = Game(sow(number).meadow)
  for round in 0..7 {
    rings = game.unfinished_rings()
    expect game.round == round and game.phase == :drawing and rings.size == 9 - round
    ring = rings[Int(pick) % rings.size]
    game.submit(Hand.on(ring.circle).stroke())
    expect game.under_review()?.ring == ring
    game.advance()
  }

  expect game.phase == :over and game.total() == 700
}

test "a round can't be skipped, or scored twice" {
  var game = Game(sow(5).meadow)
  game.advance()
  game.submit(tracing(game, 2).stroke())
  game.submit(tracing(game, 3).stroke())
  game.advance()
  game.advance()
  expect game.round == 1 and game.attempts.map(attempt => attempt.ring.id) == [2]
}

test "a stroke that stops short can be drawn again" {
  var game = Game(sow(5).meadow)
  short = Hand { ..tracing(game, 2), to: 260.0 }.stroke()
  expect game.submit(short) fails Refusal.stopped_short(_)
  game.submit(tracing(game, 2).stroke())
  expect game.total() == 100
}

test "a finished ring that's traced again isn't scored again" {
  var game = Game(sow(5).meadow)
  id = each(0..9)
  game.submit(tracing(game, id).stroke())
  game.advance()
  game.submit(tracing(game, id).stroke()) catch _ {}
  expect game.attempts.count(attempt => attempt.ring.id == id) == 1
}

test "each year's score stands through the later years, and their refused strokes" {
  meadow = sow(5).meadow
  var game = Game(meadow)
  for round in 0..7 {
    exact = tracing(game, round)
    expect game.submit(Hand { ..exact, to: 260.0 }.stroke()) fails Refusal.stopped_short(260)
    game.submit(Hand { ..exact, radius: exact.radius * (1.0 + 0.01 * F64(round)) }.stroke())
    game.advance()
  }

  expect game.attempts.map(attempt => attempt.errors.score()) == [100, 99, 98, 97, 96, 95, 94]
  expect game.total() == 679 and game.meadow == meadow
}

test "a finished ring's mushrooms go, and the strays and the other rings' stay" {
  var game = Game(sow(5).meadow)
  game.submit(tracing(game, 2).stroke())
  game.advance()

  var unclaimed = game.standing_mushrooms()
  for ring in game.season().rings {
    kinds =
      unclaimed.filter(seen => ring.circle.passes_through(seen.spot)).map(seen => seen.species)
    expect kinds == List.filled(if ring.id == 2 { 0 } else { ring.mushrooms.size }, ring.species)
    unclaimed.retain(seen => not ring.circle.passes_through(seen.spot))
  }

  expect unclaimed.size == 12 and game.season().strays.all(stray => unclaimed.has(stray))
}

type Years = Int where 1 <= it <= 6
type Slip = Int where -3 <= it <= 3

// Each stroke is a little too large and a little oval, so its flowers aren't on its ring's outline.
fn game_in_flower(years: Years, number: MeadowNumber, pick: u8) -> Game {
  var game = Game(sow(number).meadow)
  for _ in 0..years {
    rings = game.unfinished_rings()
    exact = Hand.on(rings[Int(pick) % rings.size].circle)
    game.submit(Hand { ..exact, radius: 1.05 * exact.radius, stretch: 0.03 }.stroke())
    game.advance()
  }

  game
}

test "tracing any earlier year's flowers costs nothing, even a few units off" (
  years: Years,
  number: MeadowNumber,
  pick: u8,
  across: Slip,
  down: Slip,
) {
  before = game_in_flower(years, number, pick)
  slip = Vector { x: F64(across), y: F64(down) }
  for finished in before.attempts {
    var game = copy before
    again = stroke_of(finished.stroke.trace.reversed().map(point => point + slip))
    expect game.submit(again) fails Refusal.gone_to_flower
    expect game == before
  }
}

test "a stroke along flowers is told so, however far around it goes" {
  var game = Game(sow(42).meadow)
  game.submit(tracing(game, 3).stroke())
  again = Hand { ..tracing(game, 3), to: each(200.0, 269.0, 720.0) }
  game.advance()
  expect game.submit(again.stroke()) fails Refusal.gone_to_flower
}

test "flowers don't keep a true stroke from any unfinished ring" (
  years: Years,
  number: MeadowNumber,
  pick: u8,
) {
  before = game_in_flower(years, number, pick)
  for ring in before.unfinished_rings() {
    var game = copy before
    game.submit(Hand { ..Hand.on(ring.circle), to: 275.0 }.stroke())
    expect game.under_review()?.ring == ring and game.total() == before.total() + 100
  }
}

test "tracing the fifth ring's flowers in meadow 7 doesn't use up the sixth year" {
  var game = Game(sow(7).meadow)
  for hand in five_in_meadow_7 {
    game.submit(hand.stroke())
    game.advance()
  }

  expect game.submit(circle(227.0, 381.0, 392.0).stroke()) fails Refusal.gone_to_flower
  expect game.round == 5 and game.phase == :drawing and game.total() == 500
  game.submit(circle(249.0, 679.0, 548.0).stroke())
  expect game.total() == 600
}

test "a circle around the whole of meadow 42 costs 100 points in all" {
  var game = Game(sow(42).meadow)
  game.submit(circle(450.0, 500.0, 500.0).stroke())
  expect score.Fault.all.map(fault => game.attempts[0].errors.cost_of(fault)) == [49, 51, 0, 0]
}

test "a pick takes one mushroom or changes nothing, and putting back undoes them all" (
  years: Years,
  number: MeadowNumber,
  choices: List<u8>,
) {
  start = game_in_flower(years, number, 0)
  var game = copy start
  for choice in choices {
    (before, standing) = (copy game, game.standing_mushrooms())
    at = Int(choice) % standing.size
    game.pick(standing[at].spot) catch _ {
      expect game == before
      continue
    }

    expect game.standing_mushrooms() == standing[..at] + standing[at + 1..]
  }

  game.put_back()
  expect game == start
}

test "whatever is picked, a true stroke gets full marks, and the next year is the same" (
  years: Years,
  number: MeadowNumber,
  id: u8,
  choices: List<u8>,
) {
  var plain = game_in_flower(years, number, 0)
  var game = copy plain
  ring = copy plain.unfinished_rings()[Int(id) % (9 - years)]
  for spot in ring.mushrooms[..4] {
    game.pick(spot) catch _ {}
  }

  pick_at_random(edit game, choices)

  game.submit(Hand.on(ring.circle).stroke())
  expect game.under_review()?.ring.id == ring.id and game.total() == plain.total() + 100
  plain.submit(Hand.on(ring.circle).stroke())
  game.advance()
  plain.advance()
  if years < 6 {
    expect game.basket().is_empty() and game.standing_mushrooms() == plain.standing_mushrooms()
  }
}

test "picked mushrooms have no part in which ring a stroke fits best" {
  var game = Game(sow(42).meadow)
  (picks, is_put_back, id, count, total) = each(
    (the_two[..0], false, 1, 16, 19),
    (the_two[..], false, 0, 10, 0),
    (the_two[..], true, 1, 16, 19),
  )
  for spot in picks { game.pick(spot) }
  if is_put_back { game.put_back() }
  game.submit(circle(180.0, 480.0, 500.0).stroke())
  ring = game.attempts[0].ring
  expect (ring.id, ring.mushrooms.size, game.total()) == (id, count, total)
}

test "a ring keeps its last five, though the basket has room, and a full basket is said first" {
  var game = Game(sow(42).meadow)
  spots = copy game.season().rings[0].mushrooms
  for spot in spots[2..9] { game.pick(spot) }
  expect game.pick(spots[10]) fails Refusal.ring_needs_it
  game.pick(Spot { x: 450, y: 73 })
  expect game.pick(spots[10]) fails Refusal.basket_full
}

test "in the last year, a ring keeps the mushroom that gives it its bend, and spares another" {
  var game = Game(sow(42).meadow)
  for id in 1..=6 {
    game.submit(tracing(game, id).stroke())
    game.advance()
  }

  expect game.season().rings[0].mushrooms.size == 7
  expect game.pick(Spot { x: 519, y: 345 }) fails Refusal.ring_needs_it
  game.pick(Spot { x: 727, y: 491 })
  expect game.season().rings[0].mushrooms.size == 6
}

test "nothing is picked twice, from a finished ring or in a review, nor put back in one" {
  var game = Game(sow(42).meadow)
  game.pick(the_two[0])
  game.pick(the_two[0])
  game.submit(tracing(game, 3).stroke())
  game.pick(the_two[1])
  game.put_back()
  game.advance()
  game.pick(copy game.season().rings[3].mushrooms[0])
  expect game.baskets == [[the_two[0]], []]
}
