import ./hands { Hand }
import ./refusal { Refusal }
import ./sample_games { five_in_meadow_7, pick_at_random }
import ./sowing { sow }

fn after_saving(number: MeadowNumber, game: Game) -> Game {
  json.decode<Record>(json.encode(Record.of(number, game))).resume(game.meadow)
}

test "a game is resumed exactly, after any move" (number: MeadowNumber, pick: u8) {
  var game = Game(sow(number).meadow)
  expect after_saving(number, game) == game
  for _ in 0..7 {
    rings = game.unfinished_rings()
    game.submit(Hand { ..Hand.on(rings[Int(pick) % rings.size].circle), tremor: 0.02 }.stroke())
    expect after_saving(number, game) == game
    game.advance()
    expect after_saving(number, game) == game
  }

  expect game.phase == :over
}

test "a game is resumed exactly, with each year's picks" (number: MeadowNumber, choices: List<u8>) {
  var game = Game(sow(number).meadow)
  for round in 0..7 {
    pick_at_random(edit game, choices[min(round, choices.size)..])
    expect after_saving(number, game) == game
    game.submit(Hand.on(game.unfinished_rings()[0].circle).stroke())
    expect after_saving(number, game) == game
    game.advance()
    expect after_saving(number, game) == game
  }
}

test "a game that was saved before picking has nothing picked, and can be picked in" {
  meadow = sow(42).meadow
  var played = Game(meadow)
  played.submit(Hand.on(meadow.seasons[0].rings[3].circle).stroke())
  played.advance()
  text = json.encode(Record.of(42, played)).replace(`"baskets":[[],[]],`, "")
  expect not text.contains("baskets")

  var game = json.decode<Record>(text).resume(meadow)
  expect game == played
  game.pick(copy game.season().strays[0].spot)
  expect game.basket().size == 1 and after_saving(42, game) == game
}

test "saved picks can't leave a ring too bare, and their year is left to be drawn again" {
  meadow = sow(42).meadow
  ring = meadow.seasons[0].rings[0]
  trace = Hand.on(ring.circle).trace().map(it => Position { x: it.x, y: it.y })
  baskets: List<Basket> = [ring.mushrooms[2..10]]
  game = Record { number: 42, traces: [trace], baskets, is_reviewing: true }.resume(meadow)
  expect game.phase == :drawing and game.season().rings[0].mushrooms.size == 5
}

test "a saved stroke that doesn't count leaves its year to be drawn again" {
  meadow = sow(5).meadow
  hands = List.filled_by(3, round => Hand.on(meadow.seasons[round].rings[round].circle))
  spoiled = each(Hand { ..hands[1], to: 200.0 }, Hand { ..hands[1], radius: 0.0 })
  traces =
    [hands[0], spoiled, hands[2]].map(hand => hand.trace().map(it => Position { x: it.x, y: it.y }))
  game = Record { number: 5, traces, is_reviewing: true }.resume(meadow)
  expect game.round == 1 and game.phase == :drawing and game.total() == 100
}

test "a game that was saved while flowers could be traced keeps all of its years" {
  // The sixth stroke is the fifth again, and was scored 10.
  hands = five_in_meadow_7 + [five_in_meadow_7[4]]
  traces = hands.map(hand => hand.trace().map(it => Position { x: it.x, y: it.y }))
  var game = Record { number: 7, traces, is_reviewing: false }.resume(sow(7).meadow)
  expect game.round == 6 and game.total() == 510
  expect game.submit(game.attempts[4].stroke) fails Refusal.gone_to_flower
  game.submit(Hand.on(game.unfinished_rings()[0].circle).stroke())
  expect after_saving(7, game) == game and game.total() == 610
}

test "a position that no pointer could reach isn't read" {
  (x, is_read) = each(("-2500.5", true), ("1e308", false))
  text = `{"number":5,"traces":[[{"x":` + x + `,"y":0}]],"is_reviewing":true}`
  expect (json.try_decode<Record>(text) is not none) == is_read
}
