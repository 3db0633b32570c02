import ./hands { Hand }
import ./sample_games { entry_of, pick_at_random, the_seven, today }
import ./sowing { sow }
import ./vector { Vector }

fn figures(entry: Entry) -> List<Int> { [entry.total()] + Fault.all.map(it => entry.cost_of(it)) }

test "an entry has its game's total and four costs" {
  expect figures(entry_of(42, the_seven(42, percent: -10.0))) == [630, 0, 70, 0, 0]

  var hands = the_seven(42)
  hands[0] = Hand { center: Vector { x: 658.0, y: 354.0 }, radius: 125.0, stretch: 0.6 }
  hands[3] = Hand.on(sow(42).meadow.seasons[3].rings[0].circle)
  expect figures(entry_of(42, hands)) == [600, 0, 8, 92, 0]
}

// Only the strokes' points may differ, and by too little to see.
fn expect_alike(kept: Sight, seen: Sight) {
  var mended = copy kept
  for round, outcome in seen.outcomes {
    points = kept.outcomes[round].points
    expect points.size == outcome.points.size
    for i, point in points { expect point.distance_to(outcome.points[i]) < 0.011 }
    mended.outcomes[round].points = outcome.points
  }

  expect mended == seen
}

test "a saved entry shows each review and the ending as they first were" (
  number: MeadowNumber,
  tilt: u8,
) {
  land = sow(number)
  hands = the_seven(number, percent: -3.0).map(hand => {
    Hand { ..hand, stretch: 0.02, tilt: F64(tilt), tremor: 0.01, to: 340.0 }
  })

  entry = json.decode<Entry>(json.encode(entry_of(number, hands)))
  var game = Game(land.meadow)
  for round, hand in hands {
    game.submit(hand.stroke())
    expect_alike(entry.sight(land, round), Sight.of(number, land.terrain, game))
    game.advance()
  }

  expect_alike(entry.sight(land, none), Sight.of(number, land.terrain, game))
}

test "a saved entry shows each year without its own picks" (
  number: MeadowNumber,
  choices: List<u8>,
) {
  land = sow(number)
  var game = Game(land.meadow), seen = List<Sight>()
  for round, hand in the_seven(number) {
    game.pick(copy game.season().rings[round].mushrooms[1]) catch _ {}
    pick_at_random(edit game, choices)
    game.submit(hand.stroke())
    seen.push(Sight.of(number, land.terrain, game))
    game.advance()
  }

  entry = json.decode<Entry>(json.encode(Entry.of(game, "picked", 0, number, today, false)))
  for round, sight in seen { expect_alike(entry.sight(land, round), sight) }
  expect_alike(entry.sight(land, none), Sight.of(number, land.terrain, game))
}

test "an entry's rounds are saved under the name that older pages gave them" {
  expect json.encode(entry_of(42, the_seven(42))).contains(`"years":[{"ring":0,`)
}

test "an entry that was saved before picking has nothing picked" {
  entry = entry_of(42, the_seven(42))
  text = json.encode(entry).replace(`,"basket":[]`, "")
  expect not text.contains("basket") and json.decode<Entry>(text) == entry
}

test "an entry with picks that no ring could spare still opens, with that year as it came up" {
  (land, entry) = (sow(42), entry_of(42, the_seven(42)))
  var damaged = copy entry
  damaged.rounds[0].basket = land.meadow.seasons[0].rings[0].mushrooms[..8]
  expect damaged.sight(land, 0) == entry.sight(land, 0)
}

test "a damaged entry isn't read" {
  text = json.encode(entry_of(42, the_seven(42)))
  last_year = text.find_bytes(`,{"ring":6`) else panic("there's no seventh year")
  damaged = each(
    "",
    text[..text.size / 2],
    "{text[..last_year]}]}",
    text.replace(`"number":42`, `"number":0`),
    text.replace(`"ring":6`, `"ring":9`),
    text.replace(`"radius":0`, `"radius":-1`),
    text.replace(`"basket":[]`, `"basket":[` + List.filled(9, `{"x":1,"y":1}`).join(",") + "]"),
    text.replace("2027-03-01", "2027-02-30"),
    text.replace(`"shares":"`, `"shares":"AAAA`),
  )
  expect json.try_decode<Entry>(text) is not none and json.try_decode<Entry>(damaged) is none
}
