// What a review's close-up shows, and what's in front of what.
import test_tabs { BrowserTab, TestColor, css, wait }
import ./player {
  air, canvas, choose, colors_at, draw, is_like, lenses, load_review, open_meadow, reload,
}
import ./rules/attempt { Attempt }
import ./rules/hands { Hand, circle }
import ./rules/ring { Ring, Species }
import ./rules/sample_games { game_after }
import ./rules/season { Season, ring_count }
import ./rules/sowing { MeadowNumber, sow }
import ./rules/vector { Vector }

with test_tabs

pub const gold = TestColor { r: 255, g: 210, b: 94, a: 255 }

// In the first year of meadow 1, this is 10% too small, and 10% to the right of the champignons.
pub const through_champignons = circle(103.5, 547.5, 654.0)

// On this phone the meadow is over 1,000 pixels wide, so any ring has pixels that are all its own.
fn open_on_sharp_screen(number: MeadowNumber) -> BrowserTab {
  tab = open_meadow(number: number)
  tab.resize(360, 744, pixel_ratio: 3.0)
  tab
}

fn last_attempt(hands: [Hand], number: MeadowNumber) -> Attempt {
  game_after(hands, number: number).attempts[hands.size - 1]
}

fn is_clear_of_stroke(attempt: Attempt, place: Vector) -> Bool {
  attempt.stroke.distance_to(place) > 4.0
}

// Looks at places all round the circle, and returns those that are neither gold nor by the stroke.
fn gaps_in_gold(tab: BrowserTab, attempt: Attempt, ring: Hand, steps: Size = 24) -> List<Vector> {
  places = ring.trace(steps: steps)[1..].filter(place => is_clear_of_stroke(attempt, place))
  expect places.size >= steps / 2
  var gaps = List<Vector>()
  for i, color in colors_at(tab, canvas, places) {
    if color != gold { gaps.push(places[i]) }
  }

  gaps
}

// Looks at a review that has just opened, and at the same one after a reload.
fn expect_lasting_ring(tab: BrowserTab, attempt: Attempt, ring: Hand) {
  for is_reloaded in [false, true] {
    if is_reloaded { reload(tab) }

    wait(5s)
    expect gaps_in_gold(tab, attempt, ring) == []
    choose(tab, "Center")
    expect gaps_in_gold(tab, attempt, ring) == []
  }
}

test "the true ring stays whole after a stroke through meadow 1's champignons, on a phone too" {
  set_time_limit(4m)
  tab = open_meadow(number: 1)
  if each(false, true) { tab.resize(320, 568, pixel_ratio: 2.0) }
  draw(tab, through_champignons)
  expect tab.texts(css(".verdict strong, .cost")) == ["80", "−20", "−10", "−10", "0", "0"]
  expect_lasting_ring(tab, last_attempt([through_champignons], 1), circle(115.0, 536.0, 654.0))
}

test "the true ring stays whole around a stroke that's a tenth too small, early and late in a game" {
  set_time_limit(6m)
  three: List<Hand> = [
    circle(120.0, 506.0, 585.0), circle(172.0, 503.0, 416.0), circle(155.0, 336.0, 648.0),
  ]
  five = three + [circle(166.0, 658.0, 354.0), circle(230.0, 672.0, 547.0)]
  sixth = circle(180.0, 732.0, 726.0)
  (number, earlier, drawn, radius) = each(
    (100, List<Hand>(), circle(118.8, 517.0, 398.0), 132.0),
    (42, List<Hand>(), circle(108.0, 506.0, 585.0), 120.0),
    (42, three, circle(153.0, 338.0, 512.0), 170.0),
    (42, five, sixth, 200.0),
    (42, five + [sixth], circle(222.3, 524.0, 720.0), 247.0),
  )

  tab = open_meadow(number: number)
  load_review(tab, earlier + [drawn], number: number)
  expect tab.texts(css(".verdict strong, .cost")) == ["90", "−10", "0", "−10", "0", "0"]
  expect_lasting_ring(tab, last_attempt(earlier + [drawn], number), Hand { ..drawn, radius })
}

test "the true ring spreads both ways from the middle of the arc" {
  set_time_limit(2m)
  hand = circle(108.0, 506.0, 585.0)
  tab = open_on_sharp_screen(42)
  load_review(tab, [hand])
  mushrooms = last_attempt([hand], 42).ring.mushrooms
  middle = (Vector.at(mushrooms[mushrooms.size / 2]) - hand.center).angle()
  places = [-150.0, -90.0, -30.0, 0.0, 30.0, 90.0, 150.0, 180.0].map(degrees => {
    hand.center + Vector.polar(120.0, middle + degrees.to_radians())
  })

  var stages = List<Text>()
  for _ in 0..5 {
    wait(250ms)
    stages.push(
      colors_at(tab, canvas, places).map(color => if color == gold { "#" } else { "." }).join("")
    )
  }

  expect stages == ["...#....", ".#####..", "#######.", "########", "########"]
}

// The strokes of a game that ends at this ring, with one that's a little small and off center.
fn game_up_to(seasons: [Season], round: Int, id: Int) -> List<Hand> {
  earlier = List.filled_by(round, before => {
    Hand.on(seasons[before].rings[(id + 1 + before) % ring_count].circle)
  })

  exact = Hand.on(seasons[round].rings[id].circle)
  center = exact.center + Vector.polar(0.03 * exact.radius, F64(id + round))
  earlier + [Hand { center, radius: 0.92 * exact.radius }]
}

test "every ring of every year in a meadow is whole in its review" {
  set_time_limit(10m)
  number = 1
  seasons = sow(number).meadow.seasons
  tab = open_on_sharp_screen(number)
  tab.set_reduced_motion(true)
  var broken = List<Text>()
  for round, season in seasons {
    for ring in season.rings {
      hands = game_up_to(seasons, round, ring.id)
      attempt = last_attempt(hands, number)
      expect attempt.ring == ring
      load_review(tab, hands, number: number)
      for lens in ["All errors", "Center"] {
        choose(tab, lens)
        if not gaps_in_gold(tab, attempt, Hand.on(ring.circle), steps: 12).is_empty() {
          broken.push("year {round + 1}, ring {ring.id}, {lens}")
        }
      }
    }
  }

  expect broken == []
}

// How many places on a circle have a light over them. A firefly's glow can't slip between them.
fn count_lit(tab: BrowserTab, ring: Hand) -> Int {
  places = ring.trace(steps: (ring.radius / 2.0).to_int_clamped(1, 500))
  colors_at(tab, air, places).count(color => color.a > 0)
}

test "a firefly goes behind the true ring of meadow 1's champignons" {
  set_time_limit(2m)
  tab = open_meadow(number: 1)
  load_review(tab, [through_champignons], number: 1)
  choose(tab, "Center")
  wait(30s)
  expect count_lit(tab, circle(121.0, 536.0, 654.0)) > 0
  expect count_lit(tab, circle(115.0, 536.0, 654.0)) == 0
}

test "without fairies, nothing in the air is ever over the true ring" {
  set_time_limit(6m)
  (round, id, lens) = each((6, 0, "All errors"), (6, 2, "Center"), (1, 0, "All errors"))
  seasons = sow(42).meadow.seasons
  ring = Hand.on(seasons[round].rings[id].circle)

  // This stroke is too shaky to earn a fairy.
  hands = game_up_to(seasons, round, id)[..round] + [Hand { ..ring, tremor: 0.45 }]
  attempt = last_attempt(hands, 42)
  expect attempt.ring.id == id and attempt.errors.score() == 0

  tab = open_on_sharp_screen(42)
  load_review(tab, hands)
  choose(tab, lens)
  var over = 0, beside = 0
  for _ in 0..6 {
    wait(3s)
    over += count_lit(tab, ring)
    beside += count_lit(tab, Hand { ..ring, radius: ring.radius + 6.0 })
  }

  expect over == 0 and beside > 0
}

data Patch { place: Vector, color: TestColor }

// Finds bright, even patches of a ring's mushrooms, in a review that has nothing else near them.
fn bare_patches(tab: BrowserTab, number: MeadowNumber, ring: Ring) -> List<Patch> {
  exact = Hand.on(ring.circle)
  load_review(tab, [Hand { ..exact, radius: 0.78 * exact.radius }], number: number)
  choose(tab, "Shake")
  offsets = [
    (-6.5, 1.5), (-5.0, 1.5), (5.0, 1.5), (6.5, 1.5), (2.5, -3.5), (2.0, 0.0), (0.0, 6.5),
    (0.0, 9.0),
  ]
  var patches = List<Patch>()
  for spot in ring.mushrooms {
    for (x, y) in offsets {
      place = Vector.at(spot) + Vector { x, y }
      around = List.filled_by(4, i => place + Vector.polar(0.8, F64(90 * i).to_radians()))
      colors = colors_at(tab, canvas, around)
      color = colors[0]
      if color.a == 255 and max(color.r, color.b) > 180 and colors.all(it => is_like(it, color)) {
        patches.push(Patch { place, color })
      }
    }
  }

  patches
}

// Returns those that have changed color, though neither the stroke nor the gold ring is by them.
fn washed_out(tab: BrowserTab, attempt: Attempt, lens: Str, patches: [Patch]) -> List<Vector> {
  choose(tab, lens)
  ring = Hand.on(attempt.ring.circle)
  clear = patches.filter(patch => {
    is_by_gold = patch.place.distance_to(ring.center).is_near(ring.radius, 4.6)
    is_clear_of_stroke(attempt, patch.place)
      and not (is_by_gold and lens is "All errors" | "Center")
  })

  expect clear.size >= 5
  var changed = List<Vector>()
  for i, color in colors_at(tab, canvas, clear.map(patch => patch.place)) {
    if not is_like(color, clear[i].color) { changed.push(clear[i].place) }
  }

  changed
}

test "meadow 1's champignons keep their colors where a band crosses them" {
  set_time_limit(2m)
  tab = open_on_sharp_screen(1)
  tab.set_reduced_motion(true)
  attempt = last_attempt([through_champignons], 1)
  patches = bare_patches(tab, 1, attempt.ring)
  expect attempt.ring.mushrooms.count(spot => {
    patches.any(patch => patch.place.distance_to(Vector.at(spot)) < 9.0)
  }) == 15

  load_review(tab, [through_champignons], number: 1)
  for lens in ["All errors", "Center", "Radius"] {
    expect washed_out(tab, attempt, lens, patches) == []
  }
}

test "mushrooms of every kind stand in front of every kind of error" {
  set_time_limit(6m)
  species = each(Species.all)
  ring = sow(42).meadow.seasons[0].rings.first_where(it => it.species == species)
    else panic("the meadow has no such ring")
  tab = open_on_sharp_screen(42)
  tab.set_reduced_motion(true)
  patches = bare_patches(tab, 42, ring)

  // This has all four errors, and its bands weave in and out of the arc.
  exact = Hand.on(ring.circle)
  center = exact.center + Vector.polar(0.05 * exact.radius, F64(ring.id))
  hand = Hand { center, radius: 1.06 * exact.radius, stretch: 0.07, tremor: 0.06 }
  attempt = last_attempt([hand], 42)
  expect attempt.ring == ring
  load_review(tab, [hand])
  for lens in lenses { expect washed_out(tab, attempt, lens, patches) == [] }
}

test "the gold ring and the stroke go over the mushrooms" {
  set_time_limit(2m)
  ring = sow(42).meadow.seasons[0].rings[7]
  exact = Hand.on(ring.circle)
  tab = open_on_sharp_screen(42)
  tab.set_reduced_motion(true)
  Patch { place, color } = bare_patches(tab, 42, ring)
      .max_by(patch => patch.place.distance_to(exact.center))
    else panic("no mushroom shows")
  load_review(tab, [Hand { ..exact, radius: place.distance_to(exact.center) }])

  caps = ring.mushrooms.map(spot => {
    exact.center + Vector.polar(exact.radius, (Vector.at(spot) - exact.center).angle())
  })

  for lens in ["All errors", "Center"] {
    choose(tab, lens)
    expect colors_at(tab, canvas, caps).all(it => it == gold)
  }

  choose(tab, "All errors")
  expect colors_at(tab, canvas, [place]) == [TestColor { r: 255, g: 253, b: 244, a: 255 }]

  // Beside one kind of error, the stroke is only a quarter as strong.
  (r, g, b) = ((3 * color.r + 255) / 4, (3 * color.g + 253) / 4, (3 * color.b + 244) / 4)
  for lens in lenses[1..] {
    choose(tab, lens)
    expect is_like(colors_at(tab, canvas, [place])[0], TestColor { r, g, b, a: 255 })
  }
}
