import test_tabs { BrowserTab, css, wait }
import ./player {
  color_at, draw, finish_game, hand_on, keep_game, load_review, long_oval, open_meadow, reload,
  scores,
}
import ./rules/hands { Hand, circle }
import ./rules/sample_games { game_after, the_seven }
import ./rules/vector { Vector }

with test_tabs

// Each stroke is an octagon, which is 5% too small and has a wobble of 2.4%, and so costs 5 and 10
// points. Its center is off by another 2% each year.
fn slipping_hand(round: Int) -> Hand {
  exact = hand_on(round, round)
  Hand { ..exact, center: exact.center - Vector { x: 0.02 * F64(round) * exact.radius } }
}

fn play_to_last_review(tab: BrowserTab) {
  for round in 0..7 {
    if round > 0 { tab.click("Let a year pass") }
    draw(tab, slipping_hand(round), steps: 8)
  }
}

test "a whole game is totaled, tabled, copied and remembered" {
  set_time_limit(4m)
  tab = open_meadow()
  tab.store(:local, "fairy-ring-best", "500")
  play_to_last_review(tab)

  // The player may leave without a look at the ending.
  expect tab.stored(:local, "fairy-ring-best") == "553"
  tab.double_click("See your meadow")
  expect tab.texts(css(".verdict")) == ["553 Keeper of the rings Out of 700. Your best is 553."]
  expect tab.texts(css("tr")) == [
    "Year Center Radius Oval Shake Score",
    "1 0 −5 0 −10 85",
    "2 −2 −5 0 −10 83",
    "3 −4 −5 0 −10 81",
    "4 −6 −5 0 −10 79",
    "5 −8 −5 0 −10 77",
    "6 −10 −5 0 −10 75",
    "7 −12 −5 0 −10 73",
  ]
  expect tab.has_text(css(".omen"), "A shaky hand cost you most: 70 points.")
  expect tab.stored(:local, "fairy-ring-best") == "553"

  // Every stroke has flowered, though there are gaps between the leaves.
  wait(4s)
  for round in 0..7 {
    corners = slipping_hand(round).trace(steps: 8)
    expect corners.count(corner => color_at(tab, corner).a == 255) >= 4
  }

  tab.click("Copy result")
  copied = tab.copied() else ""
  expect copied.starts_with(
    "Finish the Fairy Ring: 553 of 700\n🍄 85 · 83 · 81 · 79 · 77 · 75 · 73\nhttp"
  )
  expect copied.ends_with("/?meadow=42")

  tab.click("Replay")
  expect tab.is_visible("Meadow 42") and tab.is_visible("Year 1 of 7") and scores(tab).is_empty()
}

test "a game fits a phone, and a worse one leaves the best total alone" {
  set_time_limit(4m)
  tab = open_meadow()
  tab.resize(360, 740)
  tab.store(:local, "fairy-ring-best", "600")
  play_to_last_review(tab)
  expect not tab.overflows_horizontally(css("html"))
  tab.click("See your meadow")
  expect not tab.overflows_horizontally(css("html, .ledger"))
  expect tab.texts(css(".verdict")) == ["553 Keeper of the rings Out of 700. Your best is 600."]

  tab.click("Play another")
  expect tab.is_visible("Year 1 of 7") and not tab.is_visible("Meadow 42")
}

test "one long oval and six perfect rings lose just 100 points, wherever they're shown" {
  set_time_limit(2m)
  tab = open_meadow()
  load_review(tab, [long_oval])
  expect tab.texts(css(".verdict strong")) == ["0"]
  expect tab.texts(css("[role=tab]")) == [
    "All errors Your eye lost 8, and your hand 92 −100",
    "Center Dead center 0",
    "Radius 12.6% too large −8",
    "Oval 300.0% wider than tall −92",
    "Shake Perfectly steady 0",
  ]
  expect tab.texts(css(".sharing")) == ["A ring can’t lose more than 100 points."]

  load_review(tab, [long_oval] + List.filled_by(6, i => hand_on(1 + i, (4 + i) % 9)))
  tab.click("See your meadow")
  expect tab.texts(css(".verdict strong")) == ["600"]
  expect tab.texts(css("tbody tr"))[..2] == ["1 0 −8 −92 0 0", "2 0 0 0 0 100"]
  expect tab.has_text(css(".omen"), "Ovals cost you most: 92 points.")
}

fn with_radii(radii: [F64]) -> List<Hand> {
  List.filled_by(7, round => Hand { ..the_seven(42)[round], radius: radii[round] })
}

test "the ending and the journal agree that three small rings and three large run true to size" {
  set_time_limit(4m)
  tab = open_meadow()
  finish_game(tab, 42, with_radii([108.0, 189.2, 139.5, 182.6, 207.0, 228.8, 247.0]))
  tab.click("See your meadow")
  advice = "Mistaken radii cost you most: 60 points. On average, your rings run true to size."
  expect tab.texts(css(".verdict strong, .omen")) == ["640", advice]
  tab.click("Journal")
  expect tab.texts(css(".journal .omen")) == ["Your rings run true to size"]
  tab.click(css(".entry"))
  expect tab.texts(css(".journal .omen")) == [advice]
}

// The seven, each too small by as many percent as it's to lose. One that loses 100 is too shaky.
fn losing(points: [Int]) -> List<Hand> {
  var hands = the_seven(42)
  for round, lost in points {
    if lost == 100 {
      hands[round].tremor = 0.45
    } else {
      hands[round].radius *= 1.0 - F64(lost) / 100.0
    }
  }

  hands
}

test "each rank is given from its least total to its greatest" {
  set_time_limit(6m)
  (points, total, title) = each(
    ([10, 10, 10, 10, 10, 10, 10], "630", "One of the fair folk"),
    ([11, 10, 10, 10, 10, 10, 10], "629", "Keeper of the rings"),
    ([0, 10, 10, 10, 10, 10, 100], "550", "Keeper of the rings"),
    ([1, 10, 10, 10, 10, 10, 100], "549", "Moonlight dancer"),
    ([10, 10, 10, 10, 10, 100, 100], "450", "Moonlight dancer"),
    ([11, 10, 10, 10, 10, 100, 100], "449", "Mushroom gatherer"),
    ([0, 0, 0, 100, 100, 100, 100], "300", "Mushroom gatherer"),
    ([1, 0, 0, 100, 100, 100, 100], "299", "Lost traveler"),
  )
  tab = open_meadow()
  load_review(tab, losing(points))
  tab.click("See your meadow")
  expect tab.texts(css(".verdict :is(strong, h2)")) == [total, title]
}

test "the advice is about the one thing that was wrong, if anything was" {
  set_time_limit(4m)
  exact = circle(120.0, 506.0, 585.0)
  (first, steps, total, advice) = each(
    (exact, 180, "700", "Not a point lost. The fairies suspect a compass."),
    (
      circle(120.0, 518.0, 585.0),
      180,
      "690",
      "Mistaken centers cost you most: 10 points. Picture a spoke from each end of the arc, and see where they cross.",
    ),
    (
      Hand { ..exact, stretch: 0.05 },
      180,
      "695",
      "Ovals cost you most: 5 points. Try drawing from the elbow, with your wrist still.",
    ),
    (
      exact,
      8,
      "685",
      "A shaky hand cost you most: 10 points. A quick, bold stroke is smoother than a careful one.",
    ),
  )
  var game = game_after([first], steps: steps)
  for hand in the_seven(42)[1..] {
    game.advance()
    game.submit(hand.stroke())
  }

  tab = open_meadow()
  keep_game(tab, 42, game)
  reload(tab)
  tab.click("See your meadow")
  expect tab.texts(css(".verdict strong, .omen")) == [total, advice]
}
