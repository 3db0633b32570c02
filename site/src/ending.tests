import test_tabs { BrowserTab, css, wait }
import ./player {
  color_at, draw, finish_game, hand_on, load_review, long_oval, open_meadow, scores,
}
import ./rules/hands { Hand }
import ./rules/sample_games { the_seven }
import ./rules/vector { Vector }

with test_tabs

// Each stroke is an octagon, which is 5% too small and has a wobble of 2.4%, and so costs 5 and 10
// points. Its center is off by another 2% each year.
fn slipping_hand(round: Int) -> Hand {
  exact = hand_on(round, round)
  Hand { ..exact, center: exact.center - Vector { x: 0.02 * F64(round) * exact.radius } }
}

fn play_to_last_review(tab: BrowserTab) {
  for round in 0..7 {
    if round > 0 { tab.click("Let a year pass") }
    draw(tab, slipping_hand(round), steps: 8)
  }
}

test "a whole game is totaled, tabled, copied and remembered" {
  set_time_limit(4m)
  tab = open_meadow()
  tab.store(:local, "fairy-ring-best", "500")
  play_to_last_review(tab)

  // The player may leave without a look at the ending.
  expect tab.stored(:local, "fairy-ring-best") == "553"
  tab.double_click("See your meadow")
  expect tab.texts(css(".verdict")) == ["553 Keeper of the rings Out of 700. Your best is 553."]
  expect tab.texts(css("tr")) == [
    "Year Center Radius Oval Shake Score",
    "1 0 −5 0 −10 85",
    "2 −2 −5 0 −10 83",
    "3 −4 −5 0 −10 81",
    "4 −6 −5 0 −10 79",
    "5 −8 −5 0 −10 77",
    "6 −10 −5 0 −10 75",
    "7 −12 −5 0 −10 73",
  ]
  expect tab.has_text(css(".omen"), "A shaky hand cost you most: 70 points.")
  expect tab.stored(:local, "fairy-ring-best") == "553"

  // Every stroke has flowered, though there are gaps between the leaves.
  wait(4s)
  for round in 0..7 {
    corners = slipping_hand(round).trace(steps: 8)
    expect corners.count(corner => color_at(tab, corner).a == 255) >= 4
  }

  tab.click("Copy result")
  copied = tab.copied() else ""
  expect copied.starts_with(
    "Finish the Fairy Ring: 553 of 700\n🍄 85 · 83 · 81 · 79 · 77 · 75 · 73\nhttp"
  )
  expect copied.ends_with("/?meadow=42")

  tab.click("Replay")
  expect tab.is_visible("Meadow 42") and tab.is_visible("Year 1 of 7") and scores(tab).is_empty()
}

test "a game fits a phone, and a worse one leaves the best total alone" {
  set_time_limit(4m)
  tab = open_meadow()
  tab.resize(360, 740)
  tab.store(:local, "fairy-ring-best", "600")
  play_to_last_review(tab)
  expect not tab.overflows_horizontally(css("html"))
  tab.click("See your meadow")
  expect not tab.overflows_horizontally(css("html, .ledger"))
  expect tab.texts(css(".verdict")) == ["553 Keeper of the rings Out of 700. Your best is 600."]

  tab.click("Play another")
  expect tab.is_visible("Year 1 of 7") and not tab.is_visible("Meadow 42")
}

test "one long oval and six perfect rings lose just 100 points, wherever they're shown" {
  set_time_limit(2m)
  tab = open_meadow()
  load_review(tab, [long_oval])
  expect tab.texts(css(".verdict strong")) == ["0"]
  expect tab.texts(css("[role=tab]")) == [
    "All errors Your eye lost 8, and your hand 92 −100",
    "Center Dead center 0",
    "Radius 12.6% too large −8",
    "Oval 300.0% wider than tall −92",
    "Shake Perfectly steady 0",
  ]
  expect tab.texts(css(".sharing")) == ["A ring can’t lose more than 100 points."]

  load_review(tab, [long_oval] + List.filled_by(6, i => hand_on(1 + i, (4 + i) % 9)))
  tab.click("See your meadow")
  expect tab.texts(css(".verdict strong")) == ["600"]
  expect tab.texts(css("tbody tr"))[..2] == ["1 0 −8 −92 0 0", "2 0 0 0 0 100"]
  expect tab.has_text(css(".omen"), "Ovals cost you most: 92 points.")
}

fn with_radii(radii: [F64]) -> List<Hand> {
  List.filled_by(7, round => Hand { ..the_seven(42)[round], radius: radii[round] })
}

test "the ending and the journal agree that three small rings and three large run true to size" {
  set_time_limit(4m)
  tab = open_meadow()
  finish_game(tab, 42, with_radii([108.0, 189.2, 139.5, 182.6, 207.0, 228.8, 247.0]))
  tab.click("See your meadow")
  advice = "Mistaken radii cost you most: 60 points. On average, your rings run true to size."
  expect tab.texts(css(".verdict strong, .omen")) == ["640", advice]
  tab.click("Journal")
  expect tab.texts(css(".journal .omen")) == ["Your rings run true to size"]
  tab.click(css(".entry"))
  expect tab.texts(css(".journal .omen")) == [advice]
}
