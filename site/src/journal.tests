import test_tabs { css, in_row, wait }
import ./player {
  air, choose, draw, finish_game, forget, hand_on, hold_stroke, load_last_year, load_review,
  open_meadow, pixels_per_unit, reload, rows, scores, store_games, stored_games,
}
import ./rules/hands { Hand }
import ./rules/sample_games { entry_of, the_seven }

with test_tabs

const first_play = "Meadow 42 Mar 1, 2027 630 Center 0 Radius −70 Oval 0 Shake 0"
const replay = "Meadow 42 Mar 1, 2027 Replay 700 Center 0 Radius 0 Oval 0 Shake 0"

test "a replay is listed above its first play, and each can be forgotten for good" {
  set_time_limit(4m)
  tab = open_meadow()
  small = the_seven(42, percent: -10.0)
  load_last_year(tab, 42, small)
  tab.click("Journal")
  expect rows(tab) == [] and tab.is_visible("There are no games here yet.")
  tab.click("Close the journal")
  draw(tab, small[6], steps: 60)
  tab.click("Journal")
  expect rows(tab) == [first_play]

  finish_game(tab, 42, the_seven(42))
  tab.click("See your meadow")
  tab.click("Journal")
  expect rows(tab) == [replay, first_play]
  tab.click(in_row("630", css(".icon")))
  tab.press("escape")
  tab.click(in_row("630", css(".icon")))
  tab.click("Keep")
  expect rows(tab) == [replay, first_play]

  forget(tab, 630)
  expect rows(tab) == [replay]
  forget(tab, 700)
  reload(tab)
  expect tab.count(css(".journal")) == 0
  expect tab.texts(css(".verdict")) == ["700 One of the fair folk Out of 700. Your best is 700."]
  tab.click("Journal")
  expect rows(tab) == [] and tab.stored(:local, "fairy-ring-best") == "700"
}

test "an open journal follows what another tab enters and forgets" {
  set_time_limit(2m)
  (reader, other) = (open_meadow(), open_meadow())
  reader.click("Journal")
  finish_game(other, 42, the_seven(42, percent: -10.0))
  expect rows(reader) == [first_play]
  other.click("Journal")
  forget(reader, 630)
  expect rows(other) == []
}

test "damaged entries are skipped, and the others still show" {
  set_time_limit(2m)
  tab = open_meadow()
  store_games(tab, [entry_of(42, the_seven(42, percent: -10.0))])
  text = tab.stored(:local, "fairy-ring-journal/game-0") else ""
  tab.store(:local, "fairy-ring-journal/cut", text[..text.size / 2])
  tab.store(:local, "fairy-ring-journal/misfiled", text)
  tab.store(:local, "fairy-ring-journal/moss", "moss")
  finish_game(tab, 42, the_seven(42))
  tab.click("Journal")
  expect rows(tab) == [replay, first_play]
}

test "forgetting a game doesn't bring back one that two tabs pushed out at the same instant" {
  set_time_limit(2m)
  tab = open_meadow()
  replays = List.filled_by(11, i => {
    entry_of(42, the_seven(42, percent: -F64(i)), serial: min(i, 9), is_replay: true, id: "{i}")
  })

  store_games(tab, replays)
  tab.click("Journal")
  expect rows(tab).size == 10
  forget(tab, 630)
  expect tab.texts(css(".entry strong")) == List.filled_by(9, i => "{637 + 7 * i}")
  expect stored_games(tab).size == 9
}

test "opening the journal takes back a stroke, and nothing is drawn while it's open" {
  set_time_limit(2m)
  tab = open_meadow()
  hold_stroke(tab, hand_on(0, 3), steps: 8)
  tab.press_in("Journal", "enter")
  tab.pointer_up()
  for i, point in hand_on(0, 3).trace(steps: 8) {
    tab.point_at(css(".journal"), 52.0 + 0.76 * point.x, 20.0 + 0.76 * point.y)
    if i == 0 { tab.pointer_down() }
  }

  tab.pointer_up()
  tab.press("escape")
  expect tab.count(css(".journal")) == 0 and tab.is_focused("Journal")
  expect scores(tab).is_empty() and tab.count(css(".refusal")) == 0
}

test "no key in the journal lets a year pass, and closing it leaves the review as it was" {
  set_time_limit(2m)
  tab = open_meadow()
  store_games(tab, [entry_of(42, the_seven(42))])
  load_review(tab, [hand_on(0, 3)])
  choose(tab, "Oval")
  before = tab.screen()
  tab.click("Journal")
  tab.press("enter")
  forget(tab, 700)
  for key in ["enter", "space", "down", "escape"] { tab.press(key) }
  expect tab.screen() == before
}

test "a refused line is still there after a look at the journal" {
  tab = open_meadow()
  short = Hand { ..hand_on(0, 3), to: 200.0 }
  draw(tab, short, steps: 8)
  tab.click("Journal")
  tab.press("escape")
  wait(500ms)
  start = short.trace()[0] * pixels_per_unit(tab)
  expect tab.color_at(air, start.x, start.y).a > 0
}

test "a double click that closes the journal presses nothing in the game" {
  set_time_limit(2m)
  (width, height, beneath) = each((320, 568, "Journal"), (972, 548, "New meadow"))
  tab = open_meadow()
  tab.resize(width, height)
  (before, button) = (tab.screen(), tab.bounding_box(beneath))
  tab.double_click("Journal")
  expect tab.bounding_box("Close the journal").overlaps(button)
  tab.double_click("Close the journal")
  expect tab.screen() == before
}

test "closing the journal finds the page scrolled as it was" {
  set_time_limit(2m)
  tab = open_meadow()
  tab.resize(320, 568)
  store_games(tab, [entry_of(42, the_seven(42))])
  tab.scroll_by(css("h2"), 0.0, 10.0)
  before = tab.bounding_box(css("#meadow"))
  expect tab.bounding_box(css("h1")).y < 5.0
  tab.press_in("Journal", "enter")
  tab.scroll_by(css(".chart"), 0.0, 2000.0)
  tab.click(css(".entry"))
  tab.click("Year 7")
  tab.click("Close the journal")
  expect tab.bounding_box(css("#meadow")) == before
}
