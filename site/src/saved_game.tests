import test_tabs { BrowserTab, open_blank_tab }
import ./player { draw, hand_on, open_meadow, reload, scores, visit }
import ./rules/game { Game }
import ./rules/hands { stroke_of }
import ./rules/sowing { MeadowNumber, last_meadow, sow }
import ./rules/vector { Vector }

with test_tabs

fn survives_reload(tab: BrowserTab) -> Bool {
  before = tab.screen()
  reload(tab)
  tab.screen() == before
}

test "a reload changes nothing on the page, after any move of a whole game" {
  set_time_limit(6m)
  tab = open_meadow()
  for round in 0..7 {
    draw(tab, hand_on(round, 8 - round), steps: 6 + round)
    expect survives_reload(tab)
    tab.press("enter")
    expect survives_reload(tab)
  }

  tab.click("Replay")
  expect survives_reload(tab) and tab.is_visible("Year 1 of 7")
}

fn next_meadow_that_scores(trace: [Vector]) -> MeadowNumber {
  for candidate in 43..=last_meadow {
    var other = Game(sow(candidate).meadow)
    other.submit(stroke_of(trace)) catch _ { continue }
    return candidate
  }

  panic("no other meadow scores the stroke")
}

test "a game is found again without its link, and isn't resumed in another meadow" {
  set_time_limit(2m)
  tab = open_meadow()
  draw(tab, hand_on(0, 3), steps: 8)

  // The stroke would count here too, if it were resumed in the wrong meadow.
  other = next_meadow_that_scores(hand_on(0, 3).trace(steps: 8))
  visit(tab, "/?meadow={other}")
  visit(tab, "/")
  expect tab.is_visible("Meadow 42") and scores(tab) == ["85"]
  visit(tab, "/?meadow={other}")
  tab.click("Leave")
  expect tab.is_visible("Meadow {other}") and scores(tab).is_empty()
}

test "two tabs each keep their own game" {
  set_time_limit(2m)
  (first, second) = (open_meadow(), open_meadow())
  draw(first, hand_on(0, 3), steps: 8)
  draw(second, hand_on(0, 4), steps: 12)
  reload(first)
  reload(second)
  expect scores(first) == ["85"] and scores(second) == ["94"]
}

test "a game can be played though what's saved is unreadable, and nothing more can be" {
  tab = open_blank_tab()
  tab.store(:session, "fairy-ring-game", "moss")
  tab.set_storage_full(true)
  visit(tab, "/?meadow=42")
  draw(tab, hand_on(0, 3), steps: 8)
  tab.press("enter")
  expect scores(tab) == ["85"] and tab.is_visible("Year 2 of 7")
}
