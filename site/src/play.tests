import test_tabs { BrowserTab }
import ./player { draw, hand_on, open_meadow }

with test_tabs

fn survives_reload(tab: BrowserTab) -> Bool {
  before = tab.screen()
  tab.reload()
  tab.set_frame_rate(4)
  tab.screen() == before
}

test "a reload changes nothing on the page, after any move of a whole game" {
  set_time_limit(6m)
  tab = open_meadow()
  for round in 0..7 {
    draw(tab, hand_on(round, 8 - round), steps: 6 + round)
    expect survives_reload(tab)
    tab.press("enter")
    expect survives_reload(tab)
  }

  tab.click("Replay")
  expect survives_reload(tab) and tab.is_visible("Year 1 of 7")
}
