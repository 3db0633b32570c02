import test_tabs { css }
import ./player { draw, hand_on, hold_stroke, open_meadow, reload, scores }

with test_tabs

test "leaving a game that has begun needs a yes, and a reload finds the new meadow" {
  tab = open_meadow()
  draw(tab, hand_on(0, 3), steps: 8)
  tab.click("New meadow")
  tab.click("Stay")
  expect scores(tab) == ["85"] and tab.is_visible("Meadow 42")

  tab.click("New meadow")
  tab.click("Leave")
  expect scores(tab).is_empty() and not tab.is_visible("Meadow 42")
  heading = tab.texts(css("hgroup"))
  reload(tab)
  expect tab.texts(css("hgroup")) == heading
}

test "a reload keeps the rings that have been finished" {
  tab = open_meadow()
  draw(tab, hand_on(0, 3), steps: 8)
  reload(tab)
  expect scores(tab) == ["85"]
}

test "a stroke that was begun in one meadow isn't scored in the next" {
  tab = open_meadow()
  hold_stroke(tab, hand_on(0, 3), steps: 8)
  tab.press_in("New meadow", "enter")
  tab.pointer_up()
  expect not tab.is_visible("Meadow 42")
  expect scores(tab).is_empty() and tab.count(css(".refusal")) == 0
}

test "on a short screen, a new year scrolls back to the meadow" {
  tab = open_meadow()
  tab.resize(360, 400)
  draw(tab, hand_on(0, 3), steps: 8)
  tab.scroll_by(css(".verdict"), 0.0, 600.0)
  expect tab.bounding_box(css("#meadow")).y < -100.0
  tab.click("Let a year pass")
  expect tab.bounding_box(css("#meadow")).y.round() >= 0.0
}

test "muting is remembered" {
  tab = open_meadow()
  tab.click("Mute")
  reload(tab)
  tab.click("Unmute")
  expect tab.is_visible("Mute")
}

test "the page survives someone who clicks at random" {
  expect open_meadow().run_random_steps(30) succeeds
}
