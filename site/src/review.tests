import test_tabs { css, role }
import ./player { draw, hand_on, open_meadow, ring_in }
import ./rules/hands { Hand }
import ./rules/vector { Vector }

with test_tabs

// This is 12% of a radius to the left, 8% too large, and 1.05 / 0.95 as tall as it's wide.
fn faulty_hand() -> Hand {
  exact = hand_on(0, 3)
  center = exact.center - Vector { x: 0.12 * exact.radius }
  Hand { center, radius: 1.08 * exact.radius, stretch: 0.05, tilt: 90.0 }
}

test "each kind of error is listed with its size and its cost" {
  tab = open_meadow()
  draw(tab, faulty_hand(), steps: 90)
  expect tab.texts(css(".verdict"))
    == ["75 A fair ring A ring of {ring_in(0, 3).mushrooms.size} chanterelles"]
  expect tab.texts(role(:tab)) == [
    "All errors Your eye lost 20, and your hand 5 −25",
    "Center 12.0% of a radius to the left −12",
    "Radius 8.0% too large −8",
    "Oval 10.5% taller than wide −5",
    "Shake Perfectly steady 0",
  ]
}

test "Enter goes on to the next year, whose review starts with all the errors" {
  tab = open_meadow()
  draw(tab, hand_on(0, 3), steps: 12)
  tab.press("enter")
  draw(tab, hand_on(1, 4), steps: 12)
  tab.click(css("[role=tab]", showing: "Oval"))
  expect tab.has_text(role(:tabpanel), "your stroke smoothed out")
  tab.click("Let a year pass")
  draw(tab, hand_on(2, 5), steps: 12)
  expect tab.has_text(role(:tabpanel), "Gold is the true ring")
}
