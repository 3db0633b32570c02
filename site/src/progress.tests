import test_tabs { BrowserTab, css }
import ./player { finish_game, forget, open_meadow, store_games }
import ./rules/hands { Hand }
import ./rules/sample_games { entry_of, the_seven }
import ./rules/vector { Vector }

with test_tabs

fn means(tab: BrowserTab) -> List<Text> { tab.texts(css(".means tr, .means .omen")) }

// Reads the height of one part of each bar against the scale, as a person would.
fn charted(tab: BrowserTab, fault: Fault) -> List<Int> {
  top = tab.texts(css(".scale small"))[0].to_float() else panic("the scale has no top")
  height = tab.bounding_box(css(".bars")).height
  parts = tab.bounding_boxes(css(".bar i:nth-child({Int(fault) + 1})"))
  parts.map(part => (top * part.height / height).round().to_int_clamped())
}

test "one first play has means with no comparison, and a replay changes nothing" {
  set_time_limit(4m)
  tab = open_meadow()
  finish_game(tab, 42, the_seven(42, percent: -10.0))
  tab.click("Journal")
  expect means(tab) == [
    "Kind Latest 1",
    "Center 0.0",
    "Radius 70.0",
    "Oval 0.0",
    "Shake 0.0",
    "Your rings run 10.0% small",
  ]
  before = tab.texts(css(".progress"))

  finish_game(tab, 42, the_seven(42))
  tab.click("Journal")
  expect tab.texts(css(".progress")) == before and charted(tab, :radius) == [70]
  forget(tab, 630)
  expect tab.count(css(".chart, .means")) == 0
  expect tab.has_text(css(".progress"), "Finish all 7 years in a meadow that isn’t in your journal")
}

test "seven meadows are charted and compared, and forgetting one takes it out" {
  set_time_limit(4m)
  tab = open_meadow()
  store_games(tab, List.filled_by(6, i => {
    entry_of(1 + i, the_seven(1 + i, percent: F64(i - 10)), serial: i)
  }))

  finish_game(tab, 7, the_seven(7, percent: -4.0), steps: 90)
  tab.click("Journal")
  expect charted(tab, :radius) == [70, 63, 56, 49, 42, 35, 28]
  expect means(tab) == [
    "Kind Latest 5 Previous 2 Trend",
    "Center 0.0 0.0 the same",
    "Radius 42.0 66.5 better",
    "Oval 0.0 0.0 the same",
    "Shake 0.0 0.0 the same",
    "Your rings run 6.0% small",
  ]

  forget(tab, 672)
  expect means(tab)[2] == "Radius 49.0 70.0 better" and means(tab)[5] == "Your rings run 7.0% small"
  expect charted(tab, :radius) == [70, 63, 56, 49, 42, 35]
}

test "rings that are small and large by turns run true to size" {
  set_time_limit(2m)
  (odd, even, total, radius, line) = each(
    (-10.0, 10.0, "630", "Radius 70.0", "Your rings run true to size"),
    (5.0, 5.0, "665", "Radius 35.0", "Your rings run 5.0% large"),
  )
  hands = List.filled_by(7, i => the_seven(42, percent: if i % 2 == 0 { odd } else { even })[i])
  tab = open_meadow()
  store_games(tab, [entry_of(42, hands)])
  tab.click("Journal")
  expect tab.texts(css(".entry strong")) == [total]
  expect means(tab)[2] == radius and means(tab)[5] == line
}

test "each kind has its own part of a bar, in the review's color, between labeled axes" {
  set_time_limit(2m)

  // Each ring loses 9 for its center, 6 for its radius, 5 as an oval and 8 for a shake.
  hands = the_seven(42).map(exact => Hand {
    center: exact.center + Vector { x: 0.09 * exact.radius },
    radius: 1.06 * exact.radius,
    stretch: 0.05,
    tremor: 0.028,
  })

  tab = open_meadow()
  store_games(tab, [entry_of(42, hands)])
  tab.click("Journal")
  expect Fault.all.map(fault => charted(tab, fault)[0]) == [63, 42, 35, 56]
  expect tab.name_of(css(".bar"))
    == "Meadow 42, Mar 1, 2027: center 63, radius 42, oval 35, shake 56"
  for i, color in ["92, 184, 255", "255, 138, 76", "229, 133, 255", "143, 245, 168"] {
    expect (tab.attribute(css(".bar i:nth-child({i + 1})"), "style") else "").contains(color)
  }

  expect tab.texts(css(".chart small"))
    == ["Points lost", "200", "150", "100", "50", "0", "1", "First plays, oldest to newest"]
}
