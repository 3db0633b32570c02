import test_tabs { BrowserTab, TestColor, css, role, wait }
import ./close_up { gold, through_champignons }
import ./player {
  canvas, choose, colors_at, draw, finish_game, forget, ground, is_like, lenses, load_review,
  long_oval, old_canvas, old_ground, open_meadow, rows, scores, store_games, visit,
}
import ./review { cramped_screens, out_of_sight, wordiest_hand }
import ./rules/hands { Hand, circle }
import ./rules/sample_games { entry_of, the_seven }
import ./rules/sowing { sow }
import ./rules/vector { Vector }

with test_tabs

fn shown(tab: BrowserTab, selector: Str) -> List<Text> { tab.texts(css(".journal {selector}")) }

// The rings of meadow 42 after this first one, which takes the fourth.
fn six_exact_after(first: Hand) -> List<Hand> {
  var hands = the_seven(42)
  hands[0] = first
  hands[3] = Hand.on(sow(42).meadow.seasons[3].rings[0].circle)
  hands
}

fn open_game(tab: BrowserTab, total: Int) {
  tab.click("Journal")
  tab.click(css(".entry", showing: "{total}"))
}

test "an old year is looked at on a small phone, and Escape leads back to the review under way" {
  set_time_limit(4m)
  tab = open_meadow()
  finish_game(tab, 42, the_seven(42, percent: -10.0))
  visit(tab, "/?meadow=1")
  tab.click("Leave")
  tab.resize(320, 568, pixel_ratio: 3.0)
  draw(tab, through_champignons)
  choose(tab, "Radius")
  (before, saved) = (tab.screen(), tab.stored(:session, "fairy-ring-game"))

  open_game(tab, 630)
  tab.click("Year 1")
  expect shown(tab, "hgroup") == ["Meadow 42, year 1 Played Mar 1, 2027"]
  expect shown(tab, ".verdict") == ["90 Fit for dancing A ring of 12 fly agarics"]
  expect shown(tab, "[role=tab]")[2] == "Radius 10.0% too small −10"
  expect out_of_sight(tab, 320, 568, is_old: true) == []
  wait(5s)
  places = circle(120.0, 506.0, 585.0).trace(steps: 24)
  expect colors_at(tab, old_canvas, places) == List.filled(25, gold)

  choose(tab, "Oval")
  tab.press("enter")
  review = tab.screen()
  for i, point in the_seven(1)[1].trace(steps: 12) {
    tab.point_at(old_canvas, 0.18 * point.x, 0.18 * point.y)
    if i == 0 { tab.pointer_down() }
  }

  tab.pointer_up()
  tab.press("enter")
  expect tab.screen() == review

  tab.press("escape")
  expect shown(tab, "hgroup") == ["Meadow 42 Played Mar 1, 2027"] and shown(tab, "tr").size == 8
  tab.press("escape")
  expect rows(tab).size == 1
  tab.press("escape")
  expect tab.screen() == before and tab.stored(:session, "fairy-ring-game") == saved
  expect scores(tab) == ["80"] and tab.has_text(css("[aria-selected=true]"), "Radius")
  expect tab.stored(:local, "fairy-ring-best") == "630"
}

// Some pixels of the ground and of what's over it, and all that's written beside them.
fn look(tab: BrowserTab, is_old: Bool) -> (List<TestColor>, List<Text>) {
  (over, under, within) = if is_old {
    (old_canvas, old_ground, ".journal")
  } else {
    (canvas, ground, "main")
  }

  side = tab.bounding_box(over).width
  var colors = List<TestColor>()
  for i in 1..60 {
    (x, y) = (side * F64(i) / 60.0, side * (0.5 + 0.004 * F64(i % 5)))
    colors.push(tab.color_at(over, x, y))
    if i % 10 == 0 { colors.push(tab.color_at(under, x, y)) }
  }

  (colors, tab.texts(css("{within} :is(.verdict h2, [role=tab], .caption, .omen, td + td)")))
}

// A look through each lens, or just one at an ending, which has none.
fn looks(tab: BrowserTab, is_old: Bool, is_ending: Bool) -> List<(List<TestColor>, List<Text>)> {
  if is_ending {
    wait(250ms)
    return [look(tab, is_old)]
  }

  lenses.map(lens => {
    choose(tab, lens)
    look(tab, is_old)
  })
}

test "an old review looks as it first did in all five views, and so does the ending" {
  set_time_limit(6m)
  hands = the_seven(42, percent: 6.0).map(hand => {
    center = hand.center + Vector { x: 9.0, y: -6.0 }
    Hand { ..hand, center, stretch: 0.06, tremor: 0.03, to: 350.0 }
  })

  tab = open_meadow()
  tab.set_reduced_motion(true)
  store_games(tab, [entry_of(42, hands)])
  (year, is_ending) = each((3, false), (7, true))
  load_review(tab, hands[..year])
  if is_ending { tab.click("See your meadow") }
  first = looks(tab, false, is_ending)

  visit(tab, "/?meadow=1")
  if not is_ending { tab.click("Leave") }
  open_game(tab, entry_of(42, hands).total())
  if not is_ending { tab.click("Year {year}") }
  for i, (colors, words) in looks(tab, true, is_ending) {
    expect words == first[i].1

    // A lighter stroke can shade a pixel on a soft edge by a few parts in 255.
    for j, color in colors { expect is_like(color, first[i].0[j], tolerance: 4) }
  }
}

test "a year that lost more than 100 still says so" {
  set_time_limit(2m)
  tab = open_meadow()
  finish_game(tab, 42, six_exact_after(long_oval))
  tab.click("Journal")
  expect rows(tab) == ["Meadow 42 Mar 1, 2027 600 Center 0 Radius −8 Oval −92 Shake 0"]
  tab.click(css(".entry"))
  expect shown(tab, "tbody tr")[..2] == ["1 0 −8 −92 0 0", "2 0 0 0 0 100"]
  tab.click("Year 1")
  expect shown(tab, ".verdict strong") == ["0"]
  expect shown(tab, "[role=tab]")[2] == "Radius 12.6% too large −8"
  expect shown(tab, ".sharing") == ["A ring can’t lose more than 100 points."]
}

test "the keyboard steps through the years and back, and keeps its place" {
  set_time_limit(2m)
  tab = open_meadow()
  store_games(tab, [entry_of(42, the_seven(42)), entry_of(7, the_seven(7), serial: 1)])
  tab.press_in("Journal", "enter")

  // Tab passes the close button, the means and the newer game's two buttons.
  for _ in 0..5 { tab.press("tab") }
  tab.press("enter")

  // It stops at the table itself, and then at each year.
  for _ in 0..3 { tab.press("tab") }
  tab.press("enter")
  expect shown(tab, "h1") == ["Meadow 42, year 2"] and tab.is_focused("Back to the table")

  tab.press_in(css(".journal [aria-selected=true]"), "down")
  expect tab.has_text(css(".journal .caption"), "slid over")
  tab.focus("Previous year")
  for _ in 0..2 { tab.press("enter") }
  expect shown(tab, "h1") == ["Meadow 42, year 1"]
  expect tab.has_text(css(".journal .caption"), "Gold is the true ring")
  tab.focus("Next year")
  for _ in 0..7 { tab.press("enter") }
  expect shown(tab, "h1") == ["Meadow 42, year 7"]

  tab.press_in("Back to the table", "enter")
  expect tab.is_focused("Year 7")
  tab.press_in("Back to the list", "enter")
  expect tab.is_focused(css(".entry", showing: "Meadow 42"))

  // A tooltip here would take this Escape for itself.
  tab.press("tab")
  tab.hover("Close the journal")
  wait(1s)
  tab.press("escape")
  expect tab.count(css(".journal")) == 0 and tab.is_focused("Journal")
}

test "a finger chooses a game and a year, and closes the journal from there" {
  set_time_limit(2m)
  tab = open_meadow(is_touched: true)
  tab.resize(320, 568)
  store_games(tab, [entry_of(42, the_seven(42), is_replay: true)])
  for target in ["Journal", css(".entry"), "Year 3", "Next year", "Year 6, 100 points"] {
    tab.tap(target)
    wait(1s)
    expect not tab.overflows_horizontally(css("html, .journal, .ledger"))
  }

  expect shown(tab, "hgroup") == ["Meadow 42, year 6 Replayed Mar 1, 2027"]
  tab.tap("Close the journal")
  expect tab.count(css(".journal")) == 0 and tab.is_visible("Year 1 of 7")
}

test "a game that another tab forgets leaves its reader at the list" {
  set_time_limit(2m)
  (reader, other) = (open_meadow(), open_meadow())
  store_games(reader, [entry_of(42, the_seven(42))])
  open_game(reader, 700)
  reader.click("Year 2")
  other.click("Journal")
  forget(other, 700)
  expect reader.is_visible("There are no games here yet.")
  reader.press("escape")
  expect reader.count(css(".journal")) == 0
}

test "the wordiest old review fits any screen that a new one does" {
  set_time_limit(4m)
  tab = open_meadow(is_touched: each(false, true))
  store_games(tab, [entry_of(42, six_exact_after(wordiest_hand))])
  open_game(tab, 600)
  tab.click("Year 1")
  expect cramped_screens(tab, is_old: true) == []
}
