import test_tabs { BrowserTab, css, open_tab, role }
import ./player {
  draw, finish_game, hand_on, hold_stroke, load_last_year, load_review, open_meadow, reload, rows,
  scores, tap_at, visit,
}
import ./rules/sample_games { the_seven }

with test_tabs

test "a link names its meadow" { expect open_tab("/?meadow=42").is_visible("Meadow 42") }

test "a link to no meadow still opens one" {
  tab = open_tab("/?meadow={each("0", "10000", "moss", "")}")
  expect tab.name_of(css("#meadow")) == "A meadow with 9 broken rings of mushrooms"
}

test "leaving a game that has begun needs a yes, and a reload finds the new meadow" {
  tab = open_meadow()
  draw(tab, hand_on(0, 3), steps: 8)
  tab.click("New meadow")
  tab.click("Stay")
  expect scores(tab) == ["85"] and tab.is_visible("Meadow 42")

  tab.click("New meadow")
  tab.click("Leave")
  expect scores(tab).is_empty() and not tab.is_visible("Meadow 42")
  heading = tab.texts(css("hgroup"))
  reload(tab)
  expect tab.texts(css("hgroup")) == heading
}

test "a reload keeps the rings that have been finished" {
  tab = open_meadow()
  draw(tab, hand_on(0, 3), steps: 8)
  reload(tab)
  expect scores(tab) == ["85"]
}

test "a stroke that was begun in one meadow isn't scored in the next" {
  tab = open_meadow()
  hold_stroke(tab, hand_on(0, 3), steps: 8)
  tab.press_in("New meadow", "enter")
  tab.pointer_up()
  expect not tab.is_visible("Meadow 42")
  expect scores(tab).is_empty() and tab.count(css(".refusal")) == 0
}

test "on a short screen, a new year scrolls back to the meadow" {
  tab = open_meadow()
  tab.resize(360, 400)
  draw(tab, hand_on(0, 3), steps: 8)
  tab.scroll_by(css(".verdict"), 0.0, 600.0)
  expect tab.bounding_box(css("#meadow")).y < -100.0
  tab.click("Let a year pass")
  expect tab.bounding_box(css("#meadow")).y.round() >= 0.0
}

test "muting is remembered" {
  tab = open_meadow()
  tab.click("Mute")
  reload(tab)
  tab.click("Unmute")
  expect tab.is_visible("Mute")
}

test "the page survives someone who clicks at random" {
  expect open_meadow().run_random_steps(30) succeeds
}

fn question(tab: BrowserTab) -> List<Text> { tab.texts(role(:dialog)) }

fn about(number: Int) -> List<Text> {
  ["Leave this meadow? The rings that you’ve finished in meadow {number} will be lost. Stay Leave"]
}

fn is_in_year_7_of_42(tab: BrowserTab) -> Bool {
  tab.texts(css("hgroup p, h2")) == ["Meadow 42", "Year 7 of 7"]
    and scores(tab) == List.filled(6, "100")
    and tab.address() == "/?meadow=42"
}

test "a link to another meadow asks first, again after a reload, and staying keeps the game" {
  set_time_limit(2m)
  tab = open_meadow()
  load_last_year(tab, 42, the_seven(42))
  visit(tab, "/?meadow=7")
  expect question(tab) == about(42)
  reload(tab)
  expect question(tab) == about(42) and tab.address() == "/?meadow=7"
  if each(false, true) { tab.click("Stay") } else { tab.press("escape") }
  expect is_in_year_7_of_42(tab)
  reload(tab)
  expect is_in_year_7_of_42(tab)
}

test "leaving for a linked meadow gives up the game at once, and Back asks about the new one" {
  set_time_limit(2m)
  tab = open_meadow()
  load_last_year(tab, 42, the_seven(42))
  visit(tab, "/?meadow=7")
  tab.click("Leave")
  for is_reloaded in [false, true] {
    if is_reloaded { reload(tab) }
    expect tab.texts(css("hgroup p, h2")) == ["Meadow 7", "Year 1 of 7"] and scores(tab) == []
  }

  draw(tab, the_seven(7)[0])
  tab.back()
  expect tab.address() == "/?meadow=42" and question(tab) == about(7)
  tab.click("Stay")
  expect tab.address() == "/?meadow=7" and scores(tab) == ["100"]
}

test "a link asks just when \"New meadow\" would" {
  set_time_limit(2m)
  (scored, goes_on, asks) =
    each((0, false, false), (1, false, true), (7, false, true), (7, true, false))
  tab = open_meadow()
  if scored == 0 { tap_at(tab, 450, 73) } else { load_review(tab, the_seven(42)[..scored]) }
  if goes_on { tab.click("See your meadow") }
  visit(tab, "/?meadow=7")
  expect question(tab) == (if asks { about(42) } else { [] })
  if not asks {
    expect tab.is_visible("Meadow 7") and scores(tab) == [] and tab.count(css(".basket b")) == 0
  }

  // Until it's played in, the linked meadow doesn't take the game's place.
  visit(tab, "/")
  expect question(tab) == [] and tab.is_visible("Meadow 42") and scores(tab).size == scored
}

test "a link to no meadow asks nothing, and neither it nor staying loses a score or a pick" {
  set_time_limit(2m)
  tab = open_meadow()
  draw(tab, the_seven(42)[0])
  tab.press("enter")
  tap_at(tab, 865, 124)
  for link in ["0", "10000", "moss", "7"] {
    visit(tab, "/?meadow={link}")
    if link == "7" { tab.click("Stay") }
    expect question(tab) == []
    expect tab.texts(css("hgroup p, .years b, .basket b, h2"))
      == ["Meadow 42", "100", "Basket: 1 of 8", "Year 2 of 7"]
  }
}

test "leaving the last review for a link keeps the game's entry, and its total as the best" {
  set_time_limit(2m)
  tab = open_meadow()
  finish_game(tab, 42, the_seven(42))
  visit(tab, "/?meadow=7")
  tab.click("Leave")
  expect tab.texts(css("hgroup p, h2")) == ["Meadow 7", "Year 1 of 7"]
  tab.click("Journal")
  expect rows(tab) == ["Meadow 42 Mar 1, 2027 700 Center 0 Radius 0 Oval 0 Shake 0"]
  expect tab.stored(:local, "fairy-ring-best") == "700"
}
