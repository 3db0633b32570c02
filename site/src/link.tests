import test_tabs { BrowserTab, css, open_tab, role }
import ./player {
  draw, finish_game, load_last_year, load_review, open_meadow, reload, rows, scores, tap_at, visit,
}
import ./rules/sample_games { the_seven }

with test_tabs

test "a link names its meadow" { expect open_tab("/?meadow=42").is_visible("Meadow 42") }

test "a link to no meadow still opens one" {
  tab = open_tab("/?meadow={each("0", "10000", "moss", "")}")
  expect tab.name_of(css("#meadow")) == "A meadow with 9 broken rings of mushrooms"
}

fn question(tab: BrowserTab) -> List<Text> { tab.texts(role(:dialog)) }

fn about(number: Int) -> List<Text> {
  ["Leave this meadow? The rings that you’ve finished in meadow {number} will be lost. Stay Leave"]
}

fn is_in_year_7_of_42(tab: BrowserTab) -> Bool {
  tab.texts(css("hgroup p, h2")) == ["Meadow 42", "Year 7 of 7"]
    and scores(tab) == List.filled(6, "100")
    and tab.address() == "/?meadow=42"
}

test "a link to another meadow asks first, again after a reload, and staying keeps the game" {
  set_time_limit(2m)
  tab = open_meadow()
  load_last_year(tab, 42, the_seven(42))
  visit(tab, "/?meadow=7")
  expect question(tab) == about(42)
  reload(tab)
  expect question(tab) == about(42) and tab.address() == "/?meadow=7"
  if each(false, true) { tab.click("Stay") } else { tab.press("escape") }
  expect is_in_year_7_of_42(tab)
  reload(tab)
  expect is_in_year_7_of_42(tab)
}

test "leaving for a linked meadow gives up the game at once, and Back asks about the new one" {
  set_time_limit(2m)
  tab = open_meadow()
  load_last_year(tab, 42, the_seven(42))
  visit(tab, "/?meadow=7")
  tab.click("Leave")
  for is_reloaded in [false, true] {
    if is_reloaded { reload(tab) }
    expect tab.texts(css("hgroup p, h2")) == ["Meadow 7", "Year 1 of 7"] and scores(tab) == []
  }

  draw(tab, the_seven(7)[0])
  tab.back()
  expect tab.address() == "/?meadow=42" and question(tab) == about(7)
  tab.click("Stay")
  expect tab.address() == "/?meadow=7" and scores(tab) == ["100"]
}

test "a link asks just when \"New meadow\" would" {
  set_time_limit(2m)
  (scored, goes_on, asks) =
    each((0, false, false), (1, false, true), (7, false, true), (7, true, false))
  tab = open_meadow()
  if scored == 0 { tap_at(tab, 450, 73) } else { load_review(tab, the_seven(42)[..scored]) }
  if goes_on { tab.click("See your meadow") }
  visit(tab, "/?meadow=7")
  expect question(tab) == (if asks { about(42) } else { [] })
  if not asks {
    expect tab.is_visible("Meadow 7") and scores(tab) == [] and tab.count(css(".basket b")) == 0
  }

  // Until it's played in, the linked meadow doesn't take the game's place.
  visit(tab, "/")
  expect question(tab) == [] and tab.is_visible("Meadow 42") and scores(tab).size == scored
}

test "a link to no meadow asks nothing, and neither it nor staying loses a score or a pick" {
  set_time_limit(2m)
  tab = open_meadow()
  draw(tab, the_seven(42)[0])
  tab.press("enter")
  tap_at(tab, 865, 124)
  for link in ["0", "10000", "moss", "7"] {
    visit(tab, "/?meadow={link}")
    if link == "7" { tab.click("Stay") }
    expect question(tab) == []
    expect tab.texts(css("hgroup p, .years b, .basket b, h2"))
      == ["Meadow 42", "100", "Basket: 1 of 8", "Year 2 of 7"]
  }
}

test "leaving the last review for a link keeps the game's entry, and its total as the best" {
  set_time_limit(2m)
  tab = open_meadow()
  finish_game(tab, 42, the_seven(42))
  visit(tab, "/?meadow=7")
  tab.click("Leave")
  expect tab.texts(css("hgroup p, h2")) == ["Meadow 7", "Year 1 of 7"]
  tab.click("Journal")
  expect rows(tab) == ["Meadow 42 Mar 1, 2027 700 Center 0 Radius 0 Oval 0 Shake 0"]
  expect tab.stored(:local, "fairy-ring-best") == "700"
}
