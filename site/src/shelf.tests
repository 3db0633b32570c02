import test_tabs { BrowserTab, css, open_blank_tab }
import ./player { draw, finish_game, load_last_year, load_review, open_meadow, stored_games }
import ./rules/games { the_seven }

with test_tabs

fn numbers(tab: BrowserTab) -> List<Int> { stored_games(tab).map(entry => entry.number) }

test "a game is entered at its seventh ring, and never again by a reload or a duplicate" {
  set_time_limit(4m)
  hands = the_seven(42, percent: -10.0)
  tab = open_meadow()
  load_last_year(tab, 42, hands)
  expect stored_games(tab).is_empty()

  draw(tab, hands[6], steps: 60)
  entered = stored_games(tab)
  expect entered.map(it => (it.number, "{it.date}", it.total(), it.is_replay))
    == [(42, "2027-03-01", 630, false)]
  for is_ended in [false, true] {
    if is_ended { tab.click("See your meadow") }
    expect stored_games(tab) == entered
    tab.reload()
    tab.set_frame_rate(4)
    duplicate = open_blank_tab()
    duplicate.store(:session, "fairy-ring-game", tab.stored(:session, "fairy-ring-game"))
    duplicate.visit("/?meadow=42")
    expect duplicate.screen() == tab.screen() and stored_games(duplicate) == entered
    duplicate.close()
  }

  expect tab.count(css(".left-out")) == 0
}

test "a game that an older page finished isn't entered, and nor is one that's abandoned" {
  set_time_limit(2m)
  tab = open_meadow()
  load_review(tab, the_seven(42))
  tab.click("See your meadow")
  expect tab.count(css(".left-out")) == 0
  load_last_year(tab, 42, the_seven(42))
  tab.click("New meadow")
  tab.click("Leave")
  expect stored_games(tab).is_empty()
}

test "an entry has the player's own date" {
  set_time_limit(2m)
  tab = open_blank_tab()
  tab.set_time_zone("Pacific/Honolulu")
  finish_game(tab, 42, the_seven(42), steps: 8)
  expect stored_games(tab).map(entry => "{entry.date}") == ["2027-02-28"]
}

test "games in two tabs are both entered, and one that can't be saved says so at its ending" {
  set_time_limit(4m)
  (first, second) = (open_meadow(number: 1), open_meadow(number: 2))
  load_last_year(first, 1, the_seven(1))
  load_last_year(second, 2, the_seven(2))
  draw(second, the_seven(2)[6], steps: 8)
  draw(first, the_seven(1)[6], steps: 8)
  expect numbers(first) == [1, 2] and numbers(second) == [1, 2]

  load_last_year(first, 3, the_seven(3))
  first.set_storage_full(true)
  draw(first, the_seven(3)[6], steps: 8)

  // The tab's own storage may have room, though the journal's had none.
  first.set_storage_full(false)
  first.click("See your meadow")
  for _ in 0..2 {
    expect first.texts(css(".verdict strong")) == ["685"]
    expect first.texts(css(".left-out"))
      == ["This game wasn’t entered in your journal, since the browser wouldn’t save it."]
    expect numbers(first) == [1, 2]
    first.reload()
    first.set_frame_rate(4)
  }

  finish_game(first, 3, the_seven(3), steps: 8)
  first.click("See your meadow")
  expect first.count(css(".left-out")) == 0 and numbers(first) == [3, 1, 2]
}
