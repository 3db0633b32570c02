import test_tabs { BrowserTab, css, open_blank_tab }
import ./player {
  draw, finish_game, load_last_year, load_review, open_meadow, reload, store_games, stored_games,
  visit,
}
import ./rules/hands { Hand }
import ./rules/sample_games { entry_of, game_after, the_seven, today }

with test_tabs

fn numbers(tab: BrowserTab) -> List<Int> { stored_games(tab).map(entry => entry.number) }

test "a game is entered at its seventh ring, and never again by a reload or a duplicate" {
  set_time_limit(4m)
  hands = the_seven(42, percent: -10.0)
  tab = open_meadow()
  load_last_year(tab, 42, hands)
  expect stored_games(tab).is_empty()

  draw(tab, hands[6], steps: 60)
  entered = stored_games(tab)
  expect entered.map(it => (it.number, "{it.date}", it.total(), it.is_replay))
    == [(42, "2027-03-01", 630, false)]
  for is_ended in [false, true] {
    if is_ended { tab.click("See your meadow") }
    expect stored_games(tab) == entered
    reload(tab)
    duplicate = open_blank_tab()
    duplicate.store(:session, "fairy-ring-game", tab.stored(:session, "fairy-ring-game"))
    visit(duplicate, "/?meadow=42")
    expect duplicate.screen() == tab.screen() and stored_games(duplicate) == entered
    duplicate.close()
  }

  expect tab.count(css(".left-out")) == 0
}

test "a game that an older page finished isn't entered, and nor is one that's abandoned" {
  set_time_limit(2m)
  tab = open_meadow()
  load_review(tab, the_seven(42))
  tab.click("See your meadow")
  expect tab.count(css(".left-out")) == 0
  load_last_year(tab, 42, the_seven(42))
  tab.click("New meadow")
  tab.click("Leave")
  expect stored_games(tab).is_empty()
}

test "an entry has the player's own date" {
  set_time_limit(2m)
  tab = open_blank_tab()
  tab.set_time_zone("Pacific/Honolulu")
  finish_game(tab, 42, the_seven(42), steps: 8)
  expect stored_games(tab).map(entry => "{entry.date}") == ["2027-02-28"]
}

test "games in two tabs are both entered, and one that can't be saved says so at its ending" {
  set_time_limit(4m)
  (first, second) = (open_meadow(number: 1), open_meadow(number: 2))
  load_last_year(first, 1, the_seven(1))
  load_last_year(second, 2, the_seven(2))
  draw(second, the_seven(2)[6], steps: 8)
  draw(first, the_seven(1)[6], steps: 8)
  expect numbers(first) == [1, 2] and numbers(second) == [1, 2]

  load_last_year(first, 3, the_seven(3))
  first.set_storage_full(true)
  draw(first, the_seven(3)[6], steps: 8)

  // The tab's own storage may have room, though the journal's had none.
  first.set_storage_full(false)
  first.click("See your meadow")
  for _ in 0..2 {
    expect first.texts(css(".verdict strong")) == ["685"]
    expect first.texts(css(".left-out"))
      == ["This game wasn’t entered in your journal, since the browser wouldn’t save it."]
    expect numbers(first) == [1, 2]
    reload(first)
  }

  finish_game(first, 3, the_seven(3), steps: 8)
  first.click("See your meadow")
  expect first.count(css(".left-out")) == 0 and numbers(first) == [3, 1, 2]
}

// How many percent too small a game's rings are, so that neighbors have different totals.
fn small_by(serial: Int) -> Int { serial % 13 }

fn hands_in(number: MeadowNumber, serial: Int) -> List<Hand> {
  the_seven(number, percent: -F64(small_by(serial)))
}

fn listed(tab: BrowserTab) -> List<Text> { tab.texts(css(".entry :is(b, .badge, strong)")) }

test "31 meadows and 11 replays, with 2,000 positions in a stroke, leave 30 and 10 that all open" {
  set_time_limit(10m)
  tab = open_meadow()

  // The page finishes the two games that push others out.
  for serial in 1..=42 {
    number = MeadowNumber(min(serial, 31))
    hands = hands_in(number, serial)
    if serial is 31 | 42 {
      finish_game(tab, number, hands, steps: 90)
    } else {
      entry = entry_of(number, hands, serial: serial, is_replay: serial > 31, steps: 1999)
      store_games(tab, [entry])
    }
  }

  kept = List.filled_by(10, i => 42 - i) + List.filled_by(30, i => 31 - i)
  tab.click("Journal")
  expect stored_games(tab).size == 40
  expect listed(tab) == kept.flat_map(serial => {
    (place, total) = ("Meadow {min(serial, 31)}", "{700 - 7 * small_by(serial)}")
    if serial > 31 { [place, "Replay", total][..] } else { [place, total][..] }
  })

  for i, serial in kept {
    tab.click(css(".entries li:nth-child({i + 1}) .entry"))
    expect tab.texts(css(".journal td:last-child")) == List.filled(7, "{100 - small_by(serial)}")
    tab.press("escape")
  }

  for (width, height) in [(320, 568), (568, 320), (673, 400), (768, 1024)] {
    tab.resize(width, height)
    expect not tab.overflows_horizontally(css("html, .journal, .journal .ledger, .chart, .entry"))
  }

  finish_game(tab, 1, the_seven(1), steps: 8)
  expect stored_games(tab).filter(entry => not entry.is_replay).map(entry => entry.number)
    == [1] + List.filled_by(29, i => 31 - i)
}

test "a full journal of the longest strokes has room for one more, and a refusal pushes none out" {
  set_time_limit(10m)

  // Going round twelve times gives a stroke the most points that it can have.
  game = game_after(the_seven(42).map(hand => Hand { ..hand, to: 12.0 * 360.0 }), steps: 1999)
  expect game.attempts.all(attempt => attempt.stroke.points.size >= 1500)
  tab = open_meadow()
  for i in 0..40 {
    store_games(tab, [Entry.of(game, "{i}", i, 100 + i, today, i >= 30)])
  }

  before = numbers(tab)

  load_last_year(tab, 1, the_seven(1))
  tab.set_storage_full(true)
  draw(tab, the_seven(1)[6], steps: 8)
  expect before.size == 40 and numbers(tab) == before

  tab.set_storage_full(false)
  finish_game(tab, 1, the_seven(1), steps: 8)
  expect numbers(tab) == [1] + before[..39]
}
