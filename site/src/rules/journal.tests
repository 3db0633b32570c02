import ./sample_games { game_after, the_seven, today }

// These rules don't look at a game's strokes, so one game will do for every meadow.
fn any_game() -> Game { game_after(the_seven(42), steps: 8) }

fn finish(edit stored: List<Entry>, game: Game, number: MeadowNumber, id: Str) {
  stored.push(Journal.of(stored).entry_for(game, id, number, today))
  gone = pushed_out(stored)
  stored.retain(entry => not gone.has(entry))
}

fn listed(stored: [Entry]) -> List<(Int, Bool)> {
  Journal.of(stored).entries().map(entry => (entry.number, entry.is_replay))
}

test "the newest 30 first plays and 10 replays are kept, and a meadow that has gone is new again" {
  game = any_game()
  var stored = List<Entry>()
  for number in 1..=31 { finish(edit stored, game, number, "first-{number}") }
  for count in 1..=11 { finish(edit stored, game, 31, "again-{count}") }
  expect listed(stored) == List.filled(10, (31, true)) + List.filled_by(30, i => (31 - i, false))
  expect stored.size == 40 and stored.all(entry => entry.id != "again-1")

  finish(edit stored, game, 1, "last")
  expect listed(stored)[0] == (1, false) and listed(stored).last() == (3, false)
}

test "a replay stays one without its first play, and makes the next game there a replay too" {
  game = any_game()
  var stored = List<Entry>()
  finish(edit stored, game, 42, "first")
  finish(edit stored, game, 42, "second")
  _ = stored.remove(0)
  finish(edit stored, game, 42, "third")
  expect listed(stored) == [(42, true), (42, true)]
}

test "two games that are finished at the same instant are both kept, in one order for every tab" {
  game = any_game()
  (one, other) =
    (Journal.of([]).entry_for(game, "b", 1, today), Journal.of([]).entry_for(game, "a", 2, today))
  expect listed([one, other]) == [(2, false), (1, false)]
  expect listed([other, one]) == [(2, false), (1, false)]
}

type Nearby = Int where 1 <= it <= 40
type Move = play(Nearby) | forget(u8)

test "it agrees with a plain list, through any games and forgettings" (moves: List<Move>) {
  game = any_game()
  var stored = List<Entry>(), plain = List<(Text, MeadowNumber, Bool)>()
  nearly_full = List.filled_by(38, i => Move.play(1 + i % 29))
  for i, move in nearly_full + moves {
    match move {
      :play(number) => {
        finish(edit stored, game, number, "{i}")
        is_replay = plain.any(held => held.1 == number)
        plain.insert(0, ("{i}", number, is_replay))
        if plain.count(held => held.2 == is_replay) > (if is_replay { 10 } else { 30 }) {
          _ = plain.remove(plain.find_last_where(held => held.2 == is_replay) else panic("none"))
        }
      }
      :forget(pick) => if Int(pick) < plain.size {
        id = plain.remove(Int(pick)).0
        stored.retain(entry => entry.id != id)
      }
    }

    // Storage keeps no order.
    stored.reverse()
    expect Journal.of(stored).entries().map(it => (it.id, it.number, it.is_replay)) == plain
    expect stored.size == plain.size
  }
}
