// Which games the journal holds. Entries are stored one by one, in no order, by any tab. So these
// rules start from whatever is there.
import time { Date }
import ./entry { Entry }
import ./game { Game }
import ./meadow { round_count }
import ./sowing { MeadowNumber }

pub const most_first_plays = 30
pub const most_replays = 10

// Each list runs newest first.
pub type Journal { pub readonly first_plays: List<Entry>, pub readonly replays: List<Entry> }
  claim @first_plays.size <= 30 and @replays.size <= 10
  claim every entry in @first_plays { not entry.is_replay }
  claim every entry in @replays { entry.is_replay }

pub fn Journal.of(stored: [Entry]) -> Journal {
  claim result.first_plays.size == min(30, stored.count(entry => not entry.is_replay))
  claim result.replays.size == min(10, stored.count(entry => entry.is_replay))

  Journal {
    first_plays: newest(stored.filter(entry => not entry.is_replay), most_first_plays),
    replays: newest(stored.filter(entry => entry.is_replay), most_replays),
  }
}

fn newest(entries: [Entry], count: Size) -> List<Entry> {
  newest_first(entries)[..min(count, entries.size)]
}

// Two tabs that finish at the same instant may take one serial, and then the ids decide.
fn newest_first(entries: [Entry]) -> List<Entry> {
  entries.sorted_by(entry => (-entry.serial, entry.id[..]))
}

pub fn Journal.entries(self) -> List<Entry> {
  claim is_permutation(result, @first_plays + @replays)
  claim every i in 1..result.size { result[i - 1].serial >= result[i].serial }

  newest_first(@first_plays + @replays)
}

// The entry for a game that has just been finished.
pub fn Journal.entry_for(self, game: Game, id: Str, number: MeadowNumber, date: Date) -> Entry {
  require game.attempts.size == round_count

  claim result.id == id and result.number == number and result.date == date
  claim result.is_replay == (any held in @first_plays + @replays { held.number == number })
  claim every held in @first_plays + @replays { held.serial < result.serial }

  held = @first_plays + @replays
  serial = held.map(entry => entry.serial).max() else 0
  Entry.of(game, id, serial + 1, number, date, held.any(entry => entry.number == number))
}

// What's stored, but has been pushed out by newer games of its own kind.
pub fn pushed_out(stored: [Entry]) -> List<Entry> {
  spec journal = Journal.of(stored)
  claim is_permutation(journal.first_plays + journal.replays + result, stored)
  claim every gone in result {
    if gone.is_replay {
      journal.replays.size == 10 and every kept in journal.replays { kept.serial >= gone.serial }
    } else {
      journal.first_plays.size == 30
        and every kept in journal.first_plays { kept.serial >= gone.serial }
    }
  }

  oldest(stored.filter(entry => not entry.is_replay), most_first_plays)
    + oldest(stored.filter(entry => entry.is_replay), most_replays)
}

// All but the newest `spared`.
fn oldest(entries: [Entry], spared: Size) -> List<Entry> {
  newest_first(entries)[min(spared, entries.size)..]
}

// Wherever a replay comes in the storage, the first plays are as they'd be without it. Progress is
// made of those alone.
pub proof fn a_replay_changes_no_first_play(stored: [Entry], without: [Entry], at: Size) {
  require at < stored.size, stored[at].is_replay
  require identical(without, stored[..at] + stored[at + 1..])

  claim identical(Journal.of(stored).first_plays, Journal.of(without).first_plays)

  prove identical(stored, stored[..at] + [stored[at]] + stored[at + 1..])
}
