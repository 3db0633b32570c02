// Where the journal is kept. Each entry has its own key and is never rewritten, so two tabs can't
// undo each other's saves, and damage to one entry spares the rest.
import json
import locale
import page
import ./rules/entry { Entry }
import ./rules/game { Game }
import ./rules/journal { Journal, pushed_out }
import ./rules/sowing { MeadowNumber }

pub const prefix = "fairy-ring-journal/"

pub fn journal() -> Journal { Journal.of(stored_entries()) }

// Returns false if the browser won't save it. Older entries only make way once it has.
pub fn enter(number: MeadowNumber, game: Game) -> Bool {
  claim before remove(_) { Storage.set returned true }

  today = locale.local_date(Clock.now()) else panic("the device has no date")
  var stored = stored_entries()
  entry = Journal.of(stored).entry_for(game, page.uuid(), number, today)
  if not Storage.set(:local, key_of(entry.id), json.encode(entry)) { return false }

  stored.push(entry)
  for gone in pushed_out(stored) { _ = remove(gone.id) }
  true
}

// Returns false if the browser won't allow it.
pub fn forget(id: Str) -> Bool {
  // The game under way and the best total are saved under other keys.
  claim before Storage.set(_, key, _) { key.starts_with("fairy-ring-journal/") }

  // Two tabs that save at the same instant can leave one too many, which mustn't fill the gap.
  for gone in pushed_out(stored_entries()) { _ = remove(gone.id) }
  remove(id)
}

fn remove(id: Str) -> Bool { Storage.set(:local, key_of(id), none) }

fn key_of(id: Str) -> Text { "{prefix}{id}" }

// A damaged entry is skipped, and left where it is, since a newer page may be able to read it.
fn stored_entries() -> List<Entry> {
  Storage.keys(:local).filter(key => key.starts_with(prefix)).filter_map(key => {
    entry = try json.try_decode<Entry>(try Storage.get(:local, key))
    if key == key_of(entry.id) { entry } else { none }
  })
}
