// The game that this tab keeps, through reloads and visits elsewhere.
import browser
import storage
import ./play
import ./rules/record { Record }

// Each tab has its own, so that games in two tabs can't overwrite each other. It changes while this
// page is frozen in the tab's history, if the game goes on in a later one.
live slot = storage.slot<Record?>(
  "fairy-ring-game",
  none,
  area: :session,
  shows_notice: false,
  on.outside_change: play.arrive_again(),
)

pub live record = @slot.value

// Chromium can leave a frozen page with an old copy of the tab's storage, which it reads even after
// a reload. But it discards a frozen page that's sent a message, so every save sends one.
var other_pages = open_channel()

fn open_channel() -> BroadcastChannel? {
  if not window.supports("BroadcastChannel") { return none }
  BroadcastChannel("fairy-ring-game") catch _ { none }
}

pub fn save(take record: Record) {
  @slot.set(record)
  if not @slot.has_failed and @other_pages is some(channel) { channel.post_message(none) }
}
