// The game that this tab keeps, through reloads and visits elsewhere.
import browser
import storage
import ./rules/record { Record }

// Each tab has its own, so that games in two tabs can't overwrite each other. It changes from
// outside while this page is frozen in the tab's history, if the game goes on in a later one.
pub helper in_this_tab(on.outside_change) {
  live slot = storage.slot<Record?>(
    "fairy-ring-game",
    none,
    area: :session,
    shows_notice: false,
    on.outside_change: on.outside_change(),
  )

  pub live record = @slot.value

  // Chromium can leave a frozen page with an old copy of the tab's storage, which it reads even
  // after a reload. But it discards a frozen page that's sent a message, so every save sends one.
  var other_pages = open_channel()

  pub fn save(take record: Record) {
    @slot.set(record)
    if not @slot.has_failed and @other_pages is some(channel) { channel.post_message(none) }
  }
}

fn open_channel() -> BroadcastChannel? {
  if not window.supports("BroadcastChannel") { return none }
  BroadcastChannel("fairy-ring-game") catch _ { none }
}
