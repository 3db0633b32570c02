import icons { Icon }
import router
import widgets/dialog
import widgets/toasts
import widgets/tooltips
import ./chimes
import ./journal { Journal }
import ./link
import ./panel { Panel }
import ./play
import ./shelf
import ./sketch
import ./stage { Stage }

claim before shelf.forget(_) { dialog.confirm returned true }
claim before play.follow_link() { dialog.confirm returned true }

// On a phone, the page may have been scrolled a long way, to read the brief or a review's caption.
task keep_meadow_in_view {
  restart on play.number, play.game.round, play.game.phase

  Window.scroll_into_view("meadow")
}

var is_journal_open = false

fn open_journal() {
  sketch.take_back()
  @is_journal_open = true
}

view Page() {
  // The journal keeps its keys to itself, but these also hear any that come while nothing has the
  // focus.
  <main
    class="night dark"
    on.keydown.escape={if not @is_journal_open { sketch.take_back_and_clear_refusal() }}
    on.keydown.enter={if event.target_is_self and not @is_journal_open { play.advance() }}
  >
    <div class="game"><Masthead/><Stage/><Panel/></div>
    if @is_journal_open { <Journal on.close={@is_journal_open = false}/> }
    <dialog.ConfirmDialog/>
    <toasts.ToastList/>
    <tooltips.Tooltips/>
  </main>
}

view Masthead() {
  live sound_label = if chimes.is_on { "Mute" } else { "Unmute" }

  <header class="masthead">
    <hgroup>
      <h1>"Finish the Fairy Ring"</h1>
      <p>"Meadow {play.number}"</p>
    </hgroup>
    <button
      class="ghost icon"
      aria-label={@sound_label}
      data-tip={@sound_label}
      on.click={chimes.toggle()}
    >
      if chimes.is_on { <Icon name={icons.volume_2}/> } else { <Icon name={icons.volume_x}/> }
    </button>
    <button
      class="ghost icon"
      aria-label="New meadow"
      data-tip="New meadow"
      on.click={leave_meadow()}
    >
      <Icon name={icons.shuffle}/>
    </button>
    <button class="ghost icon" aria-label="Journal" data-tip="Journal" on.click={open_journal()}>
      <Icon name={icons.notebook_text}/>
    </button>
  </header>
}

action leave_meadow() {
  skip if running

  if play.game.is_at_stake() and not await agrees_to_leave("here") { return }
  play.start_elsewhere()
}

// Back and Forward decline a question, so each new address is asked about afresh. A page that they
// wake may still have a stroke under way, or be asking about "New meadow".
task ask_about_link {
  run while play.is_link_waiting
  restart on router.url, play.number

  sketch.take_back()
  leave_meadow.stop()
  if await agrees_to_leave("in meadow {play.number}") {
    play.follow_link()
  } else {
    link.point_at(play.number)
  }
}

fn agrees_to_leave(place: Str) -> Bool {
  await dialog.confirm(
    "Leave this meadow?",
    detail: "The rings that you’ve finished {place} will be lost.",
    accept: "Leave",
    decline: "Stay",
  )
}
