import icons { Icon }
import widgets/dialog
import widgets/toasts
import widgets/tooltips
import ./chimes
import ./panel { Panel }
import ./play
import ./stage { Stage }

// On a phone, the page may have been scrolled a long way, to read the brief or a review's caption.
task keep_meadow_in_view {
  restart on play.number, play.game.round, play.game.phase

  Window.scroll_into_view("meadow")
}

view Page() {
  <main
    class="game dark"
    on.keydown.escape={play.rub_out()}
    on.keydown.enter={if event.target_is_self { play.advance() }}
  >
    <Masthead/>
    <Stage/>
    <Panel/>
    <dialog.ConfirmDialog/>
    <toasts.ToastList/>
    <tooltips.Tooltips/>
  </main>
}

view Masthead() {
  live sound_label = if chimes.is_on { "Mute" } else { "Unmute" }

  <header class="masthead">
    <hgroup>
      <h1>"Finish the Fairy Ring"</h1>
      <p>"Meadow {play.number}"</p>
    </hgroup>
    <button
      class="ghost icon"
      aria-label={@sound_label}
      data-tip={@sound_label}
      on.click={chimes.toggle()}
    >
      if chimes.is_on { <Icon name={icons.volume_2}/> } else { <Icon name={icons.volume_x}/> }
    </button>
    <button
      class="ghost icon"
      aria-label="New meadow"
      data-tip="New meadow"
      on.click={leave_meadow()}
    >
      <Icon name={icons.shuffle}/>
    </button>
  </header>
}

action leave_meadow() {
  skip if running

  if play.game.phase != :over and not play.game.attempts.is_empty() {
    is_sure = await dialog.confirm(
      "Leave this meadow?",
      detail: "The rings that you’ve finished here will be lost.",
      accept: "Leave",
      decline: "Stay",
    )
    if not is_sure { return }
  }

  play.start_elsewhere()
}
