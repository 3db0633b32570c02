// The end of a game: its total, where the points went, and what to do next.
import browser
import widgets/toasts
import ./best
import ./play
import ./rules/game { best_total }
import ./summary { Summary }

pub view Ending() {
  live total = play.game.total()

  <Summary
    total={@total}
    outcomes={play.sight.outcomes}
    note="Your best is {best.counting(@total)}."
  >
    view warning() {
      if play.is_left_out {
        <p class="alert warning left-out" role="alert">
          "This game wasn’t entered in your journal, since the browser wouldn’t save it."
        </p>
      }
    }
    // These appear where "See your meadow" was, so the second half of a double click is ignored.
    <div class="choices">
      <button class="primary" on.click={if event.click_count < 2 { play.start_elsewhere() }}>
        "Play another"
      </button>
      <button on.click={if event.click_count < 2 { play.start_over() }}>
        "Replay"
      </button>
      <button on.click={if event.click_count < 2 { copy_result() }}>
        "Copy result"
      </button>
    </div>
  </Summary>
}

action copy_result() {
  skip if running

  scores = play.game.attempts.map(attempt => "{attempt.errors.score()}").join(" · ")
  text = """
    Finish the Fairy Ring: {play.game.total()} of {best_total}
    🍄 {scores}
    {window.location.origin}{window.location.pathname}?meadow={play.number}
    """
  if await Clipboard.write(text) {
    toasts.show("Copied, with a link to this meadow.", kind: :success)
  } else {
    toasts.show("This browser wouldn’t copy it.", kind: :error)
  }
}
