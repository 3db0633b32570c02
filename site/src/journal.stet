// The field journal. It lies over the game, which is left just as it was.
import icons { Icon }
import locale
import storage
import widgets/dialog
import widgets/toasts
import ./paint/colors
import ./rules/entry { Entry }
import ./rules/journal { most_first_plays, most_replays }
import ./rules/remarks
import ./rules/score { Fault }
import ./shelf

pub view Journal(on.close) {
  var held = shelf.journal()
  live other_tabs = storage.watch(shelf.prefix, on.outside_change: @held = shelf.journal())
  live entries = @held.entries()

  action ask_to_forget(entry: Entry) {
    skip if running

    is_sure = await dialog.confirm(
      "Forget this game?",
      detail: "Your {entry.total()} in meadow {entry.number}, on {locale.date(entry.date)}, will be gone for good. Your best total stays.",
      accept: "Forget",
      decline: "Keep",
      is_destructive: true,
    )
    if not is_sure { return }
    if not shelf.forget(entry.id) {
      toasts.show("This browser wouldn’t forget it.", kind: :error)
    }

    @held = shelf.journal()
  }

  <dialog.Dialog id="journal" class="journal" aria-label="Field journal" on.close={on.close()}>
    <div class="contents" tabindex="-1" autofocus>
      <header class="masthead">
        <hgroup><h1>"Field journal"</h1><p>"Your finished games"</p></hgroup>
        <button
          class="ghost icon"
          aria-label="Close the journal"
          data-tip="Close the journal"
          on.click={on.close()}
        >
          <Icon name={icons.x}/>
        </button>
      </header>
      <section>
        <h2>"Games"</h2>
        if @entries.is_empty() {
          <p class="aside">"There are no games here yet."</p>
        } else {
          <ol class="entries">
            for entry in @entries { <Row entry={entry} on.forget={ask_to_forget(entry)}/> }
          </ol>
          <p class="aside">
            "The journal keeps your newest {most_first_plays} first plays and {most_replays} replays."
          </p>
        }
      </section>
    </div>
  </dialog.Dialog>
}

view Row(entry: Entry, on.forget) {
  live date = locale.date(entry.date)

  <li>
    <div class="entry">
      <span class="place">
        <b>"Meadow {entry.number}"</b>
        if entry.is_replay { <span class="badge">"Replay"</span> }
        <small>{@date}</small>
      </span>
      <strong>"{entry.total()}"</strong>
      <span class="costs">
        for fault in Fault.all {
          <span>
            <small>{fault.title}</small>
            <span style.color={colors.of_fault(fault)}>
              {remarks.on_cost(entry.cost_of(fault))}
            </span>
          </span>
        }
      </span>
    </div>
    <button
      class="ghost icon"
      aria-label="Forget the {entry.total()} in meadow {entry.number}, on {@date}"
      data-tip="Forget"
      on.click={on.forget()}
    >
      <Icon name={icons.trash}/>
    </button>
  </li>
}
