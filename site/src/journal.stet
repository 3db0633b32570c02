// The field journal. It lies over the game, which is left just as it was.
import icons { Icon }
import locale
import storage
import widgets/dialog
import widgets/toasts
import ./old_game { OldGame }
import ./paint/colors
import ./progress { ProgressReport }
import ./rules/entry { Entry }
import ./rules/journal { most_first_plays, most_replays }
import ./rules/meadow { Round }
import ./rules/remarks
import ./rules/score { Fault }
import ./shelf

pub view Journal(on.close) {
  var held = shelf.journal()
  live other_tabs = storage.watch(shelf.prefix, on.outside_change: @held = shelf.journal())
  live entries = @held.entries()

  // The game and the year that are being looked at. A game that has gone leaves the list showing.
  var chosen_id: Text? = none
  var round: Round? = none
  live chosen = @entries.first_where(entry => entry.id == @chosen_id)

  // The list gives the focus back to the game that was last looked at.
  var last_id: Text? = none

  action ask_to_forget(entry: Entry) {
    skip if running

    is_sure = await dialog.confirm(
      "Forget this game?",
      detail: "Your {entry.total()} in meadow {entry.number}, on {locale.date(entry.date)}, will be gone for good. Your best total stays.",
      accept: "Forget",
      decline: "Keep",
      is_destructive: true,
    )
    if not is_sure { return }
    if not shelf.forget(entry.id) {
      toasts.show("This browser wouldn’t forget it.", kind: :error)
    }

    @held = shelf.journal()
  }

  fn go_back() {
    if @chosen is none { on.close() } else if @round is none { @chosen_id = none }
    @round = none
  }

  fn choose(entry: Entry) {
    @chosen_id = entry.id
    @last_id = entry.id
    @round = none
  }

  <dialog.Dialog id="journal" class="journal" aria-label="Field journal" on.close={go_back()}>
    if @chosen is some(entry) {
      <OldGame
        key={entry.id}
        entry={entry}
        round={@round}
        on.choose={@round = value}
        on.back={go_back()}
      >
        <CloseButton on.click={on.close()}/>
      </OldGame>
    } else {
      <div class="contents" tabindex="-1" autofocus={@entries.all(entry => entry.id != @last_id)}>
        <header class="masthead">
          <hgroup><h1>"Field journal"</h1><p>"Your finished games"</p></hgroup>
          <CloseButton on.click={on.close()}/>
        </header>
        <ProgressReport journal={@held}/>
        <section>
          <h2>"Games"</h2>
          if @entries.is_empty() {
            <p class="aside">"There are no games here yet."</p>
          } else {
            <ol class="entries">
              for entry in @entries {
                <Row
                  entry={entry}
                  has_focus={entry.id == @last_id}
                  on.choose={choose(entry)}
                  on.forget={ask_to_forget(entry)}
                />
              }
            </ol>
            <p class="aside">
              "The journal keeps your newest {most_first_plays} first plays and {most_replays} replays."
            </p>
          }
        </section>
      </div>
    }
  </dialog.Dialog>
}

// The journal's buttons have no tooltips, since one would take the Escape that's meant to go back.
view CloseButton(...button) {
  <button class="ghost icon" aria-label="Close the journal" ...>
    <Icon name={icons.x}/>
  </button>
}

view Row(entry: Entry, has_focus: Bool, on.choose, on.forget) {
  live date = locale.date(entry.date)

  <li>
    <button class="plain entry" autofocus={has_focus} on.click={on.choose()}>
      <span class="place">
        <b>"Meadow {entry.number}"</b>
        <small>{@date}</small>
        if entry.is_replay { <span class="badge">"Replay"</span> }
      </span>
      <strong>"{entry.total()}"</strong>
      <span class="costs">
        for fault in Fault.all {
          <span>
            <small>{fault.title}</small>
            <span style.color={colors.of_fault(fault)}>
              {remarks.on_cost(entry.cost_of(fault))}
            </span>
          </span>
        }
      </span>
    </button>
    <button
      class="ghost icon"
      aria-label="Forget the {entry.total()} in meadow {entry.number}, on {@date}"
      on.click={on.forget()}
    >
      <Icon name={icons.trash}/>
    </button>
  </li>
}
