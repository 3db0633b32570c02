// The end of a game: its total, where the points went, and what to do next.
import browser
import fields
import extra/data_table
import widgets/toasts
import ./best
import ./paint/colors
import ./play
import ./review { Verdict }
import ./rules/game { best_total }
import ./rules/habits
import ./rules/meadow { Round }
import ./rules/outcome { Outcome }
import ./rules/remarks
import ./rules/score { Errors, Fault }

// A row of the table. Each kind of error has a field of the same name, with what it cost.
data Row { year: Int, center: Int, radius: Int, oval: Int, shake: Int, score: Int }
Row is fields.Fields

fn Row.new(round: Int, errors: Errors) -> Row {
  Row {
    year: round + 1,
    center: errors.cost_of(:center),
    radius: errors.cost_of(:radius),
    oval: errors.cost_of(:oval),
    shake: errors.cost_of(:shake),
    score: errors.score(),
  }
}

pub view Ending() {
  live total = play.game.total()

  <section class="ending">
    <div tabindex="-1" autofocus>
      <Verdict score={@total} title={habits.rank(@total)}>
        "Out of {best_total}. Your best is {best.counting(@total)}."
      </Verdict>
    </div>
    if play.is_left_out {
      <p class="alert warning left-out" role="alert">
        "This game wasn’t entered in your journal, since the browser wouldn’t save it."
      </p>
    }
    <p class="omen">{habits.advice(play.sight.outcomes)}</p>
    <Ledger outcomes={play.sight.outcomes}/>
    // These appear where "See your meadow" was, so the second half of a double click is ignored.
    <div class="choices">
      <button class="primary" on.click={if event.click_count < 2 { play.start_elsewhere() }}>
        "Play another"
      </button>
      <button on.click={if event.click_count < 2 { play.start_in(play.number) }}>
        "Replay"
      </button>
      <button on.click={if event.click_count < 2 { copy_result() }}>
        "Copy result"
      </button>
    </div>
  </section>
}

pub view Ledger(outcomes: [Outcome], year: view(Round) = view(round) { "{round + 1}" }) {
  live rows = List.filled_by(outcomes.size, i => Row(i, outcomes[i].errors))
  live columns = [data_table.column("year", "Year", sortable: false)]
    + Fault.all.map(fault => figures(fault.name, fault.title))
    + [figures("score", "Score")]
  live table = data_table.table(@rows, row => "{row.year}", @columns)

  <data_table.Table table={@table} label="Points lost each year" cards={false} class="ledger">
    view cell(row, field) {
      if Fault.from_name(field) is some(fault) {
        outcome = outcomes.get(row.year - 1) else return
        <span style.color={colors.of_fault(fault)}>
          {remarks.on_cost(outcome.errors.cost_of(fault))}
        </span>
      } else if field == "year" {
        year(row.year - 1)
      } else {
        "{@table.cell_text(row, field)}"
      }
    }
  </data_table.Table>
}

fn figures(field: Str, label: Str) -> data_table.Column {
  data_table.column(field, label, sortable: false, numeric: true)
}

action copy_result() {
  skip if running

  scores = play.game.attempts.map(attempt => "{attempt.errors.score()}").join(" · ")
  text = """
    Finish the Fairy Ring: {play.game.total()} of {best_total}
    🍄 {scores}
    {window.location.origin}{window.location.pathname}?meadow={play.number}
    """
  if await Clipboard.write(text) {
    toasts.show("Copied, with a link to this meadow.", kind: :success)
  } else {
    toasts.show("This browser wouldn’t copy it.", kind: :error)
  }
}
