// A table of what each year of a game lost, and to what.
import fields
import extra/data_table
import ./paint/colors
import ./rules/meadow { Round }
import ./rules/outcome { Outcome }
import ./rules/remarks
import ./rules/score { Errors, Fault }

// A row of the table. Each kind of error has a field of the same name, with what it cost.
data Row { year: Int, center: Int, radius: Int, oval: Int, shake: Int, score: Int }
Row is fields.Fields

fn Row.new(round: Int, errors: Errors) -> Row {
  Row {
    year: round + 1,
    center: errors.cost_of(:center),
    radius: errors.cost_of(:radius),
    oval: errors.cost_of(:oval),
    shake: errors.cost_of(:shake),
    score: errors.score(),
  }
}

pub view Ledger(outcomes: [Outcome], year: view(Round)) {
  live rows = List.filled_by(outcomes.size, i => Row(i, outcomes[i].errors))
  live columns = [data_table.column("year", "Year", sortable: false)]
    + Fault.all.map(fault => figures(fault.name, fault.title))
    + [figures("score", "Score")]
  live table = data_table.table(@rows, row => "{row.year}", @columns)

  <data_table.Table table={@table} label="Points lost each year" cards={false} class="ledger">
    view cell(row, field) {
      if Fault.from_name(field) is some(fault) {
        outcome = outcomes.get(row.year - 1) else return
        <span style.color={colors.of_fault(fault)}>
          {remarks.on_cost(outcome.errors.cost_of(fault))}
        </span>
      } else if field == "year" {
        year(row.year - 1)
      } else {
        "{@table.cell_text(row, field)}"
      }
    }
  </data_table.Table>
}

// A column of figures, in a table whose rows keep their order.
pub fn figures(field: Str, label: Str) -> data_table.Column {
  data_table.column(field, label, sortable: false, numeric: true)
}
