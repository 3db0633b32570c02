// Whether the player is getting better, above the journal's list.
import fields
import extra/data_table
import ./chart { Chart, Kind }
import ./ledger { figures }
import ./rules/journal { Journal }
import ./rules/meadow { round_count }
import ./rules/progress { Progress, Trend, in_tenths }
import ./rules/score { Fault }

pub view ProgressReport(journal: Journal) {
  live progress = Progress.of(journal)

  <section class="progress">
    <h2>"Progress"</h2>
    if @progress is some(progress) {
      <div class="chart-and-means">
        <Chart games={progress.games}/>
        <div class="means">
          <Means progress={progress}/>
          <p class="omen">{progress.on_radius()}</p>
        </div>
      </div>
    } else {
      <p class="omen">
        "Finish all {round_count} years in a meadow that isn’t in your journal. That’s a first play, and your progress starts there."
      </p>
    }
  </section>
}

data Row { kind: Text, latest: Text, earlier: Text, trend: Text }
Row is fields.Fields

fn Row.new(progress: Progress, fault: Fault) -> Row {
  means = progress.means_of(fault)
  Row {
    kind: fault.name,
    latest: in_tenths(means.latest),
    earlier: means.earlier.map(mean => in_tenths(mean)) else "",
    trend: means.trend()?.title else "",
  }
}

view Means(progress: Progress) {
  live rows = Fault.all.map(fault => Row(progress, fault))
  live comparison = [
    figures("earlier", "Previous {progress.earlier().size}"),
    figures("trend", "Trend"),
  ]
  live columns = [
    data_table.column("kind", "Kind", sortable: false),
    figures("latest", "Latest {progress.latest().size}"),
  ] + (if progress.earlier().is_empty() { [] } else { @comparison[..] })
  live table = data_table.table(@rows, row => row.kind, @columns)

  <p class="aside">"Mean points lost per game"</p>
  <data_table.Table table={@table} label="Mean points lost per game" cards={false} class="ledger">
    view cell(row, field) {
      if field == "kind" and Fault.from_name(row.kind) is some(fault) {
        <Kind fault={fault}/>
      } else if field == "trend" {
        <span class.better={row.trend == Trend.better.title}>{row.trend}</span>
      } else {
        "{@table.cell_text(row, field)}"
      }
    }
  </data_table.Table>
}
