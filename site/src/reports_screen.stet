// The log of past drills.
import fields
import locale
import extra/data_table
import ../../src/reports { PastDrill }
import ./layout { Shell }
import ./stopwatch { stopwatch }

pub data DrillRow {
  number: Int,
  started: Moment,
  scenario: Text,
  lasted: Duration,
  seen: Int,
  reported: Int,
  unaccounted: Int,
}

pub DrillRow is fields.Fields

fn DrillRow.new(drill: PastDrill) -> DrillRow {
  DrillRow {
    number: drill.number,
    started: drill.started_at,
    scenario: drill.scenario,
    lasted: drill.lasted,
    seen: drill.tally.seen,
    reported: drill.tally.reported,
    unaccounted: drill.tally.unaccounted,
  }
}

view ReportsScreen() at "/reports" in Shell {
  live past = await Server.reports.list()
  live columns = [
    data_table.column("number", "Drill"),
    data_table.column("started", "Started"),
    data_table.column("scenario", "Scenario", cell_class: "wrap"),
    data_table.column("lasted", "Lasted", numeric: true),
    data_table.column("seen", "Seen"),
    data_table.column("reported", "Reported"),
    data_table.column("unaccounted", "Unaccounted for"),
  ]
  live rows = @past.map(drill => DrillRow(drill))
  live table = data_table.table(@rows, row => "{row.number}", @columns, default_sort: "-number")

  <title>"Reports"</title>
  <main class="flow">
    <h1>"Reports"</h1>
    <data_table.Table
      table={@table}
      label="Past drills"
      empty="Each drill's report appears here when it ends."
    >
      view cell(row, field) {
        match field {
          "number" => <a class="row-link" href="/reports/{row.number}">"Drill {row.number}"</a>
          "started" => "{locale.date_time(row.started)}"
          "lasted" => "{stopwatch(row.lasted)}"
          "unaccounted" if row.unaccounted > 0 => <span class="badge danger">
            "{row.unaccounted}"
          </span>
          else => "{@table.cell_text(row, field)}"
        }
      }
    </data_table.Table>
    if @table.page_count > 1 { <data_table.Footer table={@table}/> }
  </main>
}
