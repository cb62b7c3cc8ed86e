// The away list, which an officer keeps.
import fields
import icons { Icon }
import time
import extra/data_table { DataTable }
import widgets/dialog
import ../../src/away_list { Entry }
import ./away_today { AwayCount, Today }
import ./import_dialogs { AwayImportDialog }
import ./layout { Shell }
import ./new_entry { NewEntry }

view AwayScreen() at "/away" in Shell {
  live candidates = await Server.away_list.candidates()
  var is_adding = false
  var is_pasting = false

  <title>"Away list"</title>
  <main class="flow">
    <header>
      <hgroup>
        <h1>"Away list"</h1>
        <p>
          <Today>
            view children(today) { <AwayCount today={today}/> }
          </Today>
        </p>
      </hgroup>
      <button on.click={@is_pasting = true}>"Paste rows"</button>
      <button class="primary" on.click={@is_adding = true}>"Add an entry"</button>
    </header>
    <Today>
      view children(today) { <AwayTable today={today}/> }
    </Today>
    if @is_adding {
      <NewEntry candidates={@candidates} on.close={@is_adding = false}/>
    }
    if @is_pasting { <AwayImportDialog on.close={@is_pasting = false}/> }
  </main>
}

pub data AwayRow {
  name: Text,
  reason: Text,
  first_day: time.Date,
  last_day: time.Date,
  weekdays: Text,
  covers_today: Bool,
  person_id: Text,
  id: Text,
}

pub AwayRow is fields.Fields

fn AwayRow.new(entry: Entry, today: time.Date) -> AwayRow {
  absence = entry.absence
  weekdays = absence.weekdays.map(it => it.label()).join(" ")
  AwayRow {
    name: entry.person.label,
    reason: absence.reason.label(),
    first_day: absence.first_day,
    last_day: absence.last_day,
    weekdays: if weekdays.is_empty() { "Every day" } else { weekdays },
    covers_today: absence.covers(today),
    person_id: entry.person.id,
    id: entry.id,
  }
}

view AwayTable(today: time.Date) {
  live entries = Server.away_list.list(today)
  live columns = [
    data_table.column("name", "Name", cell_class: "wrap"),
    data_table.column("reason", "Reason"),
    data_table.column("first_day", "First day"),
    data_table.column("last_day", "Last day"),
    data_table.column("weekdays", "Weekdays", sortable: false),
    data_table.actions_column("Remove"),
  ]
  live rows = @entries.map(listed => listed.map(entry => AwayRow(entry, today)))
  live table = data_table.table(@rows, row => row.id, @columns, default_sort: "name")

  <DataTable table={@table} label="Away" empty="Nobody is listed for today or later.">
    view cell(row, field) {
      match field {
        "name" => <span>
          {row.name}
          if row.covers_today { " " <span class="badge warning">"Today"</span> }
        </span>
        "actions" => <RemoveButton row={row}/>
        else => "{@table.cell_text(row, field)}"
      }
    }
  </DataTable>
}

view RemoveButton(row: AwayRow) {
  live summary = "{row.name}: {row.reason}, {row.first_day} to {row.last_day}, {row.weekdays}"

  <button
    class="ghost icon small"
    aria-label="Remove {@summary}"
    on.click={
      if await dialog.confirm(
        "Remove this entry?",
        detail: "{@summary}. A drill that has already started won't change.",
        accept: "Remove",
        is_destructive: true,
      ) {
        await Server.away_list.remove(row.person_id, row.id)
      }
    }
  >
    <Icon name={icons.trash}/>
  </button>
}
