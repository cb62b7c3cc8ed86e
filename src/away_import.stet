// Adding to the away list from a spreadsheet.
import time
import unicode
import server/backend { Staff, Tx }
import ../share/absence { Absence, Weekday }
import ../share/story { Reason }
import ./away_list { add_new }
import ./importing { Added, Sheet, has_digits }
import ./spelling { is_same_name, name_key }
import ./state { State }

// Each row has a name, a reason, a first and a last day, and then perhaps weekdays. If any row is
// wrong, nothing is added.
export mutation add_rows(_: Staff, edit db: State, edit tx: Tx, rows: Text) -> Added {
  add_new(edit db, edit tx, read_rows(db, rows))
}

fn read_rows(db: State, text: Str) -> List<(Text, Absence)> {
  var ids_by_name = Map<Text, List<Text>>()
  for row in db.employees.all() {
    ids_by_name.get_or_insert(name_key(row.value().name), []).push(row.key())
  }

  var sheet = Sheet(text, :away_list), entries = List<(Text, Absence)>()
  while sheet.next_entry(is_heading) {
    entries.push((read_person(ids_by_name, sheet), read_absence(sheet)))
  }

  entries
}

// A row with anything like a date is never skipped, since it may be a mistyped entry.
fn is_heading(sheet: Sheet) -> Bool {
  has_date = has_digits(sheet.cell(2) + sheet.cell(3))
  not has_date and (is_same_name(sheet.cell(0), "name") or is_same_name(sheet.cell(1), "reason"))
}

fn read_person(ids_by_name: Map<Text, List<Text>>, sheet: Sheet) -> Text {
  name = sheet.cell(0)
  ids = ids_by_name.get(name_key(name))
    else fail sheet.refusal("nobody on the staff list is called “{name}”.")
  [id] = ids else fail sheet.refusal(
    "{ids.size} people on the staff list are called “{name}”. Use “Add an entry” to choose one."
  )

  id
}

fn read_absence(sheet: Sheet) -> Absence {
  reason = Reason.all.first_where(it => is_same_name(it.label(), sheet.cell(1)))
    else fail sheet.refusal("“{sheet.cell(1)}” isn't a reason. {reason_advice}")
  absence = Absence {
    reason,
    first_day: read_day(sheet, 2, "first"),
    last_day: read_day(sheet, 3, "last"),
    weekdays: read_weekdays(sheet),
  }

  if absence.flaw() is some(flaw) { fail sheet.refusal(flaw.message) }
  absence
}

const reason_advice = "Use Working from home, On leave, Off sick or Off site."

fn read_day(sheet: Sheet, column: Int, which: Str) -> time.Date {
  text = sheet.cell(column)
  time.Date.parse(text)
    else fail sheet.refusal("the {which} day, “{text}”, has to be a date in the form 2027-01-31.")
}

// "Mon, Fri" may have been split into cells, and dropping one would change the days it covers.
fn read_weekdays(sheet: Sheet) -> List<Weekday> {
  unicode.words(sheet.cells_from(4).join(" ").replace(",", " ")).map(word => {
    Weekday.all.first_where(it => word.size >= 3 and it.name.starts_with(word.lower_ascii()))
      else fail sheet.refusal("“{word}” isn't a weekday. Name each one, as in “Mon Fri”.")
  })
}
