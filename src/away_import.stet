// Adding to the away list from a spreadsheet.
import calls
import csv
import time
import unicode
import server/backend { Staff, Tx }
import ../share/absence { Absence, Weekday }
import ../share/story { Reason }
import ./away_list { Added, add_new }
import ./spelling { is_same_name, name_key }
import ./staff_import { cell, run_on_advice, runs_on, separator_of }
import ./state { State }

// Each row has a name, a reason, a first and a last day, and then perhaps weekdays. If any row is
// wrong, nothing is added.
export mutation add_rows(_: Staff, edit db: State, edit tx: Tx, rows: Text) -> Added {
  add_new(edit db, edit tx, read_rows(db, rows))
}

fn read_rows(db: State, text: Str) -> List<(Text, Absence)> {
  var ids_by_name = Map<Text, List<Text>>()
  for row in db.employees.all() {
    ids_by_name.get_or_insert(name_key(row.value().name), []).push(row.key())
  }

  var reader = csv.reader(text, separator_of(text)), entries = List<(Text, Absence)>()
  while (reader.next() catch e { fail calls.invalid("Those rows can't be read: {e}") }) {
    if reader.row.all(it => it.is_blank()) { continue }
    if entries.is_empty() and is_heading(reader.row) {
      // Nothing else reads these cells, so nothing would notice if one had taken in an entry.
      if reader.row.any(it => runs_on(it) and has_digits(it)) {
        fail bad_line(reader.line, run_on_advice)
      }

      continue
    }

    person_id = read_person(ids_by_name, cell(reader.row, 0), reader.line)
    entries.push((person_id, read_absence(reader.row, reader.line)))
  }

  if entries.is_empty() { fail calls.invalid("Paste at least one person's row.") }
  entries
}

// A row with anything like a date is never skipped, since it may be a mistyped entry.
fn is_heading(cells: [Text]) -> Bool {
  has_date = has_digits(cell(cells, 2) + cell(cells, 3))
  not has_date and (is_same_name(cell(cells, 0), "name") or is_same_name(cell(cells, 1), "reason"))
}

fn has_digits(text: Str) -> Bool { text.bytes.any(it => it.is_digit()) }

fn read_person(ids_by_name: Map<Text, List<Text>>, name: Str, line: Int) -> Text {
  ids = ids_by_name.get(name_key(name))
    else fail bad_line(line, "nobody on the staff list is called “{name}”.")
  [id] = ids else fail bad_line(
    line,
    "{ids.size} people on the staff list are called “{name}”. Use “Add an entry” to choose one.",
  )

  id
}

fn read_absence(cells: [Text], line: Int) -> Absence {
  reason = Reason.all.first_where(it => is_same_name(it.label(), cell(cells, 1)))
    else fail bad_line(line, "“{cell(cells, 1)}” isn't a reason. {reason_advice}")
  absence = Absence {
    reason,
    first_day: read_day(cell(cells, 2), "first", line),
    last_day: read_day(cell(cells, 3), "last", line),
    // "Mon, Fri" may have been split into cells, and dropping one would change the days it covers.
    weekdays: read_weekdays(cells[4..].join(" "), line),
  }

  if absence.flaw() is some(flaw) { fail bad_line(line, flaw.message) }
  absence
}

const reason_advice = "Use Working from home, On leave, Off sick or Off site."

fn read_day(text: Str, which: Str, line: Int) -> time.Date {
  time.Date.parse(text)
    else fail bad_line(line, "the {which} day, “{text}”, has to be a date in the form 2027-01-31.")
}

fn read_weekdays(text: Str, line: Int) -> List<Weekday> {
  unicode.words(text.replace(",", " ")).map(word => {
    Weekday.all.first_where(it => word.size >= 3 and it.name.starts_with(word.lower_ascii()))
      else fail bad_line(line, "“{word}” isn't a weekday. Name each one, as in “Mon Fri”.")
  })
}

fn bad_line(line: Int, problem: Str) -> calls.CallError {
  calls.invalid("Line {line}: {problem} Nothing was added.")
}
