// Filling the staff list from a spreadsheet, or with a sample.
import calls
import server/backend { Staff, Tx }
import ../share/texts { Department, PersonName, Phone }
import ./employees { Details, label_key }
import ./floors
import ./importing { Added, Sheet }
import ./spelling { is_same_name, name_key }
import ./state { SavedEmployee, SavedFloor, State }

// Each row has a name and a floor, and then perhaps a department and a phone number. If any row is
// wrong, nobody is added.
export mutation add_rows(_: Staff, edit db: State, edit tx: Tx, rows: Text) -> Added {
  add_newcomers(edit db, edit tx, read_rows(db, rows))
}

const sample_staff: Str = embed "sample_staff.csv"

export mutation load_sample(_: Staff, edit db: State, edit tx: Tx) {
  if db.floors.size() > 0 or db.points.size() > 0 {
    fail calls.invalid(
      "The sample can only be loaded while there are no floors or assembly points."
    )
  }

  db.floors.insert(tx.new_id(), SavedFloor { name: "Ground floor", level: 0 })
  db.floors.insert(tx.new_id(), SavedFloor { name: "First floor", level: 1 })
  db.floors.insert(tx.new_id(), SavedFloor { name: "Second floor", level: 2 })
  db.floors.insert(tx.new_id(), SavedFloor { name: "Third floor", level: 3 })
  db.points.insert(tx.new_id(), "North car park")
  db.points.insert(tx.new_id(), "Canal towpath")
  db.points.insert(tx.new_id(), "Library steps")
  _ = add_newcomers(edit db, edit tx, read_rows(db, sample_staff))
}

fn add_newcomers(edit db: State, edit tx: Tx, everyone: [Details]) -> Added {
  listed = Set.of(db.employees.all().values().map(label_key))
  newcomers = everyone.map(it => it.to_saved()).filter(it => not listed.has(label_key(it)))
  check_nobody_moved(db, everyone, newcomers)
  for employee in newcomers { db.employees.insert(tx.new_id(), employee) }

  Added { added: newcomers.size, already_listed: everyone.size - newcomers.size }
}

// A sheet can't say whether a listed person has moved or has a namesake, unless it has both rows.
fn check_nobody_moved(db: State, everyone: [Details], newcomers: [SavedEmployee]) {
  in_sheet = Set.of(everyone.map(it => label_key(it.to_saved())))
  new_names = Set.of(newcomers.map(it => name_key(it.name)))
  unclear = db.employees.all()
    .values()
    .filter(it => new_names.has(name_key(it.name)) and not in_sheet.has(label_key(it)))
  if unclear.is_empty() { return }

  names = unclear.map(it => as_listed(db, it)).join(", ")
  fail calls.invalid("Already listed with another floor or department: {names}. {moving_advice}")
}

const moving_advice = "If they've moved, edit them under Staff. If they're two people, include both rows. Nobody was added."

fn as_listed(db: State, employee: SavedEmployee) -> Text {
  floor = db.floor_of(employee)
  if employee.department.is_blank() { return "{employee.name} ({floor.name})" }
  "{employee.name} ({floor.name}, {employee.department})"
}

fn read_rows(db: State, text: Str) -> List<Details> {
  claim if succeeds {
    every person in result { db.floors.row(person.floor_id) is not none }
  }

  var sheet = Sheet(text, :staff_list)
  var everyone = List<Details>(), labels = Set<(Text, Text, Text)>()
  while sheet.next_entry(it => is_heading(db, it)) {
    details = read_person(db, sheet)
    if not is_department(details.department, sheet.heading_of(2)) {
      fail sheet.refusal(column_advice)
    }

    // These may be two people, so skipping the second could leave one off the roll.
    if not labels.add(label_key(details.to_saved())) {
      fail sheet.refusal("{details.name} is there twice. If they're two people, add an initial.")
    }

    everyone.push(details)
  }

  everyone
}

// Someone may be called Name, and their row then has a floor.
fn is_heading(db: State, sheet: Sheet) -> Bool {
  second = sheet.cell(1)
  is_same_name(sheet.cell(0), "name")
    and (is_same_name(second, "floor") or floors.id_of(db, second) is none)
}

// A sheet that has no departments may have its phone numbers in their place. Its heading says which
// they are. With no heading, seven digits are taken for a phone number.
fn is_department(text: Str, heading: Str) -> Bool {
  if heading.is_blank() { return text.bytes.count(it => it.is_digit()) < 7 }
  text.is_blank() or is_same_name(heading, "department")
}

const column_advice = "the third column is for the department, which wardens can see. Head it “Department”, or leave it empty, and put phone numbers in the fourth."

fn read_person(db: State, sheet: Sheet) -> Details {
  floor_name = sheet.cell(1)
  Details {
    name: PersonName.of(sheet.cell(0))
      else fail sheet.refusal("enter a name of up to 100 characters."),
    floor_id: floors.id_of(db, floor_name)
      else fail sheet.refusal("the building has no floor called “{floor_name}”."),
    department: Department.of(sheet.cell(2))
      else fail sheet.refusal("keep the department to 60 characters."),
    phone: Phone.of(sheet.cell(3))
      else fail sheet.refusal("keep the phone number to 30 characters."),
  }
}
