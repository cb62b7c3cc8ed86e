// The staff list, from which each drill's roll is made. The people on it need no account.
import calls { Edit, Seen }
import server/backend { Staff, Tx }
import server/private_rows { Private }
import ../share/texts { Department, PersonName, Phone }
import ./access
import ./spelling { name_key }
import ./state { SavedEmployee, State }

// What an officer types and reads about someone. The store keeps that as a `SavedEmployee`.
pub data Details { name: PersonName, department: Department, floor_id: Text, phone: Phone }
pub data Employee { key id: Text, details: Details }

fn details_of(staff: Staff, saved: SavedEmployee) -> Details {
  Details {
    name: saved.name,
    department: saved.department,
    floor_id: saved.floor_id,
    phone: access.phone(staff.role, saved) else "",
  }
}

pub fn Details.to_saved(self) -> SavedEmployee {
  SavedEmployee {
    name: @name,
    department: @department,
    floor_id: @floor_id,
    phone: Private(access.officers, @phone),
  }
}

export query list(staff: Staff, db: State) -> List<Employee> {
  db.employees.all().map(row => Employee { id: row.key(), details: details_of(staff, row.value()) })
}

export mutation add(_: Staff, edit db: State, edit tx: Tx, details: Details) -> Text {
  id = tx.new_id()
  save(edit db, id, details)
  id
}

export mutation update(staff: Staff, edit db: State, id: Text, change: Edit<Details>) -> Details {
  saved = db.employees.get(id) else fail calls.not_found("They're no longer on the staff list.")
  details = change.over(details_of(staff, saved))
  save(edit db, id, details)
  details
}

export mutation remove(staff: Staff, edit db: State, seen: Seen<List<Employee>>) {
  current = seen.value.filter_map(shown => {
    Employee { id: shown.id, details: details_of(staff, try db.employees.get(shown.id)) }
  })

  seen.check_unchanged(current)
  for employee in current {
    _ = db.away.remove_range(:under(employee.id))
    db.employees.remove(employee.id)
  }
}

fn save(edit db: State, id: Str, details: Details) {
  if not db.floors.has(details.floor_id) {
    fail calls.invalid("Choose one of the building's floors.", field: "floor_id")
  }

  employee = details.to_saved()
  wanted = label_key(employee)
  for row in db.employees.all() {
    if row.key() != id and label_key(row.value()) == wanted {
      fail calls.invalid(
        "That department already has someone of that name on that floor. Add an initial, so that wardens can tell them apart.",
        field: "name",
      )
    }
  }

  db.employees.put(id, employee)
}

// All that a warden has for telling two people apart.
pub fn label_key(employee: SavedEmployee) -> (Text, Text, Text) {
  (name_key(employee.name), name_key(employee.department), employee.floor_id)
}
