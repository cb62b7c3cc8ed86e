// The building's floors.
import calls { Edit }
import server/backend { Staff, Tx }
import ../share/floor { Floor }
import ./spelling { is_same_name }
import ./state { SavedFloor, State }

pub data ListedFloor { key id: Text, floor: Floor, headcount: Int }

export query list(_: Staff, db: State) -> List<ListedFloor> {
  listed = db.floors.all().map(row => ListedFloor {
    id: row.key(),
    floor: row.value().shown(),
    headcount: db.employees.count_by(it => it.floor, row.key()),
  })

  listed.sorted_by(it => it.floor.from_the_top())
}

export mutation add(_: Staff, edit db: State, edit tx: Tx, floor: Floor) -> Text {
  id = tx.new_id()
  save(edit db, id, floor)
  id
}

export mutation update(_: Staff, edit db: State, id: Text, change: Edit<Floor>) -> Floor {
  saved = db.floors.get(id) else fail calls.not_found("That floor has been removed.")
  floor = change.over(saved.shown())
  save(edit db, id, floor)
  floor
}

fn save(edit db: State, id: Str, floor: Floor) {
  if id_of(db, floor.name) is some(other) and other != id {
    fail calls.invalid("There's already a floor with that name.", field: "name")
  }

  db.floors.put(id, SavedFloor.of(floor))
}

export mutation remove(_: Staff, edit db: State, id: Text) {
  if db.employees.count_by(it => it.floor, id) > 0 {
    fail calls.invalid(
      "People still work on that floor. Move or remove them on the staff list first."
    )
  }

  db.floors.remove(id)
}

pub fn id_of(db: State, name: Str) -> Text? {
  claim if result is some(id) { db.floors.row(id) is not none }

  for row in db.floors.all() {
    if is_same_name(row.value().name, name) { return row.key() }
  }

  none
}
