// The building's floors.
import calls
import server/backend { Staff, Tx }
import ../share/floor { Floor }
import ./spelling { is_same_name }
import ./state { SavedFloor, State }

pub data ListedFloor { key id: Text, floor: Floor, headcount: Int }

pub fn shown(saved: SavedFloor) -> Floor { Floor { name: saved.name, level: saved.level } }

export query list(_: Staff, db: State) -> List<ListedFloor> {
  listed = db.floors.all().map(row => ListedFloor {
    id: row.key(),
    floor: shown(row.value()),
    headcount: db.employees.count_by(it => it.floor, row.key()),
  })

  listed.sorted_by(it => it.floor.from_the_top())
}

export mutation add(_: Staff, edit db: State, edit tx: Tx, floor: Floor) -> Text {
  if id_of(db, floor.name) is not none {
    fail calls.invalid("There's already a floor with that name.", field: "name")
  }

  id = tx.new_id()
  db.floors.insert(id, SavedFloor { name: floor.name, level: floor.level })
  id
}

export mutation remove(_: Staff, edit db: State, id: Text) {
  if db.employees.count_by(it => it.floor, id) > 0 {
    fail calls.invalid(
      "People still work on that floor. Move or remove them on the staff list first."
    )
  }

  db.floors.remove(id)
}

pub fn id_of(db: State, name: Str) -> Text? {
  for row in db.floors.all() {
    if is_same_name(row.value().name, name) { return row.key() }
  }

  none
}
