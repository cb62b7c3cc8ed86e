// The assembly points, where wardens stand during a drill.
import calls
import server/backend { Staff, Tx }
import ../share/texts { PlaceName }
import ./spelling { is_same_name }
import ./state { State }

pub data Point { key id: Text, name: Text }

export query list(_: Staff, db: State) -> List<Point> {
  db.points.all().map(row => Point { id: row.key(), name: row.value() })
}

export mutation add(_: Staff, edit db: State, edit tx: Tx, name: PlaceName) {
  if db.points.all().values().any(other => is_same_name(other, name)) {
    fail calls.invalid("There's already an assembly point with that name.", field: "name")
  }

  db.points.insert(tx.new_id(), name)
}

export mutation remove(_: Staff, edit db: State, id: Text) { db.points.remove(id) }
