// People who are in the building but not on the staff list, such as a guest or a contractor.
import calls
import server/backend { Tx }
import ../share/texts { PersonName }
import ./access
import ./drill_rows { Listing }
import ./spelling { is_same_name }
import ./state { State }

// A visitor starts out unaccounted for, since their host may be the one who's asking after them.
export mutation add(edit db: State, edit tx: Tx, number: Int, name: PersonName, floor_name: Text) {
  drill = access.running_drill(db, number)
  floor = drill.floors.first_where(it => it.name == floor_name)
    else fail calls.invalid("Choose one of the building's floors.", field: "floor_name")

  // Two wardens may meet the same visitor, and needn't agree on the floor.
  if db.roll.all().under(number).values().any(it => is_same_name(it.name, name)) {
    fail calls.invalid(
      "That name is already on the roll. If this is someone else, add an initial.",
      field: "name",
    )
  }

  db.roll.insert((number, tx.new_id()), Listing {
    name,
    department: "Visitor",
    floor,
    is_visitor: true,
  })
}
