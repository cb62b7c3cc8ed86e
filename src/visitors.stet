// People who are in the building but not on the staff list, such as a guest or a contractor.
import calls
import server/backend { Tx }
import ../share/texts { PersonName }
import ./access
import ./drill_rows { Listing }
import ./spelling { is_same_name }
import ./state { State }

// A visitor starts out unaccounted for, since their host may be the one who's asking after them.
export mutation add(edit db: State, edit tx: Tx, number: Int, name: PersonName, floor_name: Text) {
  // One new person joins that drill's roll, on that floor, and nobody is ticked or spoken for.
  claim if succeeds {
    any id: Text {
      (old db).roll.row((number, id)) is none
        and db.roll.row((number, id)) is some(added)
        and added.name == name
        and added.floor.name == floor_name
        and added.is_visitor
        and db.roll.differs_only_at((old db).roll, (number, id))
    }
  }

  claim identical(db, State { ..old db, roll: db.roll })

  drill = access.running_drill(db, number)
  floor = drill.floors.first_where(it => it.name == floor_name)
    else fail calls.invalid("Choose one of the building's floors.", field: "floor_name")

  // Two wardens may meet the same visitor, and needn't agree on the floor.
  if db.roll.all().under(number).values().any(it => is_same_name(it.name, name)) {
    fail calls.invalid(
      "That name is already on the roll. If this is someone else, add an initial.",
      field: "name",
    )
  }

  db.roll.insert((number, tx.new_id()), Listing {
    name,
    department: "Visitor",
    floor,
    is_visitor: true,
  })
}
