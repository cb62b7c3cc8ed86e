// What the store's rows say about a drill. Only claims use this. It looks each row up by its whole
// key, so it shares no walk of a table with the code that gathers a roll.
import ../share/occupant { Hearsay, Occupant, Sighting, Stamp }
import ./access
import ./drill_rows { Listing, Statement }
import ./state { Employee, State }

pub spec fn is_listing_of(listing: Listing, employee: Employee, db: State) -> Bool {
  db.floors.row(employee.floor_id) is some(floor)
    and listing.floor.name == floor.name
    and listing.floor.level == floor.level
    and listing.name == employee.name
    and listing.department == employee.department
    and not listing.is_visitor
}

// These are the people on that drill's roll, once each, with all that it has recorded about them.
pub spec fn is_roll(people: [Occupant], db: State, number: Int) -> Bool {
  people.all_distinct(person => person.id)
    and (every person in people { is_on_roll(person, db, number) })
    and every id: Text {
      if db.roll.row((number, id)) is not none {
        any person in people { person.id == id }
      }
    }
}

pub spec fn is_on_roll(person: Occupant, db: State, number: Int) -> Bool {
  db.roll.row((number, person.id)) is some(listing)
    and person.name == listing.name
    and person.department == listing.department
    and person.floor == listing.floor
    and person.is_visitor == listing.is_visitor
    and are_ticks_of(person.sightings, db, number, person.id)
    and is_hearsay_about(person.hearsay, db, number, person.id)
}

// These are that person's ticks in that drill, once each, and no others.
pub spec fn are_ticks_of(ticks: [Sighting], db: State, number: Int, person_id: Text) -> Bool {
  ticks.all_distinct(tick => tick.id)
    and (every tick in ticks {
      db.sightings.row((number, person_id, tick.id)) is some(saved)
        and tick.point == saved.content
        and is_stamp_of(tick.stamp, saved, db, number)
    })
    and every id: Text {
      if db.sightings.row((number, person_id, id)) is not none {
        any tick in ticks { tick.id == id }
      }
    }
}

// The same for hearsay, each piece of which has its own finding.
pub spec fn is_hearsay_about(hearsay: [Hearsay], db: State, number: Int, person_id: Text) -> Bool {
  hearsay.all_distinct(said => said.id)
    and (every said in hearsay {
      db.hearsay.row((number, person_id, said.id)) is some(saved)
        and access.holds_story(saved.content, number, said.story)
        and is_stamp_of(said.stamp, saved, db, number)
        and said.finding?.was_right == db.follow_ups.row((number, person_id, said.id))?.was_right
    })
    and every id: Text {
      if db.hearsay.row((number, person_id, id)) is not none {
        any said in hearsay { said.id == id }
      }
    }
}

pub spec fn is_stamp_of<T: Owned>(
  stamp: Stamp,
  saved: Statement<T>,
  db: State,
  number: Int,
) -> Bool {
  db.drills.row(number) is some(drill)
    and stamp.after == saved.at - drill.started_at
    and stamp.warden == (db.names.row(saved.warden_id) else "")
    and (stamp.withdrawn_by is none) == (saved.withdrawn_by is none)
}

// ## What follows from that

pub spec fn is_ticked(db: State, number: Int, person_id: Text) -> Bool {
  any id: Text {
    db.sightings.row((number, person_id, id)) is some(tick) and tick.withdrawn_by is none
  }
}

// Neither hearsay nor a tick in another drill makes anyone seen in this one.
pub proof fn only_this_drills_ticks_count(person: Occupant, db: State, number: Int) {
  require is_on_roll(person, db, number)
  claim (person.status() is :seen) == is_ticked(db, number, person.id)
}

pub proof fn ticked_twice_counts_once(
  people: [Occupant],
  db: State,
  number: Int,
  person_id: Text,
  first_id: Text,
  second_id: Text,
) {
  require is_roll(people, db, number) and db.roll.row((number, person_id)) is not none
  require db.sightings.row((number, person_id, first_id)) is not none
  require db.sightings.row((number, person_id, second_id)) is not none
  claim people.count(person => person.id == person_id) == 1
  claim any person in people {
    person.id == person_id
      and person.sightings.any(tick => tick.id == first_id)
      and person.sightings.any(tick => tick.id == second_id)
  }
}
