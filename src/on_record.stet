// What the store's rows say about a drill. Only claims use this. It looks each row up by its whole
// key, so it shares no walk of a table with the code that gathers a roll.
import time
import ../share/occupant { Heard, Hearsay, Occupant, Sighting, Stamp, Status }
import ../share/story { Story, listed_story }
import ../share/tally { Tally }
import ./access
import ./drill_rows { Listing, Statement, Tick }
import ./roles { Role }
import ./state { SavedEmployee, State }

pub spec fn is_listing_of(listing: Listing, employee: SavedEmployee, db: State) -> Bool {
  db.floors.row(employee.floor_id) is some(floor)
    and listing.floor.name == floor.name
    and listing.floor.level == floor.level
    and listing.name == employee.name
    and listing.department == employee.department
    and not listing.is_visitor
}

// Whether one of their entries on the away list covers that day.
pub spec fn is_away(db: State, person_id: Text, day: time.Date) -> Bool {
  any id: Text {
    db.away.row((person_id, id)) is some(stored)
      and access.for_officers(Role.officer.rank(), stored) is some(absence)
      and absence.covers(day)
  }
}

// Whether they have the away list's hearsay in that drill, standing, in that name and at that time.
pub spec fn is_listed_away(
  db: State,
  number: Int,
  person_id: Text,
  officer_id: Text,
  at: Moment,
) -> Bool {
  any id: Text {
    db.hearsay.row((number, person_id, id)) is some(said)
      and access.holds_story(said.content, number, listed_story)
      and said.warden_id == officer_id
      and said.at == at
      and said.withdrawn_by is none
  }
}

// These are the people on that drill's roll, once each, with all that it has recorded about them.
pub spec fn is_roll(people: [Occupant], db: State, number: Int) -> Bool {
  people.all_distinct(person => person.id)
    and (every person in people { is_on_roll(person, db, number) })
    and every id: Text {
      if db.roll.row((number, id)) is not none {
        any person in people { person.id == id }
      }
    }
}

pub spec fn is_on_roll(person: Occupant, db: State, number: Int) -> Bool {
  db.roll.row((number, person.id)) is some(listing)
    and person.name == listing.name
    and person.department == listing.department
    and person.floor == listing.floor
    and person.is_visitor == listing.is_visitor
    and are_ticks_of(person.sightings, db, number, person.id)
    and is_hearsay_about(person.hearsay, db, number, person.id)
}

// These are that person's ticks in that drill, once each, and no others.
pub spec fn are_ticks_of(ticks: [Sighting], db: State, number: Int, person_id: Text) -> Bool {
  ticks.all_distinct(tick => tick.id)
    and (every tick in ticks {
      db.sightings.row((number, person_id, tick.id)) is some(saved)
        and tick.point == saved.content.point
        and tick.heard == (saved.content.heard else Heard { last_id: tick.id })
        and (tick.press_id is none or tick.press_id == saved.content.press_id)
        and is_stamp_of(tick.stamp, saved, db, number)
    })
    and every id: Text {
      if db.sightings.row((number, person_id, id)) is not none {
        any tick in ticks { tick.id == id }
      }
    }
}

// The same for hearsay, each piece of which has its own finding.
pub spec fn is_hearsay_about(hearsay: [Hearsay], db: State, number: Int, person_id: Text) -> Bool {
  hearsay.all_distinct(said => said.id)
    and (every said in hearsay {
      db.hearsay.row((number, person_id, said.id)) is some(saved)
        and access.holds_story(saved.content, number, said.story)
        and is_stamp_of(said.stamp, saved, db, number)
        and said.finding?.was_right == db.follow_ups.row((number, person_id, said.id))?.was_right
    })
    and every id: Text {
      if db.hearsay.row((number, person_id, id)) is not none {
        any said in hearsay { said.id == id }
      }
    }
}

pub spec fn is_stamp_of<T: Owned>(
  stamp: Stamp,
  saved: Statement<T>,
  db: State,
  number: Int,
) -> Bool {
  db.drills.row(number) is some(drill)
    and stamp.after == saved.at - drill.started_at
    and stamp.warden == (db.names.row(saved.warden_id) else "")
    and (stamp.withdrawn_by is none) == (saved.withdrawn_by is none)
}

// ## What follows from that

pub spec fn is_ticked(db: State, number: Int, person_id: Text) -> Bool {
  any id: Text {
    db.sightings.row((number, person_id, id)) is some(tick) and tick.withdrawn_by is none
  }
}

pub spec fn is_spoken_of(db: State, number: Int, person_id: Text) -> Bool {
  any id: Text {
    db.hearsay.row((number, person_id, id)) is some(said) and said.withdrawn_by is none
  }
}

// A tick clears what had reached its screen. If that wasn't saved, it clears what came before it.
spec fn clears(tick: Tick, tick_id: Text, hearsay_id: Text) -> Bool {
  if tick.heard is some(heard) { heard.includes(hearsay_id) } else { hearsay_id <= tick_id }
}

// Whether that piece of hearsay stands, and says that they're inside, and no tick has cleared it.
pub spec fn puts_inside(db: State, number: Int, person_id: Text, id: Text) -> Bool {
  db.hearsay.row((number, person_id, id)) is some(said)
    and said.withdrawn_by is none
    and (any story: Story {
      access.holds_story(said.content, number, story) and story.whereabouts is :inside
    })
    and every tick_id: Text {
      if db.sightings.row((number, person_id, tick_id)) is some(tick) {
        tick.withdrawn_by is not none or not clears(tick.content, tick_id, id)
      }
    }
}

pub spec fn may_be_inside(db: State, number: Int, person_id: Text) -> Bool {
  opaque
  not (is_ticked(db, number, person_id) or is_spoken_of(db, number, person_id))
    or any id: Text { puts_inside(db, number, person_id, id) }
}

pub spec fn status(db: State, number: Int, person_id: Text) -> Status {
  opaque
  if is_ticked(db, number, person_id) { return :seen }
  if may_be_inside(db, number, person_id) { :unaccounted } else { :reported }
}

// It counts each person on that drill's roll once, under their status.
pub spec fn is_tally(tally: Tally, db: State, number: Int) -> Bool {
  any people: List<Occupant> {
    is_roll(people, db, number) and counts(tally, people, db, number)
  }
}

pub spec fn counts(tally: Tally, people: [Occupant], db: State, number: Int) -> Bool {
  tally.seen == people.count(it => status(db, number, it.id) is :seen)
    and tally.reported == people.count(it => status(db, number, it.id) is :reported)
    and tally.unaccounted == people.count(it => status(db, number, it.id) is :unaccounted)
}

// Neither hearsay nor a tick in another drill makes anyone seen in this one.
pub proof fn only_this_drills_ticks_count(person: Occupant, db: State, number: Int) {
  require is_on_roll(person, db, number)
  claim (person.status() is :seen) == is_ticked(db, number, person.id)
}

pub proof fn ticked_twice_counts_once(
  people: [Occupant],
  db: State,
  number: Int,
  person_id: Text,
  first_id: Text,
  second_id: Text,
) {
  require is_roll(people, db, number) and db.roll.row((number, person_id)) is not none
  require db.sightings.row((number, person_id, first_id)) is not none
  require db.sightings.row((number, person_id, second_id)) is not none
  claim people.count(person => person.id == person_id) == 1
  claim any person in people {
    person.id == person_id
      and person.sightings.any(tick => tick.id == first_id)
      and person.sightings.any(tick => tick.id == second_id)
  }
}

pub proof fn status_is_on_record(person: Occupant, db: State, number: Int) {
  require is_on_roll(person, db, number)
  claim person.may_be_inside() == may_be_inside(db, number, person.id)
  claim person.status() == status(db, number, person.id)

  only_this_drills_ticks_count(person, db, number)
  prove is_spoken_of(db, number, person.id)
    == any said in person.hearsay { said.stamp.withdrawn_by is none }
  prove every said in person.hearsay {
    puts_inside(db, number, person.id, said.id) == person.is_put_inside_by(said)
  }

  prove person.may_be_inside() == may_be_inside(db, number, person.id)
}

pub proof fn tally_is_on_record(people: List<Occupant>, db: State, number: Int) {
  require is_roll(people, db, number)
  claim is_tally(Tally.of(people), db, number)

  prove every person in people { person.status() == status(db, number, person.id) } by {
    status_is_on_record(person, db, number)
  }

  prove counts(Tally.of(people), people, db, number)
}
