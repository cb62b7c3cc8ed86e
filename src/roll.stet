// Gathers a drill's rows into the one record that the screens draw from.
import time
import ../share/floor { Floor }
import ../share/occupant { Finding, Heard, Hearsay, Occupant, Sighting, Stamp }
import ../share/story { Reason }
import ../share/texts { PlaceName }
import ./access { Reading }
import ./account
import ./drill_rows { Statement }
import ./on_record
import ./roles { Role }
import ./spelling { shared_names }
import ./state { State }

// An assembly point, and the names of the wardens who are there.
pub data Station { key name: PlaceName, wardens: List<Text> }

// `lasted` is none while the drill is under way.
pub data Roll {
  number: Int,
  scenario: Text,
  started_at: Moment,
  started_by: Text,
  lasted: time.Milliseconds?,
  floors: List<Floor>,
  stations: List<Station>,
  my_point: PlaceName?,
  people: List<Occupant>,
}

pub fn Roll.new(db: State, reading: Reading) -> Roll {
  proved require db.drills.row(reading.number) == reading.drill
  claim result.number == reading.number and on_record.is_roll(result.people, db, reading.number)
  claim result.my_point == db.posts.row((reading.number, reading.viewer.id))

  drill = reading.drill
  Roll {
    number: reading.number,
    scenario: drill.scenario,
    started_at: drill.started_at,
    started_by: account.name_of(db, drill.started_by),
    lasted: drill.ending.map(ending => ending.at - drill.started_at),
    floors: drill.floors,
    stations: drill.points.map(point => station(db, reading.number, point)),
    my_point: db.posts.get((reading.number, reading.viewer.id)),
    people: occupants(db, reading),
  }
}

fn station(db: State, number: Int, name: PlaceName) -> Station {
  posted = db.posts.all().under(number).to_list().filter(((_, point)) => point == name)
  Station { name, wardens: posted.map(((key, _)) => account.name_of(db, key.1)) }
}

pub fn occupants(db: State, reading: Reading) -> List<Occupant> {
  proved require db.drills.row(reading.number) == reading.drill
  claim on_record.is_roll(result, db, reading.number)
  claim reading.viewer.rank > Role.warden.rank() or every person in result { person.phone == "" }
  claim reading.viewer.rank > Role.warden.rank() or every person in result {
    every said in person.hearsay { said.reason is none }
  }

  rows = db.roll.all().under(reading.number).to_list()
  prove every (key, listing) in rows { db.roll.row(key) == listing and key.0 == reading.number }
  prove rows.all_distinct(row => row.0)
  prove every id: Text {
    if db.roll.row((reading.number, id)) is not none {
      any (key, _) in rows { key.1 == id }
    }
  }

  shared = shared_names(rows.map(((_, listing)) => Text(listing.name)))
  rows.map(((key, listing)) => Occupant {
    id: key.1,
    name: listing.name,
    department: listing.department,
    floor: listing.floor,
    is_visitor: listing.is_visitor,
    has_namesake: shared.has(listing.name),
    phone: phone_of(db, reading, key.1) else "",
    sightings: sightings_of(db, reading, key.1),
    hearsay: hearsay_about(db, reading, key.1),
  })
}

fn phone_of(db: State, reading: Reading, person_id: Str) -> Text? {
  access.phone(reading.viewer.rank, try db.employees.get(person_id))
}

pub fn sightings_of(db: State, reading: Reading, person_id: Text) -> List<Sighting> {
  proved require db.drills.row(reading.number) == reading.drill
  claim on_record.are_ticks_of(result, db, reading.number, person_id)

  rows = db.sightings.all().under((reading.number, person_id)).to_list()
  prove every (key, _) in rows { key.0 == reading.number and key.1 == person_id }
  prove rows.all_distinct(row => row.0)
  rows.map(((key, saved)) => Sighting {
    id: key.2,
    stamp: stamp(db, reading, saved),
    point: saved.content.point,
    // A tick that doesn't say what its screen had goes by the order of recording.
    heard: saved.content.heard else Heard { last_id: key.2 },
    press_id: if saved.warden_id == reading.viewer.id { saved.content.press_id } else { none },
  })
}

pub fn hearsay_about(db: State, reading: Reading, person_id: Text) -> List<Hearsay> {
  proved require db.drills.row(reading.number) == reading.drill
  claim on_record.is_hearsay_about(result, db, reading.number, person_id)
  claim reading.viewer.rank > Role.warden.rank() or every said in result { said.reason is none }

  rows = db.hearsay.all().under((reading.number, person_id)).to_list()
  prove every (key, _) in rows { key.0 == reading.number and key.1 == person_id }
  prove rows.all_distinct(row => row.0)
  rows.map(((key, saved)) => {
    story = access.story(reading, saved.content) else panic("hearsay belongs to its drill")
    finding = db.follow_ups.get(key)
      .map(it => Finding { officer: account.name_of(db, it.officer_id), was_right: it.was_right })
    reason = if story.whereabouts is :listed_away {
      away_reason(db, reading, person_id)
    } else {
      none
    }

    Hearsay { id: key.2, stamp: stamp(db, reading, saved), story, finding, reason }
  })
}

fn away_reason(db: State, reading: Reading, person_id: Text) -> Reason? {
  access.for_officers(
    reading.viewer.rank,
    try db.roll.get((reading.number, person_id))?.away_reason,
  )
}

fn stamp<T: Owned>(db: State, reading: Reading, saved: Statement<T>) -> Stamp {
  is_open = reading.drill.ending is none and saved.withdrawn_by is none
  Stamp {
    warden: account.name_of(db, saved.warden_id),
    after: saved.at - reading.drill.started_at,
    withdrawn_by: saved.withdrawn_by.map(id => account.name_of(db, id)),
    is_mine: saved.warden_id == reading.viewer.id,
    may_withdraw: is_open and reading.viewer.may_withdraw(saved.warden_id),
  }
}
