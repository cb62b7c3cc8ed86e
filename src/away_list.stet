// The people who are known beforehand to be away. Only officers can read or change it.
import calls
import time
import tzdata
import server/backend { Now, Staff, Tx }
import server/private_rows { Private }
import ../share/absence { Absence, reason_on }
import ../share/naming
import ../share/story { Reason }
import ./access
import ./importing { Added }
import ./on_record
import ./roles { Role }
import ./spelling { shared_names }
import ./state { State }

pub data Candidate { key id: Text, label: Text }
pub data Entry { key id: Text, person: Candidate, absence: Absence }

// This is a query of its own because a page repeats one that takes `now` every two seconds.
export query today(_: Staff, now: Now, time_zone: Text) -> time.Date {
  date_in(time_zone, now) else fail unknown_zone()
}

pub fn date_in(time_zone: Str, now: Moment) -> time.Date? {
  tzdata.load(time_zone)?.to_local(now).date
}

// A guess could account for someone on the wrong day.
pub fn unknown_zone() -> calls.CallError {
  calls.invalid(
    "The away list can't be used from this browser, since the server doesn't know its time zone."
  )
}

// Everyone on the staff list, named as they would be in a drill.
export query candidates(_: Staff, db: State) -> List<Candidate> { everyone(db) }

fn everyone(db: State) -> List<Candidate> {
  rows = db.employees.all().to_list()
  shared = shared_names(rows.map(((_, employee)) => Text(employee.name)))
  rows.map(((id, employee)) => {
    (floor, has_namesake) = (db.floor_of(employee), shared.has(employee.name))
    Candidate { id, label: naming.label(employee.name, employee.department, floor, has_namesake) }
  })
}

// The entries whose last day hasn't passed.
export query list(staff: Staff, db: State, day: time.Date) -> List<Entry> {
  everyone(db).flat_map(person => {
    db.away.all()
      .under(person.id)
      .map(row => Entry { id: row.key().1, person, absence: opened(staff.role, row.value()) })
      .filter(it => it.absence.last_day >= day)
  })
}

// How many people are away on that day.
export query count(staff: Staff, db: State, day: time.Date) -> Int {
  away_on(db, staff.role, day).size
}

// Everyone who is away on that day, by id, and why.
pub fn away_on(db: State, rank: Int, day: time.Date) -> Map<Text, Reason> {
  claim every id: Text {
    result.has(id) == (db.employees.row(id) is not none and on_record.is_away(db, id, day))
  }

  var reasons = Map<Text, Reason>()
  for id in db.employees.all().keys() {
    if reason_for(db, rank, id, day) is some(reason) { reasons[id] = reason }
  }

  reasons
}

fn reason_for(db: State, rank: Int, person_id: Text, day: time.Date) -> Reason? {
  claim (result is not none) == on_record.is_away(db, person_id, day)

  spec rows = db.away.all().under(person_id).to_list()
  absences = absences_of(db, rank, person_id)
  prove every i, absence in absences {
    db.away.row((person_id, rows[i].0.1)) is some(stored)
      and access.for_officers(Role.officer.rank(), stored) == absence
  }

  prove every absence in absences {
    if absence.covers(day) { on_record.is_away(db, person_id, day) }
  }

  reason_on(day, absences)
}

// In the order that they were added.
fn absences_of(db: State, rank: Int, person_id: Text) -> List<Absence> {
  db.away.all().under(person_id).to_list().map(((_, stored)) => opened(rank, stored))
}

fn opened(rank: Int, stored: Private<Absence>) -> Absence {
  access.for_officers(rank, stored) else panic("only officers read the away list")
}

// allow(mass-assignment): an officer chooses every field of an absence.
export mutation add(
  _: Staff,
  edit db: State,
  edit tx: Tx,
  person_id: Text,
  absence: Absence,
) -> Added {
  add_new(edit db, edit tx, [(person_id, absence)])
}

// Adds those that aren't listed yet. Each has its person's id.
pub fn add_new(edit db: State, edit tx: Tx, entries: [(Text, Absence)]) -> Added {
  var listed = Map<Text, Set<Absence>>(), added = 0
  for (person_id, given) in entries {
    if not db.employees.has(person_id) {
      fail calls.invalid("They're no longer on the staff list.", field: "person_id")
    }

    if given.flaw() is some(flaw) { fail calls.invalid(flaw.message) }
    if not listed.has(person_id) {
      listed[person_id] = Set.of(absences_of(db, tx.role, person_id))
    }

    absence = given.tidied()
    if listed.get_or_insert(person_id, Set()).add(absence) {
      db.away.insert((person_id, tx.new_id()), Private(access.officers, absence))
      added += 1
    }
  }

  Added { added, already_listed: entries.size - added }
}

// An entry is never edited, so its id says just what the officer was shown.
export mutation remove(_: Staff, edit db: State, person_id: Text, id: Text) {
  db.away.remove((person_id, id))
}
