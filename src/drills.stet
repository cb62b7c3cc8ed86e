// Starting a drill, following it and ending it.
import calls
import server/backend { Now, Staff, Tx, User }
import server/private_rows { Private }
import ../share/story { Reason }
import ../share/tally { Tally }
import ../share/texts { Scenario }
import ./access { Viewer }
import ./away_list
import ./drill_rows { Drill, Ending, Listing, StatementKey, running }
import ./hearsay
import ./on_record
import ./roles { Role }
import ./roll { Roll }
import ./state { State }

export query current(user: User, db: State) -> Roll? {
  // It's never refused, so no refusal can give a secret away.
  claim succeeds and (result is none) == every number: Int { not db.is_running(number) }
  claim if succeeds and result is some(shown) {
    db.is_running(shown.number)
      and on_record.is_roll(shown.people, db, shown.number)
      and shown.my_point == db.posts.row((shown.number, user.id))
  }

  claim if succeeds and result is some(shown) and user.role <= Role.warden.rank() {
    every person in shown.people {
      person.phone == "" and every said in person.hearsay { said.reason is none }
    }
  }

  Roll(db, access.reading(db, Viewer { id: user.id, rank: user.role }, try db.running_drill()))
}

export query clock(_: User, now: Now) -> Moment { now }

// Returns the new drill's number. To use the away list, give the time zone that says what day it
// is.
export mutation start(
  _: Staff,
  edit db: State,
  edit tx: Tx,
  scenario: Scenario,
  away_list_zone: Text? = none,
) -> Int {
  claim succeeds
    == ((every earlier: Int { not (old db).is_running(earlier) })
      and (old db).points.size() > 0
      and (old db).employees.size() > 0
      and if away_list_zone is some(zone) { away_list.date_in(zone, tx.now) is not none })
  claim if succeeds {
    (old db).drills.row(result) is none
      and db.drills.row(result) is some(drill)
      and drill.ending is none
      and drill.started_at == tx.now
      and drill.points == (old db).points.entries().map(row => row.1)
  }

  // The roll is the whole staff list, with each person on their own floor.
  claim if succeeds {
    every id: Text {
      if (old db).employees.row(id) is some(employee) {
        db.roll.row((result, id)) is some(listing)
          and on_record.is_listing_of(listing, employee, old db)
      }
    }
  }

  // Nobody else is put on it, and no other drill's roll changes.
  claim if succeeds {
    every key: (Int, Text) {
      if key.0 != result or (old db).employees.row(key.1) is none {
        db.roll.row(key) == (old db).roll.row(key)
      }
    }
  }

  // The away list never makes anyone seen.
  claim identical(db, State { ..old db, drills: db.drills, roll: db.roll, hearsay: db.hearsay })

  // It accounts for nobody on a day that none of their entries covers, or when it's switched off.
  claim every key: StatementKey {
    if succeeds and db.hearsay.row(key) != (old db).hearsay.row(key) {
      key.0 == result
        and away_list_zone is some(zone)
        and away_list.date_in(zone, tx.now) is some(day)
        and on_record.is_away(old db, key.1, day)
    }
  }

  // Everyone whom it covers starts with its hearsay, at the alarm and in the officer's name.
  claim if succeeds
      and away_list_zone is some(zone)
      and away_list.date_in(zone, tx.now) is some(day) {
    every person_id: Text {
      if (old db).employees.row(person_id) is not none
          and on_record.is_away(old db, person_id, day) {
        on_record.is_listed_away(db, result, person_id, tx.user_id, tx.now)
      }
    }
  }

  check_ready(db)
  away = if away_list_zone is some(zone) {
    away_list.away_on(
      db,
      tx.role,
      away_list.date_in(zone, tx.now) else fail away_list.unknown_zone(),
    )
  } else {
    Map<Text, Reason>()
  }

  number = db.drills.size() + 1
  db.drills.insert(number, Drill {
    scenario,
    started_at: tx.now,
    started_by: tx.user_id,
    floors: db.floors.all().values().map(it => it.shown()).sorted_by(it => it.from_the_top()),
    points: db.points.all().values(),
  })

  fill_roll(edit db, number, away)
  hearsay.record_listed(edit db, edit tx, number, away.keys())
  number
}

fn fill_roll(edit db: State, number: Int, away: Map<Text, Reason>) {
  claim identical(db, State { ..old db, roll: db.roll })
  claim every id: Text {
    if (old db).employees.row(id) is some(employee) {
      db.roll.row((number, id)) is some(listing)
        and on_record.is_listing_of(listing, employee, old db)
    }
  }

  spec before = db
  staff = db.employees.all().to_list()
  for done, (id, employee) in staff {
    invariant every i in 0..done {
      db.roll.row((number, staff[i].0)) is some(listing)
        and on_record.is_listing_of(listing, staff[i].1, before)
    }

    db.roll.insert((number, id), Listing {
      name: employee.name,
      department: employee.department,
      floor: db.floor_of(employee),
      away_reason: away.get(id).map(it => Private(access.officers, it)),
    })
  }
}

fn check_ready(db: State) {
  if db.drills.count_by(it => it.stage, running) > 0 {
    fail calls.invalid("A drill is already under way.")
  }

  if db.points.size() == 0 { fail calls.invalid("Add an assembly point first.") }
  if db.employees.size() == 0 { fail calls.invalid("Add people to the staff list first.") }
}

// `known_missing` has the ids of the people whom the officer was warned about. A tick may have been
// taken back since, and they mustn't end the drill believing that person to be safe.
export mutation finish(
  staff: Staff,
  edit db: State,
  edit tx: Tx,
  number: Int,
  known_missing: List<Text>,
) {
  // It ends exactly when the officer was warned about everyone who may be inside.
  spec is_warned = every id: Text {
    if (old db).roll.row((number, id)) is not none and on_record.may_be_inside(old db, number, id) {
      known_missing.has(id)
    }
  }

  claim succeeds == ((old db).is_running(number) and is_warned)

  // The totals that it saves are those of its roll.
  claim if succeeds {
    db.drills.row(number)?.ending is some(ending)
      and ending.at == tx.now
      and on_record.is_tally(ending.tally, old db, number)
  }

  claim identical(db, State { ..old db, drills: db.drills })

  var drill = access.running_drill(db, number)
  people = roll.occupants(db, access.reading(db, Viewer { id: staff.id, rank: staff.role }, number))
  prove every person in people {
    person.may_be_inside() == on_record.may_be_inside(db, number, person.id)
  } by {
    on_record.status_is_on_record(person, db, number)
  }

  proof on_record.tally_is_on_record(people, db, number)
  known = Set.of(known_missing)
  for person in people {
    if person.may_be_inside() and not known.has(person.id) {
      news = if person.status() is :seen { "said to be inside" } else { "unaccounted for" }
      fail calls.invalid("{person.label()} is now {news}, so the drill hasn't been ended.")
    }
  }

  drill.ending = Ending { at: tx.now, tally: Tally.of(people) }
  db.drills.put(number, drill)
}
