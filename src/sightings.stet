// A warden takes up a post at an assembly point, and ticks off the people who are in front of them.
import calls
import uuid { Uuid }
import server/backend { Tx }
import ../share/occupant { Heard }
import ../share/texts { PlaceName }
import ./access
import ./drill_rows { Statement, StatementKey, Tick }
import ./roles { Role }
import ./state { State }

export mutation take_post(edit db: State, edit tx: Tx, number: Int, point: PlaceName) {
  claim succeeds
    == ((old db).drills.row(number) is some(drill)
      and drill.ending is none
      and drill.points.has(point))
  claim if succeeds { db.posts.row((number, tx.user_id)) == point }

  // A post in one drill is never carried into another.
  claim if succeeds {
    db.posts.differs_only_at((old db).posts, (number, tx.user_id))
  }

  claim identical(db, State { ..old db, posts: db.posts })

  access.check_point(db, number, point)
  db.posts.put((number, tx.user_id), point)
}

// A tick can arrive long after it was pressed, so it brings what its screen had then. It can also
// arrive again, and is then known by its `press_id`. A replacement takes the place of a tick that
// its screen holds as unsent, but that may have arrived after all.
export mutation tick(
  edit db: State,
  edit tx: Tx,
  number: Int,
  person_id: Text,
  point: PlaceName,
  heard: Heard,
  press_id: Uuid? = none,
  is_replacement: Bool = false,
) {
  // A tick from a screen that shows an earlier drill is refused.
  claim if not (old db).is_running(number) { fails }

  spec is_real_hearsay = if heard.last_id is some(id) {
    (old db).hearsay.row((number, person_id, id)) is not none
  } else {
    true
  }

  // Nothing that anyone else has ticked or heard can stop a posted warden's tick from being kept.
  claim succeeds
    == ((old db).is_running(number)
      and (old db).roll.row((number, person_id)) is not none
      and (old db).posts.row((number, tx.user_id)) is not none
      and (old db).drills.row(number) is some(drill)
      and drill.points.has(point)
      and is_real_hearsay)

  // One press never saves two ticks.
  spec is_on_record = is_recorded(
    old db,
    number,
    person_id,
    (old tx).user_id,
    Tick { point, heard, press_id },
    is_replacement,
  )
  claim if is_on_record { identical(db, old db) }
  claim if succeeds and not is_on_record {
    any id: Text {
      (old db).sightings.row((number, person_id, id)) is none
        and db.sightings.row((number, person_id, id)) is some(made)
        and made.warden_id == tx.user_id
        and made.content.point == point
        and made.content.heard == heard
        and made.content.press_id == press_id
        and made.withdrawn_by is none
        and db.sightings.differs_only_at((old db).sightings, (number, person_id, id))
    }
  }

  // A tick never lands on another drill, or on another person.
  claim every key: StatementKey {
    if key.0 != number or key.1 != person_id {
      db.sightings.row(key) == (old db).sightings.row(key)
    }
  }

  // It never moves its warden's post.
  claim identical(db, State { ..old db, sightings: db.sightings })

  content = Tick { point, heard, press_id }
  is_saved = is_recorded(db, number, person_id, tx.user_id, content, is_replacement)

  // The usual refusal would say that it wasn't recorded.
  if is_saved and not db.is_running(number) {
    fail calls.invalid("Drill {number} has ended, but that had already been recorded.")
  }

  access.check_on_roll(db, number, person_id)
  access.check_point(db, number, point)
  if not db.posts.has((number, tx.user_id)) {
    fail calls.invalid("Choose your assembly point first.")
  }

  // A made-up id could clear hearsay that's yet to be recorded.
  if heard.last_id is some(id) and not db.hearsay.has((number, person_id, id)) {
    fail calls.not_found("There's no such hearsay about them.")
  }

  if is_saved { return }
  sighting = Statement<Tick> { warden_id: tx.user_id, at: tx.now, content }
  db.sightings.insert((number, person_id, tx.new_id()), sighting)
}

// Whether this warden has a tick from the same press, even one that's been taken back. For a
// replacement, one that stands and says just the same will do.
fn is_recorded(
  db: State,
  number: Int,
  person_id: Text,
  warden_id: Text,
  new_tick: Tick,
  is_replacement: Bool,
) -> Bool {
  claim result == any id: Text {
    db.sightings.row((number, person_id, id)) is some(earlier)
      and earlier.warden_id == warden_id
      and ((new_tick.press_id is not none and earlier.content.press_id == new_tick.press_id)
        or (is_replacement
          and earlier.withdrawn_by is none
          and earlier.content.point == new_tick.point
          and earlier.content.heard == new_tick.heard))
  }

  rows = db.sightings.all().under((number, person_id)).to_list()
  prove every (key, saved) in rows { db.sightings.row((number, person_id, key.2)) == saved }
  prove every id: Text {
    if db.sightings.row((number, person_id, id)) is some(earlier) {
      any (_, saved) in rows { saved == earlier }
    }
  }

  rows.any(((_, saved)) => {
    is_same_press = new_tick.press_id is not none and saved.content.press_id == new_tick.press_id
    says_the_same = saved.withdrawn_by is none
      and saved.content.point == new_tick.point
      and saved.content.heard == new_tick.heard
    saved.warden_id == warden_id and (is_same_press or (is_replacement and says_the_same))
  })
}

export mutation withdraw(edit db: State, edit tx: Tx, number: Int, person_id: Text, id: Text) {
  spec named = (old db).sightings.row((number, person_id, id))
  claim succeeds
    == ((old db).is_running(number)
      and (old db).roll.row((number, person_id)) is not none
      and named is some(saved)
      and (saved.warden_id == tx.user_id or tx.role > Role.warden.rank()))

  // It stops counting, and all the others stay as they were.
  claim if succeeds {
    db.sightings.row((number, person_id, id)) is some(kept)
      and kept.withdrawn_by is not none
      and db.sightings.differs_only_at((old db).sightings, (number, person_id, id))
  }

  access.check_on_roll(db, number, person_id)
  key = (number, person_id, id)
  db.sightings.put(key, access.withdrawn(tx, db.sightings.get(key) else fail calls.not_found()))
}
