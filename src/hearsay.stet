// What wardens are told about people whom they can't see.
import calls
import server/backend { Tx }
import server/private_rows { Private }
import ../share/story { Story, listed_story }
import ./access
import ./drill_rows { Statement, StatementKey }
import ./on_record
import ./roles { Role }
import ./state { State }

// This needs no post, so that an officer can record what a phone call turns up. It's kept even if
// the person has been seen, since the report has to show that it was wrong.
export mutation record(edit db: State, edit tx: Tx, number: Int, person_id: Text, story: Story) {
  claim if not (old db).is_running(number) { fails }

  // Nothing that anyone has ticked or heard can stop valid hearsay from being accepted.
  spec is_real_place = if story.whereabouts is :at_point(point) {
    (old db).drills.row(number) is some(drill) and drill.points.has(point)
  } else {
    true
  }

  claim succeeds
    == ((old db).is_running(number)
      and (old db).roll.row((number, person_id)) is not none
      and is_real_place
      and story.whereabouts is not :listed_away)

  // It's kept as it was told, on that drill and that person, and no other hearsay changes.
  claim if succeeds {
    any id: Text {
      (old db).hearsay.row((number, person_id, id)) is none
        and db.hearsay.row((number, person_id, id)) is some(made)
        and access.holds_story(made.content, number, story)
        and made.withdrawn_by is none
        and db.hearsay.differs_only_at((old db).hearsay, (number, person_id, id))
    }
  }

  access.check_on_roll(db, number, person_id)
  if story.whereabouts is :at_point(point) { access.check_point(db, number, point) }
  if story.whereabouts is :listed_away { fail calls.invalid("Only the away list can say that.") }

  content = Private(access.drill_owner(number), story)
  said = Statement<Private<Story>> { warden_id: tx.user_id, at: tx.now, content }
  db.hearsay.insert((number, person_id, tx.new_id()), said)
}

// Gives each of them the away list's hearsay, as their drill starts.
pub fn record_listed(edit db: State, edit tx: Tx, number: Int, person_ids: [Text]) {
  claim identical(db, State { ..old db, hearsay: db.hearsay })
  claim every person_id in person_ids {
    on_record.is_listed_away(db, number, person_id, tx.user_id, tx.now)
  }

  content = Private(access.drill_owner(number), listed_story)
  said = Statement<Private<Story>> { warden_id: tx.user_id, at: tx.now, content }
  spec before = db.hearsay
  for done, person_id in person_ids {
    invariant every key: StatementKey {
      db.hearsay.row(key) == before.row(key)
        or (before.row(key) is none
          and db.hearsay.row(key) == said
          and key.0 == number
          and person_ids.has(key.1))
    }

    invariant every i in 0..done {
      any id: Text { db.hearsay.row((number, person_ids[i], id)) == said }
    }

    db.hearsay.insert((number, person_id, tx.new_id()), said)
  }
}

export mutation withdraw(edit db: State, edit tx: Tx, number: Int, person_id: Text, id: Text) {
  spec named = (old db).hearsay.row((number, person_id, id))
  claim succeeds
    == ((old db).is_running(number)
      and (old db).roll.row((number, person_id)) is not none
      and named is some(saved)
      and (saved.warden_id == tx.user_id or tx.role > Role.warden.rank()))

  // It stops counting, and all the others stay as they were.
  claim if succeeds {
    db.hearsay.row((number, person_id, id)) is some(kept)
      and kept.withdrawn_by is not none
      and db.hearsay.differs_only_at((old db).hearsay, (number, person_id, id))
  }

  claim identical(db, State { ..old db, hearsay: db.hearsay })

  access.check_on_roll(db, number, person_id)
  key = (number, person_id, id)
  db.hearsay.put(key, access.withdrawn(tx, db.hearsay.get(key) else fail calls.not_found()))
}
