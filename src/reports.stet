// Looking back at the drills that have ended.
import calls { Seen }
import time
import server/backend { Staff, Tx, User }
import ../share/tally { Tally }
import ../share/verdict { judge }
import ./access { Reading, Viewer }
import ./drill_rows { FollowUp }
import ./on_record
import ./roles { Role }
import ./roll { Roll }
import ./state { State }

pub data PastDrill {
  key number: Int,
  scenario: Text,
  started_at: Moment,
  lasted: time.Milliseconds,
  tally: Tally,
}

export query list(_: Staff, db: State) -> List<PastDrill> {
  claim succeeds
    and every past in result { db.drills.row(past.number)?.ending?.tally == past.tally }
  claim succeeds and every (number, drill) in db.drills.entries() {
    drill.ending is none or any past in result { past.number == number }
  }

  db.drills.all().to_list().filter_map(((number, drill)) => {
    ending = try drill.ending
    PastDrill {
      number,
      scenario: drill.scenario,
      started_at: drill.started_at,
      lasted: ending.at - drill.started_at,
      tally: ending.tally,
    }
  })
}

export query one(user: User, db: State, number: Int) -> Roll {
  claim succeeds == (user.role > Role.warden.rank() and db.drills.row(number)?.ending is not none)
  claim if succeeds {
    result.number == number and on_record.is_roll(result.people, db, number)
  }

  Roll(db, finished_drill(db, Viewer { id: user.id, rank: user.role }, number))
}

// The most dangerous hearsay is about someone who stayed at their desk, and no tick can disprove
// that. So an officer records what they find out later. None takes a finding back.
export mutation follow_up(
  staff: Staff,
  edit db: State,
  edit tx: Tx,
  number: Int,
  person_id: Text,
  id: Text,
  seen: Seen<Bool?>,
  was_right: Bool?,
) {
  // It's saved as it was given, on hearsay that stands, and nothing else changes.
  claim if succeeds {
    (old db).hearsay.row((number, person_id, id)) is some(named)
      and named.withdrawn_by is none
      and db.follow_ups.row((number, person_id, id))?.was_right == was_right
      and db.follow_ups.differs_only_at((old db).follow_ups, (number, person_id, id))
      and identical(db, State { ..old db, follow_ups: db.follow_ups })
  }

  reading = finished_drill(db, Viewer { id: staff.id, rank: staff.role }, number)
  said = roll.hearsay_about(db, reading, person_id).first_where(it => it.id == id and it.stands())
    else fail calls.not_found()
  if judge(said.story.whereabouts, roll.sightings_of(db, reading, person_id)) is not :unchecked {
    fail calls.invalid("A warden's sighting has already settled that.")
  }

  seen.check_unchanged(said.finding?.was_right)
  key = (number, person_id, id)
  match was_right {
    some(found) => db.follow_ups.put(key, FollowUp { officer_id: tx.user_id, was_right: found })
    none => db.follow_ups.remove(key)
  }
}

fn finished_drill(db: State, viewer: Viewer, number: Int) -> Reading {
  if db.is_running(number) {
    fail calls.forbidden("That drill is still under way, so it has no report yet.")
  }

  access.reading(db, viewer, number)
}
