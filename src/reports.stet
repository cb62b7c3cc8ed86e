// Looking back at the drills that have ended.
import calls
import time
import server/backend { Staff, User }
import ../share/tally { Tally }
import ./access { Viewer }
import ./roll { Roll }
import ./state { State }

pub data PastDrill {
  key number: Int,
  scenario: Text,
  started_at: Moment,
  lasted: time.Milliseconds,
  tally: Tally,
}

export query list(_: Staff, db: State) -> List<PastDrill> {
  db.drills.all().to_list().filter_map(((number, drill)) => {
    ending = try drill.ending
    PastDrill {
      number,
      scenario: drill.scenario,
      started_at: drill.started_at,
      lasted: ending.at - drill.started_at,
      tally: ending.tally,
    }
  })
}

export query one(user: User, db: State, number: Int) -> Roll {
  if db.is_running(number) {
    fail calls.forbidden("That drill is still under way, so it has no report yet.")
  }

  Roll(db, access.reading(db, Viewer { id: user.id, rank: user.role }, number))
}
