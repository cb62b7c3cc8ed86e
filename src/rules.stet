// The conditions of `State.rules`. Each compares the State before a change with the one after it.
import server/store
import ./drill_rows { Drill, Statement, StatementKey, running }
import ./state { State }

pub fn same_building(before: State, after: State) -> Bool {
  after.points.all_changes(before.points, (_, _, _) => false)
    and after.floors.all_changes(before.floors, (_, _, _) => false)
    and after.employees.all_changes(before.employees, (_, _, _) => false)
}

pub fn same_drills(before: State, after: State) -> Bool {
  after.drills.all_changes(before.drills, (_, _, _) => false)
}

pub fn same_follow_ups(before: State, after: State) -> Bool {
  after.follow_ups.all_changes(before.follow_ups, (_, _, _) => false)
}

pub fn same_away_list(before: State, after: State) -> Bool {
  after.away.all_changes(before.away, (_, _, _) => false)
}

// Nothing that's saved about any drill has changed.
pub fn same_records(before: State, after: State) -> Bool {
  same_drills(before, after)
    and same_follow_ups(before, after)
    and after.roll.all_changes(before.roll, (_, _, _) => false)
    and after.posts.all_changes(before.posts, (_, _, _) => false)
    and after.sightings.all_changes(before.sightings, (_, _, _) => false)
    and after.hearsay.all_changes(before.hearsay, (_, _, _) => false)
}

pub fn followed_up_afterward(before: State, after: State, user_id: Str) -> Bool {
  after.follow_ups.all_changes(before.follow_ups, (key, _, finding) => {
    not after.is_running(key.0)
      and after.hearsay.has(key)
      and (finding is none or finding?.officer_id == user_id)
  })
}

pub fn one_drill_at_a_time(before: State, after: State) -> Bool {
  after.drills.all_changes(before.drills, (_, old_drill, _) => {
    old_drill is not none or after.drills.count_by(it => it.stage, running) <= 1
  })
}

pub fn drills_only_end(before: State, after: State) -> Bool {
  after.drills.all_changes(before.drills, (_, old_drill, new_drill) => {
    previous = old_drill else return true
    new_drill is some(drill) and previous == Drill { ..drill, ending: none }
  })
}

pub fn rolls_only_grow(before: State, after: State) -> Bool {
  after.roll.all_changes(before.roll, (key, old_listing, _) => {
    old_listing is none and after.is_running(key.0)
  })
}

pub fn own_posts(before: State, after: State, user_id: Str) -> Bool {
  after.posts.all_changes(before.posts, (key, _, _) => key.1 == user_id and after.is_running(key.0))
}

// ## Statements

pub type Statements<T: Copy + Owned> = store.Table<StatementKey, Statement<T>>

pub fn in_running_drill<T: Copy + Owned + Equal>(
  before: Statements<T>,
  after: Statements<T>,
  db: State,
) -> Bool {
  after.all_changes(before, (key, _, _) => db.is_running(key.0))
}

pub fn about_someone_on_roll<T: Copy + Owned + Equal>(
  before: Statements<T>,
  after: Statements<T>,
  db: State,
) -> Bool {
  after.all_changes(before, (key, _, _) => db.roll.has((key.0, key.1)))
}

pub fn signed<T: Copy + Owned + Equal>(
  before: Statements<T>,
  after: Statements<T>,
  user_id: Str,
  now: Moment,
) -> Bool {
  after.all_changes(before, (_, old_row, new_row) => {
    old_row is not none or (new_row is some(made) and made.warden_id == user_id and made.at == now)
  })
}

pub fn only_withdrawn<T: Copy + Owned + Equal>(
  before: Statements<T>,
  after: Statements<T>,
  user_id: Str,
  is_officer: Bool,
) -> Bool {
  after.all_changes(before, (_, old_row, new_row) => {
    previous = old_row else return new_row?.withdrawn_by is none
    previous.withdrawn_by is none
      and (previous.warden_id == user_id or is_officer)
      and new_row == Statement<T> { ..previous, withdrawn_by: user_id }
  })
}

pub fn ticked_at_a_point(before: State, after: State) -> Bool {
  after.sightings.all_changes(before.sightings, (key, old_tick, new_tick) => {
    old_tick is not none
      or (new_tick is some(made)
        and before.posts.has((key.0, made.warden_id))
        and before.drills.get(key.0) is some(drill)
        and drill.points.has(made.content.point))
  })
}

pub fn heard_before_ticking(before: State, after: State) -> Bool {
  after.sightings.all_changes(before.sightings, (key, old_tick, new_tick) => {
    if old_tick is not none { return true }
    heard = new_tick?.content.heard else return false
    last_id = heard.last_id else return true
    before.hearsay.has((key.0, key.1, last_id))
  })
}

// Hearsay with any other owner couldn't be opened, so nobody could read that drill's roll.
pub fn hearsay_owned_by_its_drill(before: State, after: State) -> Bool {
  after.hearsay.all_changes(before.hearsay, (key, old_row, new_row) => {
    old_row is not none or (new_row is some(said) and said.content.owner == "drill {key.0}")
  })
}

pub fn hearsay_stays_apart(before: State, after: State) -> Bool {
  after.hearsay.all_changes(before.hearsay, (_, _, _) => false)
    or after.sightings.all_changes(before.sightings, (_, _, _) => false)
}
