// The conditions of `State.rules`. Each compares the State before a change with the one after it.
import ./drill_rows { Drill, running }
import ./state { State }

pub fn same_building(before: State, after: State) -> Bool {
  after.points.all_changes(before.points, (_, _, _) => false)
    and after.floors.all_changes(before.floors, (_, _, _) => false)
    and after.employees.all_changes(before.employees, (_, _, _) => false)
}

pub fn same_drills(before: State, after: State) -> Bool {
  after.drills.all_changes(before.drills, (_, _, _) => false)
}

pub fn one_drill_at_a_time(before: State, after: State) -> Bool {
  after.drills.all_changes(before.drills, (_, old_drill, _) => {
    old_drill is not none or after.drills.count_by(it => it.stage, running) <= 1
  })
}

pub fn drills_only_end(before: State, after: State) -> Bool {
  after.drills.all_changes(before.drills, (_, old_drill, new_drill) => {
    previous = old_drill else return true
    new_drill is some(drill) and previous == Drill { ..drill, ending: none }
  })
}

pub fn rolls_only_grow(before: State, after: State) -> Bool {
  after.roll.all_changes(before.roll, (key, old_listing, _) => {
    old_listing is none and after.is_running(key.0)
  })
}
