// Who may see and do what. An export that takes `Staff` is only for officers, and the rest ask
// here.
import calls
import server/backend { Tx, User }
import server/private_rows { Private }
import ../share/story { Story }
import ../share/texts { Phone }
import ./drill_rows { Drill, Statement }
import ./roles { Role }
import ./state { SavedEmployee, State }

pub fn is_officer(user: User) -> Bool { roles.is_officer(user.role) }

// ## Drills

pub data Viewer { id: Text, rank: Int }

// A viewer's right to read one drill. Only `reading` can make one.
pub check Reading {
  pub readonly viewer: Viewer,
  pub readonly number: Int,
  pub readonly drill: Drill,
}

pub fn reading(db: State, viewer: Viewer, number: Int) -> Reading {
  claim if succeeds {
    result.number == number and (db.is_running(number) or viewer.rank > Role.warden.rank())
  }

  if not db.is_running(number) and not roles.is_officer(viewer.rank) {
    fail calls.forbidden("Only a safety officer can look back at a drill.")
  }

  Reading { viewer, number, drill: db.drills.get(number) else fail no_such_drill() }
}

// Whatever changes a drill names the one that was on the screen, and never means "the current one".
pub fn running_drill(db: State, number: Int) -> Drill {
  drill = db.drills.get(number) else fail no_such_drill()
  if drill.ending is none { return drill }

  news = if db.running_drill() is some(next) { " Drill {next} is under way now." } else { "" }
  fail calls.invalid("Drill {number} has ended, so that wasn't recorded.{news}")
}

fn no_such_drill() -> calls.CallError { calls.not_found("There's no such drill.") }

// ## Statements

// Any warden may speak for anyone on the roll, whatever their floor or department.
pub fn check_on_roll(db: State, number: Int, person_id: Str) {
  _ = running_drill(db, number)
  if not db.roll.has((number, person_id)) {
    fail calls.not_found("They aren't on this drill's roll.")
  }
}

pub fn check_point(db: State, number: Int, point: Str) {
  if not running_drill(db, number).points.any(it => it == point) {
    fail calls.invalid("That isn't one of this drill's assembly points.")
  }
}

pub fn Viewer.may_withdraw(self, warden_id: Str) -> Bool {
  @id == warden_id or roles.is_officer(@rank)
}

// Returns the statement as it is once the caller has taken it back, if they may.
pub fn withdrawn<T: Owned>(tx: Tx, take statement: Statement<T>) -> Statement<T> {
  caller = Viewer { id: tx.user_id, rank: tx.role }
  if not caller.may_withdraw(statement.warden_id) {
    fail calls.forbidden(
      "Only the warden who recorded that, or a safety officer, can take it back."
    )
  }

  if statement.withdrawn_by is none { statement.withdrawn_by = tx.user_id }
  statement
}

// ## Private values

// The owner of each phone number, and of what the away list says.
pub const officers = "officers"

pub fn phone(rank: Int, employee: SavedEmployee) -> Phone? {
  claim if rank <= Role.warden.rank() { result is none }

  for_officers(rank, employee.phone)
}

pub fn for_officers<T: Copy + Owned + Equal>(rank: Int, stored: Private<T>) -> T? {
  claim if rank <= Role.warden.rank() { result is none }
  claim if result is some(value) { stored == Private(officers, value) }

  if not roles.is_officer(rank) { return none }
  stored.read(private_rows.read_as(officers))
}

// Hearsay can say that someone is ill. It belongs to its drill, so a warden can only read it while
// that's under way.
pub fn drill_owner(number: Int) -> Text { "drill {number}" }

// Whether this is that story, kept for those who may read that drill.
pub spec fn holds_story(stored: Private<Story>, number: Int, told: Story) -> Bool {
  stored == Private(drill_owner(number), told)
}

pub fn story(allowed: Reading, stored: Private<Story>) -> Story? {
  claim (result is not none) == (stored.owner == drill_owner(allowed.number))
  claim every told: Story {
    holds_story(stored, allowed.number, told) == (result == told)
  }

  stored.read(private_rows.read_as(drill_owner(allowed.number)))
}
