// What the server saves, and the rules that it follows. Rows are held in memory, and each change is
// synced to a log on disk before the reply is sent.
import server/members
import server/private_rows { Private }
import server/saved_state
import server/store
import ../share/absence { Absence }
import ../share/floor { Floor, Level }
import ../share/story { Story }
import ../share/texts { Department, PersonName, Phone, PlaceName }
import ./drill_rows {
  Drill, DrillIndexes, FollowUp, Listing, Statement, StatementKey, Tick, running,
}
import ./roles { Role }
import ./rules

pub type UserName = PersonName

// This has the same fields as `Floor`, and stays apart from it on purpose. Screens send and are
// sent a `Floor`, and Stet refuses that for a table's row, since they could then read or set any
// field that's saved with it later.
pub data SavedFloor { name: PlaceName, level: Level }

pub fn SavedFloor.of(floor: Floor) -> SavedFloor {
  SavedFloor { name: floor.name, level: floor.level }
}

pub fn SavedFloor.shown(self) -> Floor { Floor { name: @name, level: @level } }

// This stays apart from the `Employee` that a screen is sent for the same reason, and because the
// phone is saved as a private value.
pub data SavedEmployee {
  name: PersonName,
  department: Department,
  floor_id: Text,
  phone: Private<Phone>,
}

pub data EmployeeIndexes { floor: store.Index<Text> }

pub EmployeeIndexes is store.Indexes<Text, SavedEmployee> {
  fn add_keys(edit self, _id: Text, employee: SavedEmployee) { @floor.add(employee.floor_id) }
}

// access.stet says who may see which rows.
pub type State {
  // By user id. A roll shows these, since only officers may see email addresses.
  pub names: store.Table<Text, UserName> = store.Table(),

  // The building and its staff as they are today, by id.
  pub points: store.Table<Text, PlaceName> = store.Table(),
  pub floors: store.Table<Text, SavedFloor> = store.Table(),
  pub employees: store.Table<Text, SavedEmployee, store.InMemory, EmployeeIndexes> = store.Table(),

  // The away list, by the employee's id and then the entry's, which is the order of adding.
  pub away: store.Table<(Text, Text), Private<Absence>> = store.Table(),

  // Drills are numbered from 1, and each key below begins with that number.
  pub drills: store.Table<Int, Drill, store.InMemory, DrillIndexes> = store.Table(),
  pub roll: store.Table<(Int, Text), Listing> = store.Table(),     // then the person's id
  pub posts: store.Table<(Int, Text), PlaceName> = store.Table(),  // then the warden's id
  pub sightings: store.Table<StatementKey, Statement<Tick>> = store.Table(),
  pub hearsay: store.Table<StatementKey, Statement<Private<Story>>> = store.Table(),
  pub follow_ups: store.Table<StatementKey, FollowUp> = store.Table(),  // by the hearsay's key
}

pub State is store.Tables

pub fn State.is_running(self, number: Int) -> Bool {
  // The rules and the code both rest on this.
  claim result == (@drills.row(number) is some(saved) and saved.ending is none)

  @drills.get(number) is some(drill) and drill.ending is none
}

pub fn State.running_drill(self) -> Int? {
  @drills.all_with_key(it => it.stage, running).keys().first()
}

// `invariants` below is why it's always there.
pub fn State.floor_of(self, employee: SavedEmployee) -> Floor {
  @floors.get(employee.floor_id)?.shown() else panic("everyone has a floor")
}

pub const database = saved_state.Database<State>.new()

// Users sign in with an email address that they've shown is theirs. Their session is in a cookie.
pub const store_options: saved_state.Options = saved_state.Options {
  members: members.Options {
    token_transport: :cookie,
    names: :confirmed_emails,
    // So that an admin who leaves can be removed by another. Any admin can then demote or disable
    // the rest.
    top_role: Role.admin.rank(),
  },
}

pub State is saved_state.Stored {
  keeps_members = true
  keeps_jobs = true
  staff_role = Role.officer.rank()  // The lowest rank for an export that takes `Staff`.

  // This runs after every change, whichever mutation or job made it. If a rule is broken,
  // nothing is saved. Each `proved require` shows that no mutation breaks its rule.
  fn rules(before: State, after: State, edit tx: saved_state.Tx) {
    // A new table won't compile until it's listed here. Give it a rule, or write `name: _`.
    State {
      names,
      points: _,
      floors: _,
      employees: _,
      away: _,
      drills: _,
      roll: _,
      posts: _,
      sightings,
      hearsay,
      follow_ups: _,
    } = after

    is_officer = roles.is_officer(tx.role)

    only_own_name = names.all_changes(before.names, (member_id, _, _) => member_id == tx.user_id)
    tx.guard_rule("only an officer can set someone else's name", only_own_name or is_officer)

    kept_building = tx.keeps_rule(
      "only an officer changes the building",
      is_officer or rules.same_building(before, after),
    )
    proved require kept_building

    kept_away = tx.keeps_rule(
      "only an officer changes the away list",
      is_officer or rules.same_away_list(before, after),
    )
    proved require kept_away

    kept_out_of_drills = tx.keeps_rule(
      "a change to the away list changes no drill",
      rules.same_away_list(before, after) or rules.same_records(before, after),
    )
    proved require kept_out_of_drills

    kept_in_charge = tx.keeps_rule(
      "only an officer starts or ends a drill",
      is_officer or rules.same_drills(before, after),
    )
    proved require kept_in_charge

    kept_one_drill = tx.keeps_rule(
      "only one drill is under way at a time",
      rules.one_drill_at_a_time(before, after),
    )
    proved require kept_one_drill

    kept_drills = tx.keeps_rule(
      "a drill ends once, and is never edited or removed",
      rules.drills_only_end(before, after),
    )
    proved require kept_drills

    kept_rolls = tx.keeps_rule(
      "nobody leaves a roll, or joins one after its drill",
      rules.rolls_only_grow(before, after),
    )
    proved require kept_rolls

    kept_posts =
      tx.keeps_rule("wardens choose their own posts", rules.own_posts(before, after, tx.user_id))
    proved require kept_posts

    kept_in_time = tx.keeps_rule(
      "statements only change while their drill is under way",
      rules.in_running_drill(before.sightings, sightings, after)
        and rules.in_running_drill(before.hearsay, hearsay, after),
    )
    proved require kept_in_time

    kept_in_view = tx.keeps_rule(
      "a statement is saved where its drill's roll will find it",
      rules.about_someone_on_roll(before.sightings, sightings, after)
        and rules.about_someone_on_roll(before.hearsay, hearsay, after)
        and rules.hearsay_owned_by_its_drill(before, after),
    )
    proved require kept_in_view

    kept_signed = tx.keeps_rule(
      "a new statement has its own warden's name and the present time",
      rules.signed(before.sightings, sightings, tx.user_id, tx.now)
        and rules.signed(before.hearsay, hearsay, tx.user_id, tx.now),
    )
    proved require kept_signed

    kept_at_post = tx.keeps_rule(
      "a new tick has one of its drill's assembly points, and a warden who has a post",
      rules.ticked_at_a_point(before, after),
    )
    proved require kept_at_post

    kept_heard = tx.keeps_rule(
      "a new tick only clears hearsay that's already on record",
      rules.heard_before_ticking(before, after),
    )
    proved require kept_heard

    kept_on_record = tx.keeps_rule(
      "a statement can only be taken back, by its warden or an officer",
      rules.only_withdrawn(before.sightings, sightings, tx.user_id, is_officer)
        and rules.only_withdrawn(before.hearsay, hearsay, tx.user_id, is_officer),
    )
    proved require kept_on_record

    kept_apart = tx.keeps_rule(
      "hearsay never adds or removes a sighting",
      rules.hearsay_stays_apart(before, after),
    )
    proved require kept_apart

    kept_follow_ups = tx.keeps_rule(
      "only an officer follows up hearsay",
      is_officer or rules.same_follow_ups(before, after),
    )
    proved require kept_follow_ups

    kept_findings = tx.keeps_rule(
      "a finding is about a finished drill's hearsay, and has its own officer's name",
      rules.followed_up_afterward(before, after, tx.user_id),
    )
    proved require kept_findings
  }

  fn invariants(before: State, after: State, edit checks: saved_state.Checks) {
    State { floors, employees, away, .. } = after
    has_floor = employees.all_new_values(before.employees, it => it.floor_id, id => floors.has(id))
      and floors.all_changes(before.floors, (id, _, _) => {
        floors.has(id) or employees.count_by(it => it.floor, id) == 0
      })

    kept_floors = checks.keeps_rule("everyone on the staff list has a floor", has_floor)
    proved require kept_floors

    has_person = away.all_changes(before.away, (key, _, entry) => {
      entry is none or employees.has(key.0)
    })
      and employees.all_changes(before.employees, (id, _, _) => {
        employees.has(id) or away.count_under(id) == 0
      })

    kept_people = checks.keeps_rule("an away entry is about someone on the staff list", has_person)
    proved require kept_people
  }
}
