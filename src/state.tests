// These tests break each rule in `State.rules` on purpose. The mutations never do, so nothing else
// would notice if a rule were weakened or removed.
import ../share/floor { Floor }
import ../share/helpers { away }
import ../share/occupant { Heard }
import ../share/story { Whereabouts }
import ../share/tally { Tally }
import ./access { Viewer }
import ./drill_rows { Ending }
import ./roll

const officer = Role.officer.rank()
const ada = Listing { name: "Ada", department: "", floor: Floor { name: "Ground", level: 0 } }

const started = Drill {
  scenario: "",
  started_at: Moment.epoch(),
  started_by: "olga",
  floors: [],
  points: ["Green", "Car park"],
}

const ended = Drill {
  ..started,
  ending: Ending { at: Moment.epoch(), tally: Tally { seen: 1, reported: 0, unaccounted: 0 } },
}

const on_green = Tick { point: "Green", heard: Heard { last_id: none } }
const anns_tick = Statement<Tick> { warden_id: "ann", at: Moment.epoch(), content: on_green }
const anns_mistake = Statement<Tick> { ..anns_tick, withdrawn_by: "ann" }

// Drill 1 has ended and drill 2 is under way. Ann has ticked Ada off on the green in both, and
// has heard about her. She has also taken a tick back. Ben is on the away list.
fn sample_state() -> State {
  var sample = State {}
  sample.floors.insert("ground", SavedFloor { name: "Ground", level: 0 })
  sample.employees.insert("ada", employee_on("ground"))
  sample.employees.insert("ben", employee_on("ground"))
  list_as_away(edit sample, "ben")
  sample.drills.insert(1, ended)
  sample.drills.insert(2, started)
  for number in 1..=2 {
    sample.roll.insert((number, "ada"), ada)
    sample.posts.insert((number, "ann"), "Green")
    sample.sightings.insert((number, "ada", "a"), anns_tick)
    add_hearsay(edit sample, number, id: "g")
  }

  sample.sightings.insert((2, "ada", "mistake"), anns_mistake)
  sample
}

fn employee_on(floor_id: Str) -> SavedEmployee {
  SavedEmployee { name: "Ada", department: "", floor_id, phone: Private("officers", "") }
}

fn list_as_away(edit db: State, person_id: Str) {
  db.away.put((person_id, "e"), Private("officers", away(:on_leave, "2027-01-04", "2027-01-08")))
}

// Returns whether the rules let `user_id` make this edit.
fn is_allowed(user_id: Str, role: Int = 0, make_edit: fn(edit State)) -> Bool {
  before = sample_state()
  var after = copy before, tx = saved_state.fake_tx(user_id, Moment.epoch(), role)
  make_edit(edit after)
  saved_state.run_rules(before, after, edit tx)
  tx.broken_rule is none
}

test "only an officer can set someone else's name" {
  expect is_allowed("ann", current => current.names.put("ann", "Ann"))
  expect not is_allowed("bo", current => current.names.put("ann", "Ann"))
  expect is_allowed("bo", officer, current => current.names.put("ann", "Ann"))
}

test "only an officer changes the building" {
  expect is_allowed("olga", officer, current => current.points.put("1", "Green"))
  expect not is_allowed("ann", current => current.points.put("1", "Green"))
  expect not is_allowed("ann", db => db.floors.put("roof", SavedFloor { name: "Roof", level: 9 }))
  expect not is_allowed("ann", db => db.employees.remove("ada"))
}

test "everyone on the staff list has a floor" {
  expect not is_allowed("olga", officer, db => db.employees.put("ada", employee_on("roof")))
  expect not is_allowed("olga", officer, db => db.floors.remove("ground"))
}

test "only an officer changes the away list" {
  expect is_allowed("olga", officer, db => list_as_away(edit db, "ada"))
  expect not is_allowed("ann", db => list_as_away(edit db, "ada"))
  expect not is_allowed("ann", db => db.away.remove(("ben", "e")))
}

test "an away entry is about someone on the staff list" {
  expect not is_allowed("olga", officer, db => list_as_away(edit db, "zed"))
  expect not is_allowed("olga", officer, db => db.employees.remove("ben"))
}

test "a change to the away list changes no drill" {
  (part, changes_list) = (each(0..6), each(false, true))
  is_saved = is_allowed("ann", officer, db => {
    if changes_list { list_as_away(edit db, "ada") }
    match part {
      0 => db.drills.put(2, ended)
      1 => db.roll.put((2, "twin"), ada)
      2 => db.posts.put((2, "ann"), "Car park")
      3 => withdraw_as(edit db, "ann")
      4 => add_hearsay(edit db, 2)
      else => db.follow_ups.put((1, "ada", "g"), FollowUp { officer_id: "ann", was_right: true })
    }
  })

  expect is_saved == not changes_list
}

test "only an officer starts or ends a drill" {
  expect is_allowed("olga", officer, db => db.drills.put(2, ended))
  expect not is_allowed("ann", db => db.drills.put(2, ended))
}

test "only one drill is under way at a time" {
  expect not is_allowed("olga", officer, db => db.drills.put(each(1, 3), started))
}

test "a drill ends once, and is never edited or removed" {
  expect not is_allowed("olga", officer, db => db.drills.remove(each(1, 2)))
  expect not is_allowed("olga", officer, db => db.drills.put(each(1, 2), Drill {
    ..ended,
    scenario: "Flood",
  }))

  recount = Ending { at: Moment.epoch(), tally: Tally { seen: 0, reported: 1, unaccounted: 0 } }
  expect not is_allowed("olga", officer, db => db.drills.put(1, Drill { ..ended, ending: recount }))
}

test "nobody leaves a roll, or joins one after its drill" {
  expect is_allowed("ann", db => db.roll.put((2, "twin"), ada))
  expect not is_allowed("olga", officer, db => db.roll.put((1, "twin"), ada))
  expect not is_allowed("olga", officer, db => db.roll.remove((each(1, 2), "ada")))
  expect not is_allowed("ann", db => db.roll.put((2, "ada"), Listing { ..ada, name: "Bea" }))
}

test "wardens choose their own posts" {
  expect is_allowed("ann", db => db.posts.put((2, "ann"), "Car park"))
  expect not is_allowed("bo", db => db.posts.put((2, each("ann", "cy")), "Car park"))
  expect not is_allowed("ann", db => db.posts.put((each(1, 3), "ann"), "Car park"))
}

test "statements only change while their drill is under way" {
  expect is_allowed("ann", db => db.sightings.put((2, "ada", "b"), anns_tick))
  expect not is_allowed("ann", db => db.sightings.put((each(1, 3), "ada", "b"), anns_tick))
  expect not is_allowed("ann", db => db.sightings.put((1, "ada", "a"), anns_mistake))
}

test "a new statement has its own warden's name and the present time" {
  expect not is_allowed("olga", officer, db => db.sightings.put((2, "ada", "b"), anns_tick))
  postdated = Statement<Tick> { ..anns_tick, at: Moment.epoch() + 1s }
  expect not is_allowed("ann", db => db.sightings.put((2, "ada", "b"), postdated))
}

test "a new tick has one of its drill's assembly points, and a warden who has a post" {
  elsewhere = Statement<Tick> { ..anns_tick, content: Tick { ..on_green, point: "Car park" } }
  expect is_allowed("ann", db => db.sightings.put((2, "ada", "b"), elsewhere))
  nowhere = Statement<Tick> { ..anns_tick, content: Tick { ..on_green, point: "Pub" } }
  expect not is_allowed("ann", db => db.sightings.put((2, "ada", "b"), nowhere))
  unposted = Statement<Tick> { ..anns_tick, warden_id: "bo" }
  expect not is_allowed("bo", db => db.sightings.put((2, "ada", "b"), unposted))
}

fn tick_with(heard: Heard?) -> Statement<Tick> {
  Statement<Tick> { ..anns_tick, content: Tick { ..on_green, heard } }
}

test "a new tick only clears hearsay that's already on record" {
  key: StatementKey = (2, "ada", "b")
  expect is_allowed("ann", db => db.sightings.put(key, tick_with(Heard { last_id: "g" })))
  expect not is_allowed("ann", db => db.sightings.put(key, tick_with(Heard { last_id: "z" })))
  expect not is_allowed("ann", db => db.sightings.put(key, tick_with(none)))
}

fn withdraw_as(edit db: State, user_id: Str, point: PlaceName = "Green") {
  db.sightings.put((2, "ada", "a"), Statement<Tick> {
    ..anns_tick,
    content: Tick { ..on_green, point },
    withdrawn_by: user_id,
  })
}

test "a statement can only be taken back, by its warden or an officer" {
  expect is_allowed("ann", db => withdraw_as(edit db, "ann"))
  expect is_allowed("olga", officer, db => withdraw_as(edit db, "olga"))
  expect not is_allowed("bo", db => withdraw_as(edit db, each("ann", "bo")))
  expect not is_allowed("ann", db => withdraw_as(edit db, "ann", point: "Car park"))
  expect not is_allowed("olga", officer, db => db.sightings.remove((2, "ada", "a")))
}

test "what has been taken back stays so, in the same name" {
  expect not is_allowed("ann", db => db.sightings.put((2, "ada", "mistake"), anns_tick))
  by_olga = Statement<Tick> { ..anns_tick, withdrawn_by: "olga" }
  expect not is_allowed("olga", officer, db => db.sightings.put((2, "ada", "mistake"), by_olga))
}

fn add_hearsay(
  edit db: State,
  number: Int,
  person_id: Str = "ada",
  id: Str = "h",
  owner: Text? = none,
  whereabouts: Whereabouts = :at_home,
) {
  content = Private(owner else "drill {number}", Story { whereabouts, source: "Cal" })
  said = Statement<Private<Story>> { warden_id: "ann", at: Moment.epoch(), content }
  db.hearsay.put((number, person_id, id), said)
}

test "the rules for statements cover hearsay" {
  expect is_allowed("ann", db => add_hearsay(edit db, 2))
  expect not is_allowed("ann", db => add_hearsay(edit db, 1))
  expect not is_allowed("bo", db => add_hearsay(edit db, 2))
  expect not is_allowed("olga", officer, db => db.hearsay.remove((each(1, 2), "ada", "g")))
}

test "a statement is saved where its drill's roll will find it" {
  expect not is_allowed("ann", db => db.sightings.put((2, "nobody", "b"), anns_tick))
  expect not is_allowed("ann", db => add_hearsay(edit db, 2, person_id: "nobody"))
  expect not is_allowed("ann", db => add_hearsay(edit db, 2, owner: "drill 1"))
}

test "hearsay never adds or removes a sighting" {
  expect not is_allowed("ann", db => {
    add_hearsay(edit db, 2)
    if each(true, false) {
      withdraw_as(edit db, "ann")
    } else {
      db.sightings.put((2, "ada", "b"), anns_tick)
    }
  })
}

test "only an officer follows up hearsay" {
  found = FollowUp { officer_id: "olga", was_right: true }
  expect is_allowed("olga", officer, db => db.follow_ups.put((1, "ada", "g"), found))
  expect not is_allowed("ann", db => db.follow_ups.put((1, "ada", "g"), found))
}

test "a finding is about a finished drill's hearsay, and has its own officer's name" {
  found = FollowUp { officer_id: "ann", was_right: true }
  expect not is_allowed("olga", officer, db => db.follow_ups.put((1, "ada", "g"), found))
  expect not is_allowed("ann", officer, db => db.follow_ups.put((1, "ada", "h"), found))
  expect not is_allowed("ann", officer, db => db.follow_ups.put((2, "ada", "g"), found))
}

test "a new statement can't arrive already taken back, in someone else's name" {
  by_olga = Statement<Tick> { ..anns_tick, withdrawn_by: "olga" }
  expect not is_allowed("ann", db => db.sightings.put((2, "ada", "b"), by_olga))
}

test "a tick that was saved with only its point goes by the order of recording" {
  (hearsay_id, is_warned_of) = each(("1", false), ("3", true))
  var db = sample_state()
  db.sightings.put((2, "ada", "2"), Statement<Tick> { ..anns_tick, content: Tick.upgrade("Green") })
  add_hearsay(edit db, 2, id: hearsay_id, whereabouts: :inside)
  people = roll.occupants(db, access.reading(db, Viewer { id: "olga", rank: officer }, 2))
  expect people[0].may_have_gone_back_in() == is_warned_of
}
