import calls { Seen }
import uuid
import server/access_test { Customer }
import server/scenarios { TestClient, anonymous }
import server/two_worlds
import ../share/helpers { away }
import ./away_import
import ./away_list
import ./drills
import ./employees
import ./hearsay
import ./main { play }
import ./people
import ./sightings
import ./staff_import
import ./visitors
import ./helpers/accounts { account_id, end_session, invited, signed_in }
import ./helpers/offices { add_floor, five_person_office, hire }
import ./helpers/roll_calls { from_cal, nothing_heard, occupant }
import ./helpers/running_drills { end_drill, five_person_drill, start_drill }

// This fails if a warden can use what's only for officers, or a stranger can use anything. It finds
// each export by itself.
test "each route keeps users apart" with scenarios {
  set_time_limit(5m)
  access_test.run(play, set_up_users, [
    :shared("/_calls/account/join"),
    :shared("/_calls/reset/*"),
    :shared("/_calls/drills/current /_calls/sightings/* /_calls/hearsay/* /_calls/visitors/add"),
  ])
}

// The test above lets a `:shared` route send anything. This one plays a scene twice, changing only
// a secret, and fails if any route then sends an outsider something different.
test "only officers can tell what a warden's email address is" with scenarios {
  set_time_limit(5m)
  two_worlds.run(play, worlds => {
    (admin, bo) = (signed_in("admin"), invited("bo"))
    _ = worlds.secretly_either(
      owner: admin,
      outsiders: [bo, anonymous()],
      () => admin.post_call(Server.people.invite("Ann", "ann@example.com", :warden)),
      () => admin.post_call(Server.people.invite("Ann", "amy@example.com", :warden)),
    )

    for outsider in [copy bo, anonymous()] {
      expect outsider.send(
        Server.sightings.tick(1, "ada", "Green", nothing_heard, uuid.nil)
      ) fails _
    }

    try_officers_calls(bo)
  })
}

test "only officers can tell what a phone number is, even during a drill" with scenarios {
  set_time_limit(5m)
  two_worlds.run(play, worlds => {
    (officer, bo) = (five_person_office(), invited("bo"))
    _ = worlds.secretly_either(
      owner: officer,
      outsiders: [bo, anonymous()],
      () => officer.post_call(Server.staff_import.add_rows("Flo,Ground,Sales,555 0111")),
      () => officer.post_call(Server.staff_import.add_rows("Flo,Ground,Sales,555 0222")),
    )

    start_drill(officer)
    try_wardens_calls(bo, 1, "Flo")
    try_officers_calls(bo)
  })
}

test "a warden can't tell what was said in an earlier drill" with scenarios {
  set_time_limit(5m)
  two_worlds.run(play, worlds => {
    (officer, _, bo) = five_person_drill()
    ada = occupant(officer, "Ada").id
    _ = worlds.secretly_either(
      owner: officer,
      outsiders: [bo, anonymous()],
      () => officer.post_call(Server.hearsay.record(1, ada, from_cal(:off_sick))),
      () => officer.post_call(Server.hearsay.record(1, ada, from_cal(:on_leave))),
    )

    end_drill(officer)
    start_drill(officer)
    try_wardens_calls(bo, 2, "Ada")
    for outsider in [copy bo, anonymous()] {
      expect outsider.send(Server.sightings.tick(1, ada, "Green", nothing_heard)) fails _
    }

    try_officers_calls(bo)
  })
}

test "a warden can't tell an away entry's reason or dates, even during a drill" with scenarios {
  set_time_limit(5m)
  two_worlds.run(play, worlds => {
    (officer, bo) = (five_person_office(), invited("bo"))
    (sick, at_home) =
      ("Ada,Off sick,2027-03-01,2027-03-01", "Ada,Working from home,2027-01-04,2027-06-30,Mon")
    _ = worlds.secretly_either(
      owner: officer,
      outsiders: [bo, anonymous()],
      () => officer.post_call(Server.away_import.add_rows(sick)),
      () => officer.post_call(Server.away_import.add_rows(at_home)),
    )

    _ = officer.send(Server.drills.start("", "UTC"))
    ada = occupant(bo, "Ada")
    expect bo.send(Server.hearsay.withdraw(1, ada.id, ada.hearsay[0].id)) fails _
    try_wardens_calls(bo, 1, "Ada")
    try_officers_calls(bo)
  })
}

// two_worlds can't make up a call whose drill and person have to agree, so it would miss a secret
// in one of these replies or refusals.
fn try_wardens_calls(warden: TestClient, number: Int, name: Str) {
  id = occupant(warden, name).id
  expect warden.send(Server.sightings.tick(number, id, "Green", nothing_heard)) fails _
  expect warden.send(Server.sightings.take_post(number, "Pub")) fails _
  expect warden.send(Server.hearsay.record(number, id, from_cal(:at_point("Pub")))) fails _
  expect warden.send(Server.visitors.add(number, name, "Ground")) fails _

  warden.send(Server.sightings.take_post(number, "Green"))
  warden.send(Server.sightings.tick(number, id, "Green", nothing_heard))
  warden.send(Server.hearsay.record(number, id, from_cal(:at_home)))
  person = occupant(warden, name)
  warden.send(Server.sightings.withdraw(number, id, person.sightings[0].id))
  warden.send(Server.hearsay.withdraw(number, id, person.hearsay[person.hearsay.size - 1].id))
}

// Sends the calls that two_worlds can't make up by itself.
fn try_officers_calls(warden: TestClient) {
  for outsider in [copy warden, anonymous()] {
    expect outsider.send(Server.staff_import.load_sample()) fails _
    expect outsider.send(Server.drills.start("")) fails _
    expect outsider.send(Server.drills.finish(1, [])) fails _
    expect outsider.send(Server.staff_import.add_rows("Flo,Ground,Sales,555 0111")) fails _
    expect outsider.send(Server.away_import.add_rows("Ada,On leave,2027-01-04,2027-01-08")) fails _
    expect outsider.send(Server.employees.remove(Seen.of(List<employees.Employee>()))) fails _
  }
}

// List what a lower role may use after `except`, so that a route that's added later is refused too.
const only_for_officers = """
  /_calls/* except /_calls/account/* /_calls/reset/* /_calls/session /_calls/sign_out
  /_calls/drills/clock /_calls/drills/current /_calls/sightings/* /_calls/hearsay/*
  /_calls/visitors/add
  """

const only_for_admins = """
  /_calls/people/* except /_calls/people/list /_calls/people/invite /_calls/people/withdraw
  /_calls/people/set_disabled
  """

// This is called for each of two users, on one server. If the test can't make an export work, it
// prints a line to add here.
fn set_up_users(name: Str) -> Customer {
  (user, signed_out, admin) = (invited(name), invited("old-{name}"), signed_in("admin"))
  end_session(signed_out)
  (clerk, leaver) = (invited("clerk-{name}", :officer), invited("left-{name}", :officer))
  leaver_id = account_id(admin, "left-{name}")
  employee_id = hire(clerk, name, add_floor(clerk, name, 0))
  fridays = away(:at_home, "2027-01-04", "2027-06-30", [:friday])
  _ = clerk.send(Server.away_list.add(employee_id, fridays))
  _ = clerk.send(Server.away_import.add_rows("{name},On leave,2027-01-04,2027-01-08"))
  Customer {
    people: [user],
    staff: [copy admin, copy clerk],  // They may see every user's data.
    staff_only: [only_for_officers],
    refused: [(signed_out, "/_calls/account/my_name"), (clerk, only_for_admins)],
    leavers: [(leaver, admin.new_call(Server.people.set_disabled(leaver_id, true)))],
  }
}
