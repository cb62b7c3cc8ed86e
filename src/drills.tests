import tasks
import test_tabs
import server/scenarios
import ./employees
import ./main { play }
import ./people
import ./points
import ./reports
import ./helpers/accounts { invited, signed_in }
import ./helpers/offices { five_person_office }
import ./helpers/roll_calls { current_roll, occupant }
import ./helpers/running_drills { end_drill, start_drill }

with scenarios

test "a drill needs an assembly point and someone to look for" {
  play(() => {
    officer = signed_in("admin")
    expect start_drill(officer) fails e and e.message == "Add an assembly point first."
    officer.send(Server.points.add("Green"))
    expect start_drill(officer) fails e and e.message == "Add people to the staff list first."
  })
}

test "of three officers who start a drill at once, one succeeds" {
  play(() => {
    officers = [five_person_office(), signed_in("admin"), signed_in("admin")]
    replies = tasks.map_index(3, i => officers[i].post_call(Server.drills.start("")))
    expect replies.count(it => it.status() == 200) == 1
    expect replies.count(it => it.contains("A drill is already under way.")) == 2
  })
}

test "a warden can follow a drill, but can't start or end one" {
  play(() => {
    (officer, ann) = (five_person_office(), invited("ann"))
    expect start_drill(ann) fails e and e.kind is :forbidden
    start_drill(officer)
    expect current_roll(ann).people.size == 5
    expect end_drill(ann) fails e and e.kind is :forbidden
    end_drill(officer)
    expect ann.send(Server.drills.current()) is none
  })
}

// The other tests' officer is the admin.
test "an officer who isn't an admin invites a warden, runs a drill and reads its report" {
  play(() => {
    (_, olga) = (five_person_office(), invited("olga", :officer))
    olga.send(Server.people.invite("ann", "ann@example.com", :warden))
    olga.send(Server.points.add("Pub"))
    start_drill(olga)
    expect occupant(olga, "Eve").phone == "555 0105"
    end_drill(olga)
    expect olga.send(Server.reports.one(1)).started_by == "olga"
  })
}

test "a change to the staff list waits for the next drill" {
  play(() => {
    officer = five_person_office()
    start_drill(officer)
    leavers = officer.send(Server.employees.list()).filter(it => it.details.department == "Legal")
    officer.send(Server.employees.remove(calls.Seen.of(leavers)))
    expect current_roll(officer).people.size == 5
    end_drill(officer)
    start_drill(officer)
    expect current_roll(officer).people.map(it => it.name) == ["Ada", "Bea", "Cal"]
  })
}

test "ending an earlier drill again doesn't end this one" {
  play(() => {
    officer = five_person_office()
    start_drill(officer)
    everyone = current_roll(officer).people.map(it => it.id)
    end_drill(officer)
    start_drill(officer)
    expect officer.send(Server.drills.finish(1, everyone)) fails e
      and e.message.contains("Drill 1 has ended")
    expect current_roll(officer).number == 2
  })
}

test "a floor that's renamed keeps its old name in a drill that has started" with test_tabs {
  play(() => {
    officer = five_person_office()
    start_drill(officer)
    tab = officer.open_tab("/building")
    tab.click("Edit First")
    tab.type("Its name", "ground")
    tab.click("Save")
    expect tab.is_visible("There's already a floor with that name.")
    tab.type("Its name", "Loft")
    tab.click("Save")
    expect occupant(officer, "Eve").floor.name == "First"
    end_drill(officer)
    start_drill(officer)
    expect occupant(officer, "Eve").floor.name == "Loft"
  })
}
