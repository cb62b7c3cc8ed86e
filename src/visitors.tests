import tasks
import test_tabs { css }
import server/scenarios
import ./main { play }
import ./helpers/offices { add_floor }
import ./helpers/roll_calls { current_roll }
import ./helpers/running_drills { end_drill, five_person_drill, start_drill }

with scenarios

test "a warden adds a visitor, who goes last in the list, and ticks them off" with test_tabs {
  play(() => {
    tab = five_person_drill().1.open_tab("/")
    tab.type("Find someone", "Abe")
    tab.click("Add a visitor")
    tab.type("Where were they?", "First")
    tab.click("Add to the roll")
    expect tab.is_visible("Visitor · First")
      and tab.is_visible("0 seen · 0 reported · 6 unaccounted for")
    tab.click("I see Abe")
    tab.click("Clear")
    expect tab.texts(css(".checklist strong")).last() == "Abe"
    expect tab.is_visible("1 seen · 0 reported · 5 unaccounted for")
  })
}

test "a visitor whom two wardens add at once is listed once, and only in that drill" {
  play(() => {
    (officer, ann, bo) = five_person_drill()
    (wardens, floors) = ([ann, bo], ["Ground", "First"])
    _ = tasks.map_index(2, i => wardens[i].post_call(Server.visitors.add(1, "Abe", floors[i])))
    expect current_roll(officer).people.size == 6
    end_drill(officer)
    start_drill(officer)
    expect officer.send(Server.visitors.add(1, "Val", "First")) fails e
      and e.message.contains("has ended")
    expect current_roll(officer).people.size == 5
  })
}

test "a visitor needs a name that nobody on the roll has, and one of the drill's floors" {
  play(() => {
    (officer, ann, _) = five_person_drill()
    _ = add_floor(officer, "Loft", 2)
    expect ann.send(Server.visitors.add(1, " ADA", "First")) fails e and e.field == "name"
    expect ann.send(Server.visitors.add(1, "Abe", "Loft")) fails e and e.field == "floor_name"
    ann.send(Server.visitors.add(1, "Abe", "First"))

    end_drill(officer)
    start_drill(officer)
    ann.send(Server.visitors.add(2, "Abe", "Loft"))
  })
}

test "a visitor isn't listed again because their name was pasted with another kind of space" {
  play(() => {
    (_, ann, bo) = five_person_drill()
    ann.send(Server.visitors.add(1, "Abe Lee", "First"))
    pasted = each("Abe\u{a0}Lee", "Abe\u{3000}Lee", "Abe \u{202f}Lee")
    expect bo.send(Server.visitors.add(1, pasted, "First")) fails e and e.field == "name"
  })
}
