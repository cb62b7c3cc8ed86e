import test_tabs { css }
import server/scenarios
import ./floors
import ./main { play }
import ./helpers/accounts { signed_in }
import ./helpers/offices { add_floor, hire }
import ./helpers/tabs { cells }

test "floors are listed from the top, and only an empty one can be removed"
    with scenarios, test_tabs {
  play(() => {
    officer = signed_in("admin")
    ground = add_floor(officer, "Ground", 0)
    _ = hire(officer, "Ada", ground)
    tab = officer.open_tab("/building")
    for (name, level) in [("Cellar", "-1"), ("Attic", "10"), ("attic", "2")] {
      tab.type("New floor", name)
      tab.type("Level", level)
      tab.click("Add floor")
    }

    expect tab.is_visible("There's already a floor with that name.")
    expect tab.texts(css(".floors li p")) == ["Attic", "Ground", "Cellar"]
    expect tab.texts(css(".floors li small")) == ["0 people", "1 person", "0 people"]
    tab.click("Remove Attic")
    expect tab.texts(css(".floors li p")) == ["Ground", "Cellar"]
    expect officer.send(Server.floors.remove(ground)) fails e and e.message.contains("still work")
  })
}

test "an employee needs a floor, and a label that wardens can tell from the others" with scenarios {
  play(() => {
    officer = signed_in("admin")
    ground = add_floor(officer, "Ground", 0)
    _ = hire(officer, "Ada", ground)
    expect hire(officer, "Bea", "nowhere") fails e and e.field == "floor_id"
    expect hire(officer, "ada ", ground) fails e and e.message.contains("Add an initial")
    _ = hire(officer, "Ada", ground, department: "Legal")
  })
}

test "an edit can't make two people alike, but can leave someone's own label as it is"
    with scenarios {
  play(() => {
    officer = signed_in("admin")
    ground = add_floor(officer, "Ground", 0)
    (id, _) = (hire(officer, "Ada", ground), hire(officer, "Bea", ground))
    was = officer.send(Server.employees.list())[0].details
    renaming = Server.employees.update(id, Edit.of(was, Details { ..was, name: "bea" }))
    expect officer.send(renaming) fails e and e.message.contains("Add an initial")
    _ = officer.send(Server.employees.update(id, Edit.of(was, Details { ..was, phone: "555" })))
  })
}

test "a screen that's behind can't undo a move, or remove someone who has changed" with scenarios {
  play(() => {
    officer = signed_in("admin")
    (ground, first) = (add_floor(officer, "Ground", 0), add_floor(officer, "First", 1))
    id = hire(officer, "Ada", ground)
    shown = officer.send(Server.employees.list())
    was = shown[0].details
    _ = officer.send(Server.employees.update(id, Edit.of(was, Details { ..was, floor_id: first })))

    late_edit = Server.employees.update(id, Edit.of(was, Details { ..was, phone: "555" }))
    expect officer.send(late_edit) fails e and e.code == "changed_elsewhere"
    expect officer.send(Server.employees.remove(Seen.of(shown))) fails e
      and e.code == "changed_elsewhere"
    expect officer.send(Server.employees.list())[0].details.floor_id == first
  })
}

test "an officer adds someone, moves them and removes another" with scenarios, test_tabs {
  play(() => {
    officer = signed_in("admin")
    _ = add_floor(officer, "First", 1)
    _ = hire(officer, "Zed", add_floor(officer, "Ground", 0))
    tab = officer.open_tab("/staff")
    tab.click("Add someone")
    tab.type("Their name", "Ada")
    tab.type("Their floor", "Ground")
    tab.type("Their department", "Legal")
    tab.type("Their phone, for officers only", "555 0100")
    tab.click("Add")
    expect tab.is_visible("2 people will be on the next drill's roll.")

    tab.click("Edit Ada")
    tab.type("Their floor", "First")
    tab.click("Save")
    tab.click("Select Zed")
    tab.click("Remove 1 person")
    tab.click("Remove")
    expect cells(tab, "tbody td") == ["Ada", "Legal", "First", "555 0100"]
  })
}

test "several people are removed at once" with scenarios, test_tabs {
  play(() => {
    officer = signed_in("admin")
    ground = add_floor(officer, "Ground", 0)
    for name in ["Ada", "Bea", "Cal"] { _ = hire(officer, name, ground) }
    tab = officer.open_tab("/staff")
    tab.click("Select Ada")
    tab.click("Select Cal")
    tab.click("Remove 2 people")
    tab.click("Remove")
    expect cells(tab, "tbody td") == ["Bea", "Sales", "Ground"]
  })
}
