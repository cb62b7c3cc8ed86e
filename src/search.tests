// What a warden's search of the roll finds, and an officer's of the staff list.
import test_tabs { BrowserTab, css }
import server/scenarios { TestClient }
import ../site/src/waiting/list_watcher { ListWatcher }
import ./main { play }
import ./points
import ./helpers/accounts { invited, signed_in }
import ./helpers/offices { add_floor, hire }
import ./helpers/running_drills { start_drill }
import ./helpers/tabs { Unmeasured }

with scenarios, test_tabs, ListWatcher = Unmeasured {}

fn zoe_and_pat() -> TestClient {
  officer = signed_in("admin")
  ground = add_floor(officer, "Ground", 0)
  _ = hire(officer, "Zoë Laurent", ground, department: "Legal")
  _ = hire(officer, "Pat O'Brien", ground, department: "Sales")
  officer.send(Server.points.add("Green"))
  start_drill(officer)
  officer
}

fn wardens_list() -> BrowserTab {
  _ = zoe_and_pat()
  tab = invited("ann").open_tab("/")
  tab.click("Green")
  tab
}

test "a warden's search needs each of its words, in any order, and ignores accents" {
  play(() => {
    tab = wardens_list()
    for (search, name) in [
      ("zoe", "Zoë Laurent"),
      ("legal laur", "Zoë Laurent"),
      ("o’brien", "Pat O'Brien"),
    ] {
      tab.type("Find someone", search)
      expect tab.texts(css(".checklist strong")) == [name]
    }

    tab.type("Find someone", "zoe sales")
    expect tab.count(css(".checklist li")) == 0
    expect tab.is_visible("Nobody on the roll matches that.")

    tab.click("Clear")
    for label in ["I see Zoë Laurent", "I see Pat O'Brien", "Hide 2 seen"] { tab.click(label) }
    expect tab.is_visible("Everyone has been seen.") and tab.is_visible("Show all")
  })
}

test "an officer's search for an away entry's person goes by their name alone" {
  play(() => {
    tab = zoe_and_pat().open_tab("/away")
    tab.click("Add an entry")
    tab.type("Who is away?", "laur zoe")
    expect tab.texts(css("[role=option]")) == ["Zoë Laurent"]
    tab.type("Who is away?", "legal")
    expect tab.texts(css("[role=option]")).is_empty()
    expect tab.is_visible("Nobody on the staff list matches that.")
  })
}
