// A report on paper.
import test_tabs { BrowserTab, css }
import server/scenarios { TestClient }
import ../share/story { Story }
import ./account { signed_in }
import ./drills { current_roll, end_drill, occupant, start_drill }
import ./employees { add_floor, hire }
import ./main { play }
import ./sightings { see }
import ./staff_import
import ./hearsay
import ./points

with scenarios, test_tabs

fn print_report(officer: TestClient) -> BrowserTab {
  tab = officer.open_tab("/reports/1")
  tab.set_printing(true)
  tab
}

// Starts a drill in which all 32 of the sample are said to be at home, though two of them are seen.
fn quiet_day() -> TestClient {
  officer = signed_in("admin")
  officer.send(Server.staff_import.load_sample())
  start_drill(officer)
  officer.send(Server.sightings.take_post(1, "North car park"))
  for person in current_roll(officer).people {
    officer.send(Server.hearsay.record(1, person.id, Story {
      whereabouts: :at_home,
      source: "Cal",
    }))
  }

  for name in ["Amara Okafor", "Anders Holm"] { see(officer, name) }
  officer
}

test "a printout has all 32 rows of hearsay, and no paging controls" {
  play(() => {
    officer = quiet_day()
    end_drill(officer)
    paper = print_report(officer)
    names = paper.texts(css(".hearsay-review strong"))
    expect paper.is_visible("2 wrong · 30 unchecked · 0 right")
    expect names.size == 32 and names.count(it => it == "Sam Taylor") == 2
    expect names[..2] == ["Amara Okafor", "Anders Holm"] and names.last() == "Zoë Laurent"
    expect paper.texts(css("main nav, main select")).is_empty()
  })
}

test "a printout leaves out only the hearsay that was taken back" {
  play(() => {
    officer = quiet_day()
    zoe = occupant(officer, "Zoë Laurent")
    officer.send(Server.hearsay.withdraw(1, zoe.id, zoe.hearsay[0].id))
    end_drill(officer)
    paper = print_report(officer)
    names = paper.texts(css(".hearsay-review strong"))
    expect paper.is_visible("2 wrong · 29 unchecked · 0 right")
    expect names.size == 31 and names.last() == "Yuki Mori"
    expect paper.has_text(css(".floor-times tr", showing: "Second floor"), "Never: 1 missing")
  })
}

// Starts a drill in a building that has Person 0 on Floor 0, Person 1 on Floor 1, and so on.
fn tower(floor_count: Int) -> TestClient {
  officer = signed_in("admin")
  officer.send(Server.points.add("Green"))
  for level in 0..floor_count {
    _ = hire(officer, "Person {level}", add_floor(officer, "Floor {level}", level))
  }

  start_drill(officer)
  officer.send(Server.sightings.take_post(1, "Green"))
  officer
}

fn floor_rows(paper: BrowserTab) -> List<Text> {
  paper.texts(css(".floor-times td:first-child strong"))
}

test "a printout has the times of all 30 floors" {
  play(() => {
    officer = tower(30)
    for level in 1..30 { see(officer, "Person {level}") }
    end_drill(officer)
    paper = print_report(officer)
    expect floor_rows(paper) == List.filled_by(30, i => "Floor {29 - i}")
    expect paper.has_text(css(".floor-times tr", showing: "Floor 0"), "Never: 1 missing")
  })
}
