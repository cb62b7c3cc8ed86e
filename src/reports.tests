import test_tabs { css }
import server/scenarios { TestClient, kill, start, wait }
import ./drills { end_drill, open_office, start_drill }
import ./employees { cells }
import ./hearsay { hear }
import ./main { play }
import ./sightings { see, sound_alarm }

with scenarios, test_tabs

// Runs a drill in which Ada, Bea and Cal are seen, and Dan and Eve are only reported. Bea is
// wrongly said to be at home. Returns the officer and a warden.
pub fn run_drill() -> (TestClient, TestClient) {
  (officer, ann, bo) = sound_alarm()
  wait(30s)
  hear(ann, "Bea", :at_home)
  hear(ann, "Cal", :at_point("Car park"), source: "Ada")
  wait(30s)
  see(ann, "Ada")
  see(bo, "Cal")
  hear(bo, "Dan", :off_sick)
  wait(1m)
  hear(bo, "Eve", :on_leave)
  wait(90s)
  see(bo, "Bea")
  wait(1m)
  see(bo, "Ada")
  end_drill(officer)
  (officer, ann)
}

test "the report gives each floor's times, and draws them to scale" {
  play(() => {
    tab = run_drill().0.open_tab("/reports/1")
    expect tab.texts(css(".totals .figure")) == ["0", "2", "3"]
    expect tab.has_text(css(".floor-times"), "The whole building took 3:30.")
    expect cells(tab, ".floor-times td:not(.timeline-cell)")
      == ["First", "1:00", "2:00", "Ground", "3:30", "3:30"]

    // The timeline runs to 4:00, and the first floor has Eve at 2:00, and Cal and Dan at 1:00.
    expect tab.has_text(css(".floor-times"), "From the alarm to 4:00")
    for (mark, attribute, place) in [
      ("rect", "width", "50."),
      ("circle.is-seen", "cx", "25."),
      ("rect + circle.is-reported", "cx", "50."),
    ] {
      drawn = tab.attribute(css(".floor-times tr:first-child {mark}"), attribute) else ""
      expect drawn.starts_with(place)
    }
  })
}

test "ending a drill opens its report, where a floor with someone missing has no time" {
  play(() => {
    (officer, ann, _) = sound_alarm()
    wait(45s)
    see(ann, "Ada")
    tab = officer.open_tab("/")
    tab.click("End the drill")
    tab.click("End it")
    expect tab.address() == "/reports/1"
    expect cells(tab, ".floor-times td:not(.timeline-cell)")
      == ["First", "Nobody seen", "Never: 3 missing", "Ground", "0:45", "Never: 1 missing"]
  })
}

test "the log has each finished drill, newest first, after a restart too" {
  play(() => {
    officer = run_drill().0
    start_drill(officer)
    wait(10s)
    end_drill(officer)
    start_drill(officer)
    kill()
    start([])
    tab = officer.open_tab("/reports")
    expect cells(tab, "td:not(:nth-child(2))")
      == ["Drill 2", "0:10", "0", "0", "5", "Drill 1", "4:30", "3", "2", "0"]
    tab.click("Drill 1")
    expect tab.texts(css(".is-seen .name")) == ["Cal", "Ada", "Bea"]
  })
}

test "there's no report before a drill has ended" {
  play(() => {
    officer = open_office()
    start_drill(officer)
    expect officer.open_tab("/reports").is_visible("Each drill's report appears here when it ends.")
    expect officer.open_tab("/reports/1")
      .is_visible("That drill is still under way, so it has no report yet.")
    expect officer.open_tab("/reports/2").is_visible("There's no such drill.")
  })
}

test "a warden can't look back at a drill" {
  play(() => {
    warden = run_drill().1
    expect warden.open_tab("/reports/1")
      .is_visible("Only a safety officer can look back at a drill.")
    expect warden.send(Server.reports.list()) fails e and e.kind is :forbidden
  })
}
