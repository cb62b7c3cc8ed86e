import test_tabs { css }
import server/scenarios { TestClient, kill, start, wait }
import ./hearsay
import ./main { play }
import ./helpers/offices { five_person_office }
import ./helpers/roll_calls { hear, occupant, see }
import ./helpers/running_drills {
  end_drill, ended_five_person_drill, five_person_drill, start_drill,
}
import ./helpers/tabs { cells }

with scenarios, test_tabs

test "the report gives each floor's times, and draws them to scale" {
  play(() => {
    tab = ended_five_person_drill().0.open_tab("/reports/1")
    expect tab.texts(css(".totals .figure")) == ["0", "2", "3"]
    expect tab.has_text(css(".floor-times"), "The whole building took 3:30.")
    expect cells(tab, ".floor-times td:not(.timeline-cell)")
      == ["First", "1:00", "2:00", "Ground", "3:30", "3:30"]

    // The timeline runs to 4:00, and the first floor has Eve at 2:00, and Cal and Dan at 1:00.
    expect tab.has_text(css(".floor-times"), "From the alarm to 4:00")
    for (mark, attribute, place) in [
      ("rect", "width", "50."),
      ("circle.is-seen", "cx", "25."),
      ("rect + circle.is-reported", "cx", "50."),
    ] {
      drawn = tab.attribute(css(".floor-times tr:first-child {mark}"), attribute) else ""
      expect drawn.starts_with(place)
    }
  })
}

test "ending a drill opens its report, where a floor with someone missing has no time" {
  play(() => {
    (officer, ann, _) = five_person_drill()
    wait(45s)
    see(ann, "Ada")
    tab = officer.open_tab("/")
    tab.click("End the drill")
    tab.click("End it")
    expect tab.address() == "/reports/1"
    expect cells(tab, ".floor-times td:not(.timeline-cell)")
      == ["First", "Nobody seen", "Never: 3 missing", "Ground", "0:45", "Never: 1 missing"]
  })
}

test "the log has each finished drill, newest first, after a restart too" {
  play(() => {
    officer = ended_five_person_drill().0
    start_drill(officer)
    wait(10s)
    end_drill(officer)
    start_drill(officer)
    kill()
    start([])
    tab = officer.open_tab("/reports")
    expect cells(tab, "td:not(:nth-child(2))")
      == ["Drill 2", "0:10", "0", "0", "5", "Drill 1", "4:30", "3", "2", "0"]
    tab.click("Drill 1")
    expect tab.texts(css(".is-seen .name")) == ["Cal", "Ada", "Bea"]
  })
}

test "there's no report before a drill has ended" {
  play(() => {
    officer = five_person_office()
    start_drill(officer)
    expect officer.open_tab("/reports").is_visible("Each drill's report appears here when it ends.")
    expect officer.open_tab("/reports/1")
      .is_visible("That drill is still under way, so it has no report yet.")
    expect officer.open_tab("/reports/2").is_visible("There's no such drill.")
  })
}

test "a warden can't look back at a drill" {
  play(() => {
    warden = ended_five_person_drill().1
    expect warden.open_tab("/reports/1")
      .is_visible("Only a safety officer can look back at a drill.")
    expect warden.send(Server.reports.list()) fails e and e.kind is :forbidden
  })
}

test "wrong hearsay comes first, and an officer follows up what no tick settled" {
  play(() => {
    tab = ended_five_person_drill().0.open_tab("/reports/1")
    expect tab.is_visible("1 wrong · 2 unchecked · 1 right")
    expect tab.texts(css(".hearsay-review strong")) == ["Bea", "Dan", "Eve", "Cal"]
    expect tab.texts(css(".hearsay-review .badge"))
      == ["Proved wrong", "Unchecked", "Unchecked", "Proved right"]
    expect tab.texts(css(".grounds p"))
      == ["bo saw them at Car park at 3:30.", "bo saw them at Car park at 1:00."]

    tab.click("It was wrong about Eve")
    expect tab.is_visible("2 wrong · 1 unchecked · 1 right")
    tab.click("It was right about Dan")
    tab.click("Undo the finding about Eve")
    expect tab.is_visible("1 wrong · 1 unchecked · 2 right")
    tab.click("Download CSV")
    expect tab.downloads()[0].text().contains("Off sick, says Cal (right)")

    // Hearsay that turned out to be right still isn't a sighting.
    expect tab.texts(css(".totals .figure")) == ["0", "2", "3"]
  })
}

fn find_right(client: TestClient, report: Roll, name: Str) {
  person = report.people.first_where(it => it.name == name) else panic("not on the roll")
  client.send(
    Server.reports.follow_up(1, person.id, person.hearsay[0].id, Seen<Bool?>.of(none), true)
  )
}

test "a finding can't come from a warden, overrule a tick, or replace another unseen" {
  play(() => {
    (officer, warden) = ended_five_person_drill()
    report = officer.send(Server.reports.one(1))
    expect find_right(warden, report, "Dan") fails e and e.kind is :forbidden
    expect find_right(officer, report, "Bea") fails e and e.message.contains("already settled")
    find_right(officer, report, "Dan")
    expect find_right(officer, report, "Dan") fails e and e.code == "changed_elsewhere"
  })
}

test "hearsay that was taken back isn't held against anyone" {
  play(() => {
    (officer, ann, _) = five_person_drill()
    hear(ann, "Ada", :at_home)
    ada = occupant(ann, "Ada")
    ann.send(Server.hearsay.withdraw(1, ada.id, ada.hearsay[0].id))
    see(ann, "Ada")
    end_drill(officer)
    tab = officer.open_tab("/reports/1")
    expect tab.is_visible("There's no hearsay to check.")
    tab.click("Download CSV")
    expect not tab.downloads()[0].text().contains("says Cal")
  })
}

test "the spreadsheet has each person once, with all of their ticks and hearsay" {
  play(() => {
    tab = ended_five_person_drill().0.open_tab("/reports/1")
    tab.click("Download CSV")
    sheet = tab.downloads()[0].text()
    expect sheet.lines()[1..] == [
      `First,Cal,Sales,Seen,60,Car park by bo at 1:00,"At Car park, says Ada (right)",`,
      `First,Dan,Legal,Reported,,,"Off sick, says Cal (unchecked)",`,
      `First,Eve,Legal,Reported,,,"On leave, says Cal (unchecked)",`,
      `"Ground","Ada","Sales","Seen","60","Green by ann at 1:00; Car park by bo at 4:30","",""`,
      `Ground,Bea,Sales,Seen,210,Car park by bo at 3:30,"Working from home, says Cal (wrong)",`,
    ]
  })
}

test "the spreadsheet starts with the mark by which Excel knows that it's UTF-8" {
  play(() => {
    tab = ended_five_person_drill().0.open_tab("/reports/1")
    tab.click("Download CSV")
    expect tab.downloads()[0].body.starts_with("\u{feff}Floor,Name,")
  })
}
