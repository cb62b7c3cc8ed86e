// What the screens about a drill show of the away list.
import test_tabs { BrowserTab, css }
import server/scenarios { wait }
import ../share/helpers { away }
import ./main { play }
import ./sightings
import ./helpers/accounts { invited }
import ./helpers/away_entries { fridays_rows, list_away, paste }
import ./helpers/offices { friday_office, set_clock }
import ./helpers/roll_calls { hear, reported, see, take_back_hearsay }
import ./helpers/running_drills { end_drill, friday_drill_with_two_away, start_with_list }
import ./helpers/tabs { cells, open_in_zone }

with scenarios, test_tabs

test "the start screen counts who is away, and uses the list unless that's switched off" {
  is_on = each(true, false)
  play(() => {
    olga = friday_office()
    _ = paste(olga, fridays_rows)
    tab = olga.open_tab("/")
    expect tab.is_visible("2 people are away today.") and tab.is_checked("Use the away list")
    if not is_on { tab.click("Use the away list") }
    tab.click("Start a drill")
    expect tab.texts(css(".totals .figure"))
      == if is_on { ["2", "2", "0"] } else { ["4", "0", "0"] }

    end_drill(olga)
    wait(3s)
    expect tab.is_checked("Use the away list")
  })
}

test "the day is the browser's at the alarm, even if its screen was opened before midnight" {
  (zone, name) = each(("Europe/London", "Ada"), ("Europe/Berlin", "Ben"))
  play(() => {
    olga = friday_office()
    list_away(olga, "Ada", away(:on_leave, "2027-01-08", "2027-01-08"))
    list_away(olga, "Ben", away(:on_leave, "2027-01-09", "2027-01-09"))
    set_clock(olga, "2027-01-08T22:50:00Z")
    tab = open_in_zone(olga, zone, "/")
    expect tab.is_visible("1 person is away today.")

    // The screen gets no chance to learn that the day has changed.
    set_clock(olga, "2027-01-08T23:30:00Z")
    tab.click("Start a drill")
    expect reported(olga) == [name]
  })
}

test "a browser whose time zone is unknown can start a drill, with the list off" {
  play(() => {
    olga = friday_office()
    _ = paste(olga, fridays_rows)
    tab = open_in_zone(olga, "SystemV/EST5", "/")  // Chromium has this zone, and the server hasn't.
    tab.click("Start a drill")
    expect tab.has_text(css(".form-error"), "The away list can't be used from this browser")
    tab.click("Use the away list")
    tab.click("Start a drill")
    expect tab.texts(css(".totals .figure")) == ["4", "0", "0"]
  })
}

test "an officer reads the reason, and a warden only that they're listed" {
  play(() => {
    (olga, ann) = friday_drill_with_two_away()
    board = olga.open_tab("/")
    expect board.texts(css(".is-reported .person small"))
      == ["Off sick, from the away list", "Working from home, from the away list"]

    phone = ann.open_tab("/")
    expect phone.texts(css(".checklist strong")) == ["Ada", "Ben", "Cy", "Dee"]
    expect cells(phone, ".checklist .evidence") == ["Listed as away", "Listed as away"]
    phone.click("More about Ada")
    expect phone.texts(css(".statements p")) == ["Listed as away"]
    expect phone.count(css(".statements button")) == 0
    for secret in ["off_sick", "at_home", "2027-06-30"] {
      expect not phone.received_text().contains(secret)
    }

    board.click(css(".person", showing: "Ada"))
    expect board.is_visible("olga · 0:00 after the alarm")
    board.click("Take back: Off sick, from the away list")
    expect reported(ann) == ["Ben"]
  })
}

// How many are reported, and what's said about the away list.
fn standing(tab: BrowserTab) -> List<Text> {
  tab.texts(css(".totals .is-reported .figure, .list-alone"))
}

fn verdicts(report: BrowserTab) -> List<Text> { report.texts(css(".hearsay-review hgroup p")) }

test "the board, the question and the report count who rests on the list, which can be wrong" {
  play(() => {
    (olga, ann) = friday_drill_with_two_away()
    tab = olga.open_tab("/")
    expect standing(tab) == ["2", "2 are reported by the away list alone."]
    wait(40s)
    see(ann, "Cy")
    see(ann, "Dee")
    wait(20s)
    see(ann, "Ada")
    wait(2s)
    tab.click("End the drill")
    expect tab.has_text(css("dialog"), "1 only by hearsay. 1 is reported by the away list alone.")
    tab.click("End it")

    for is_on_paper in [true, false] {
      tab.set_printing(is_on_paper)
      expect tab.texts(css(".totals .figure")) == ["0", "1", "3"]
      expect standing(tab) == ["1", "1 is reported by the away list alone."]
      expect verdicts(tab)
        == ["The away list: 1 wrong · 1 unchecked · 0 right", "Wardens' hearsay: none"]
      expect cells(tab, ".floor-times td:last-child") == ["1:00", "0:40"]
      expect tab.texts(css(".hearsay-review td > div:not(.grounds) p"))
        == ["Off sick, from the away list", "Working from home, from the away list"]
    }

    tab.click("It was wrong about Ben")
    expect tab.texts(css(".doubts li")) == ["Ben: Reported, but hearsay about them proved wrong"]
    expect cells(tab, ".floor-times td:last-child") == ["1:00", "0:40 (in doubt)"]
    expect tab.has_text(css(".floor-times"), "The whole building took 1:00 (in doubt).")
    tab.click("Download CSV")
    expect tab.downloads()[0].text().contains("Off sick, from the away list (wrong)")
  })
}

test "typed hearsay is never the list's, and takes its person out of the count while it stands" {
  play(() => {
    (olga, ann) = (friday_office(), invited("ann"))
    list_away(olga, "Ada", away(:off_sick, "2027-01-08", "2027-01-08"))
    start_with_list(olga)
    hear(ann, "Ben", :on_leave, source: "the away list")
    tab = olga.open_tab("/")
    expect standing(tab) == ["2", "1 is reported by the away list alone."]
    hear(ann, "Ada", :at_home, source: "Tom")
    wait(2s)
    expect standing(tab) == ["2", "0 are reported by the away list alone."]
    take_back_hearsay(ann, "Ada", 1)
    wait(2s)
    expect standing(tab) == ["2", "1 is reported by the away list alone."]

    ann.send(Server.sightings.take_post(1, "Green"))
    see(ann, "Ben")
    wait(2s)
    tab.click("End the drill")
    expect tab.has_text(css("dialog"), "may still be inside. 1 is reported by the away list alone.")
    tab.click("End it")
    expect verdicts(tab) == [
      "The away list: 0 wrong · 1 unchecked · 0 right",
      "Wardens' hearsay: 1 wrong · 0 unchecked · 0 right",
    ]
  })
}

test "a floor whose people are all listed is accounted for at 0:00, with nobody seen" {
  play(() => {
    olga = friday_office()
    for name in ["Ada", "Cy"] {
      list_away(olga, name, away(:off_site, "2027-01-08", "2027-01-08"))
    }

    start_with_list(olga)
    wait(1m)
    end_drill(olga)
    expect cells(olga.open_tab("/reports/1"), ".floor-times td:not(.timeline-cell)")
      == ["First", "Nobody seen", "0:00", "Ground", "Nobody seen", "Never: 2 missing"]
  })
}
