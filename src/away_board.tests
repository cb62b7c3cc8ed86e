// What the screens about a drill show of the away list.
import test_tabs { css }
import server/scenarios { wait }
import ../share/absence { away }
import ./away_drill { reported, sound_friday_alarm }
import ./away_import { fridays_rows, paste }
import ./away_list { list_away, open_on_friday, set_clock }
import ./away_screen { open_in_zone }
import ./drills { end_drill }
import ./employees { cells }
import ./main { play }

with scenarios, test_tabs

test "the start screen counts who is away, and uses the list unless that's switched off" {
  is_on = each(true, false)
  play(() => {
    olga = open_on_friday()
    _ = paste(olga, fridays_rows)
    tab = olga.open_tab("/")
    expect tab.is_visible("2 people are away today.") and tab.is_checked("Use the away list")
    if not is_on { tab.click("Use the away list") }
    tab.click("Start a drill")
    expect tab.texts(css(".totals .figure"))
      == if is_on { ["2", "2", "0"] } else { ["4", "0", "0"] }

    end_drill(olga)
    wait(3s)
    expect tab.is_checked("Use the away list")
  })
}

test "the day is the browser's at the alarm, even if its screen was opened before midnight" {
  (zone, name) = each(("Europe/London", "Ada"), ("Europe/Berlin", "Ben"))
  play(() => {
    olga = open_on_friday()
    list_away(olga, "Ada", away(:on_leave, "2027-01-08", "2027-01-08"))
    list_away(olga, "Ben", away(:on_leave, "2027-01-09", "2027-01-09"))
    set_clock(olga, "2027-01-08T22:50:00Z")
    tab = open_in_zone(olga, zone, "/")
    expect tab.is_visible("1 person is away today.")

    // The screen gets no chance to learn that the day has changed.
    set_clock(olga, "2027-01-08T23:30:00Z")
    tab.click("Start a drill")
    expect reported(olga) == [name]
  })
}

test "a browser whose time zone is unknown can start a drill, with the list off" {
  play(() => {
    olga = open_on_friday()
    _ = paste(olga, fridays_rows)
    tab = open_in_zone(olga, "SystemV/EST5", "/")  // Chromium has this zone, and the server hasn't.
    tab.click("Start a drill")
    expect tab.has_text(css(".form-error"), "The away list can't be used from this browser")
    tab.click("Use the away list")
    tab.click("Start a drill")
    expect tab.texts(css(".totals .figure")) == ["4", "0", "0"]
  })
}

test "an officer reads the reason, and a warden only that they're listed" {
  play(() => {
    (olga, ann) = sound_friday_alarm()
    board = olga.open_tab("/")
    expect board.texts(css(".is-reported .person small"))
      == ["Off sick, from the away list", "Working from home, from the away list"]

    phone = ann.open_tab("/")
    expect phone.texts(css(".checklist strong")) == ["Ada", "Ben", "Cy", "Dee"]
    expect cells(phone, ".checklist .evidence") == ["Listed as away", "Listed as away"]
    phone.click("More about Ada")
    expect phone.texts(css(".statements p")) == ["Listed as away"]
    expect phone.count(css(".statements button")) == 0
    for secret in ["off_sick", "at_home", "2027-06-30"] {
      expect not phone.received_text().contains(secret)
    }

    board.click(css(".person", showing: "Ada"))
    expect board.is_visible("olga · 0:00 after the alarm")
    board.click("Take back: Off sick, from the away list")
    expect reported(ann) == ["Ben"]
  })
}
