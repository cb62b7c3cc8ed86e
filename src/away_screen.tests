// An officer's Away screen.
import test_tabs { BrowserTab, css, role }
import server/scenarios { wait }
import ../share/helpers { away }
import ./main { play }
import ./staff_import
import ./helpers/accounts { invited }
import ./helpers/away_entries { list_away }
import ./helpers/offices { employee, friday_office, hire, hire_second_ada, set_clock }
import ./helpers/tabs { cells, open_in_zone }

with scenarios, test_tabs

fn names(tab: BrowserTab) -> List<Text> { cells(tab, "tbody td:first-child") }

fn fill_entry(tab: BrowserTab, reason: Str, first_day: Str, last_day: Str) {
  tab.type("Why?", reason)
  tab.type("From (first day)", first_day)
  tab.type("To (last day)", last_day)
}

test "an officer adds an entry, is told why another is refused, and removes one" {
  play(() => {
    olga = friday_office()
    tab = olga.open_tab("/away")
    expect tab.is_visible("0 people are away today.")
    expect tab.is_visible("Nobody is listed for today or later.")
    tab.click("Add an entry")
    tab.type("Who is away?", "EN")
    tab.click(role(:option, "Ben"))
    fill_entry(tab, "Working from home", "2027-01-05", "2027-01-07")
    for weekday in ["Fri", "Mon"] { tab.click(weekday) }
    tab.click("Add")
    expect tab.is_visible("None of those weekdays falls between the first and last days.")

    tab.type("To (last day)", "2027-06-30")
    tab.click("Add")
    expect tab.is_visible("Added 1 entry. 0 were already listed.")
    expect tab.is_visible("1 person is away today.")
    list_away(olga, "Cy", away(:on_leave, "2027-01-09", "2027-01-15"))
    wait(2s)
    expect cells(tab, "tbody td") == [
      "Ben Today", "Working from home", "2027-01-05", "2027-06-30", "Mon Fri",
      "Cy", "On leave", "2027-01-09", "2027-01-15", "Every day",
    ]

    tab.click("Remove Ben: Working from home, 2027-01-05 to 2027-06-30, Mon Fri")
    tab.click(css("dialog .danger"))
    expect names(tab) == ["Cy"] and tab.is_visible("0 people are away today.")
  })
}

test "two Adas can be told apart, and an entry is added for just one" {
  play(() => {
    olga = friday_office()
    hire_second_ada(olga)
    tab = olga.open_tab("/away")
    tab.click("Add an entry")
    tab.type("Who is away?", "ad")
    expect tab.texts(css("[role=option]")) == ["Ada (Sales · First)", "Ada (Sales · Ground)"]
    tab.click(role(:option, "Ada (Sales · Ground)"))
    fill_entry(tab, "On leave", "2027-01-11", "2027-01-15")
    tab.click("Add")
    expect names(tab) == ["Ada (Sales · Ground)"]
  })
}

test "someone can be found though many other names have theirs in them" {
  play(() => {
    olga = friday_office()
    rows = List.filled_by(60, i => "Audee {i},First").join("\n")
    _ = olga.send(Server.staff_import.add_rows(rows))
    tab = olga.open_tab("/away")
    tab.click("Add an entry")
    tab.type("Who is away?", "dee")
    expect tab.texts(css("[role=option]"))[0] == "Dee"
  })
}

test "an open screen moves on to the next day at the browser's midnight" {
  play(() => {
    olga = friday_office()
    list_away(olga, "Ada", away(:off_sick, "2027-01-08", "2027-01-08"))
    for name in ["Ben", "Cy"] {
      list_away(olga, name, away(:on_leave, "2027-01-09", "2027-01-09"))
    }

    set_clock(olga, "2027-01-08T22:59:30Z")
    tab = open_in_zone(olga, "Europe/Berlin", "/away")
    expect names(tab) == ["Ada Today", "Ben", "Cy"] and tab.is_visible("1 person is away today.")
    wait(35s)
    expect names(tab) == ["Ben Today", "Cy Today"] and tab.is_visible("2 people are away today.")
  })
}

test "a warden is refused the screen" {
  play(() => {
    list_away(friday_office(), "Ada", away(:off_sick, "2027-01-08", "2027-01-08"))
    tab = invited("ann").open_tab("/away")
    expect tab.is_visible("Go to the first screen") and not tab.received_text().contains("sick")
  })
}

test "the screen, its form and the bar fit a phone" {
  play(() => {
    olga = friday_office()
    name = "Wmwmwm".repeat(16)
    _ = hire(olga, name, employee(olga, "Ada").details.floor_id)
    for who in [name[..], "Ben"] {
      list_away(olga, who, away(:at_home, "2027-01-04", "2027-06-30"))
    }

    phone = olga.open_tab("/away")
    width = each(320, 390)
    phone.resize(width, 800)
    expect not phone.overflows_horizontally(css("html, header nav, tbody td:not(:last-child)"))

    // The table lets a row's button reach into the margin.
    expect phone.bounding_boxes(css("tbody button")).all(it => it.x + it.width <= F64(width))
    phone.click("Add an entry")
    expect not phone.overflows_horizontally(css("html, dialog"))
  })
}
