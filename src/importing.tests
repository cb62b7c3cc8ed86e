// Where the staff list's import and the away list's paste differ, side by side.
import test_tabs { BrowserTab, css }
import server/scenarios { TestClient, wait }
import ./employees
import ./main { play }
import ./staff_import
import ./helpers/away_entries { entries, paste }
import ./helpers/offices { ground_floor_office }

with scenarios, test_tabs

const adas_leave = "Ada,On leave,2027-01-11,2027-01-15"

fn staff_names(officer: TestClient) -> List<Text> {
  officer.send(Server.employees.list()).map(it => Text(it.details.name))
}

fn add_rows(tab: BrowserTab, opener: Str, rows: Str) {
  tab.click(opener)
  tab.type("Rows", rows)
  tab.click("Add them")
}

test "only the away list says so when none were already listed" {
  play(() => {
    tab = ground_floor_office([]).open_tab("/staff")
    add_rows(tab, "Import", "Ada,Ground")
    expect tab.is_visible("Added 1 person.")
    add_rows(tab, "Import", "Ada,Ground")
    expect tab.is_visible("Added 0 people. 1 was already listed.")
    tab.click("Away")
    add_rows(tab, "Paste rows", adas_leave)
    expect tab.is_visible("Added 1 entry. 0 were already listed.")
  })
}

test "each refuses a quote that's never closed in its own words, and adds nothing" {
  play(() => {
    olga = ground_floor_office(["Ada"])
    expect olga.send(Server.staff_import.add_rows("Ben,Ground\n\"Cy,Ground")) fails e
      and e.message
        == "Line 2: a cell can't be read, because it runs past the end of that line. Check its quote marks, and write out anything that a ditto mark stands for. Nobody was added."
    expect paste(olga, "{adas_leave}\n\"Ada,Off sick,2027-01-18,2027-01-19") fails e
      and e.message == "Those rows can't be read: a quote isn't closed, on line 2"
    expect staff_names(olga) == ["Ada"] and entries(olga).is_empty()
  })
}

test "only the away list takes a cell of several lines" {
  play(() => {
    olga = ground_floor_office(["Ada"])
    expect paste(olga, "Name,Reason,\"First\nday\",Last day\n{adas_leave}") == (1, 0)
    expect paste(olga, "Ada,On leave,2027-02-01,2027-02-12,\"Mon\nFri\"") == (1, 0)
    expect entries(olga)[1].absence.weekdays.map(it => it.name) == ["monday", "friday"]

    sheet = "Name,Floor,Department,\"Phone\nnumber\"\nBen,Ground"
    expect olga.send(Server.staff_import.add_rows(sheet)) fails e
      and e.message.starts_with("Line 1: ")
    expect staff_names(olga) == ["Ada"]
  })
}

test "each names the first wrong line, though a later one can't be read at all" {
  play(() => {
    olga = ground_floor_office(["Ada"])
    expect olga.send(Server.staff_import.add_rows("Ben,Loft\n\"Cy")) fails e
      and e.message == "Line 1: the building has no floor called “Loft”. Nobody was added."
    expect paste(olga, "Zed\n\"Cy") fails e
      and e.message == "Line 1: nobody on the staff list is called “Zed”. Nothing was added."
  })
}

test "only the away list has words of its own for an empty box" {
  (address, opener, is_away) = each(("/staff", "Import", false), ("/away", "Paste rows", true))
  play(() => {
    tab = ground_floor_office([]).open_tab(address)
    add_rows(tab, opener, "")
    expect tab.is_visible("Add them") and tab.is_visible("This is required.") == is_away
  })
}

test "a file that isn't UTF-8 is refused, and leaves what was typed" {
  play(() => {
    olga = ground_floor_office([])
    tab = olga.open_tab("/staff")
    tab.click("Import")
    tab.type("Rows", "Ada,Ground")
    windows_1252: List<u8> = [0xeb]
    tab.add_file("staff.csv", "text/csv", concat(["Zo", windows_1252, ",Ground"]))
    tab.type(css("input[type=file]"), "staff.csv")
    expect tab.is_visible("That file couldn't be read. Save it as CSV UTF-8.")
    expect tab.value("Rows") == "Ada,Ground" and staff_names(olga).is_empty()
  })
}

test "only the staff list's rows are kept on the device, and only it offers a file" {
  (address, opener, is_staff) = each(("/staff", "Import", true), ("/away", "Paste rows", false))
  play(() => {
    tab = ground_floor_office(["Ada"]).open_tab(address)
    tab.click(opener)
    expect tab.is_visible("Or open a CSV file") == is_staff
    tab.type("Rows", "Half a row")
    wait(2s)
    tab.reload()
    wait(2s)
    expect tab.screen().contains("Half a row") == is_staff  // A notice quotes what was kept.
  })
}
