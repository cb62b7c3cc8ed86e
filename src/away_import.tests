import test_tabs
import server/scenarios
import ../share/helpers { away }
import ./main { play }
import ./helpers/away_entries { entries, fridays_rows, listed_names, paste }
import ./helpers/offices { employee, friday_office, hire, hire_second_ada }
import ./helpers/tabs { cells }

with scenarios

const bens_row = "Ben, On leave, 2027-01-11, 2027-01-15"

test "an officer pastes rows, and is told what's wrong or how many were added" with test_tabs {
  play(() => {
    tab = friday_office().open_tab("/away")
    tab.click("Paste rows")
    tab.type("Rows", "{fridays_rows}\nZed, On leave, 2027-01-11, 2027-01-15")
    tab.click("Add them")
    expect tab.is_visible("Line 5: nobody on the staff list is called “Zed”. Nothing was added.")

    tab.type("Rows", fridays_rows)
    tab.click("Add them")
    expect tab.is_visible("Added 4 entries. 0 were already listed.")
    expect tab.is_visible("2 people are away today.")
    expect cells(tab, "tbody td:first-child") == ["Ada Today", "Ben Today", "Cy", "Dee"]
  })
}

test "one wrong row is refused with its line and why, and nothing is added" {
  play(() => {
    olga = friday_office()
    hire_second_ada(olga)
    for (row, why) in [
      ("Ada, On leave, 2027-01-11, 2027-01-15", "2 people on the staff list are called “Ada”."),
      ("Zed, On leave, 2027-01-11, 2027-01-15", "nobody on the staff list is called “Zed”."),
      ("De, On leave, 2027-01-11, 2027-01-15", "nobody on the staff list is called “De”."),
      ("Cy, Still inside, 2027-01-11, 2027-01-15", "“Still inside” isn't a reason."),
      ("Cy", "“” isn't a reason."),
      ("Cy, On leave, 11/01/2027, 15/01/2027", "the first day, “11/01/2027”, has to be a date"),
      ("Cy, On leave, 2027-1-11, 2027-01-15", "the first day, “2027-1-11”, has to be a date"),
      ("Cy, On leave, 2027-01-11, 2027-02-30", "the last day, “2027-02-30”, has to be a date"),
      ("Cy, On leave, 2027-01-11", "the last day, “”, has to be a date"),
      ("Cy, On leave, 2027-01-15, 2027-01-11", "The last day is before the first."),
      ("Cy, On leave, 2027-01-11, 2027-01-14, Fri", "None of those weekdays falls between"),
      ("Cy, On leave, 2027-01-08, 2028-01-10", "The first and last days can be at most 366 days"),
      ("Cy, On leave, 2027-01-11, 2027-01-15, Mon-Fri", "“Mon-Fri” isn't a weekday."),
      ("Cy, On leave, 2027-01-11, 2027-01-15, T", "“T” isn't a weekday."),
      ("Cy, On leave, 2027-01-11, 2027-01-15, , approved", "“approved” isn't a weekday."),
      ("Name, Reason, First day, Last day", "nobody on the staff list is called “Name”."),
    ] {
      expect paste(olga, "{bens_row}\n{row}") fails e and e.message.starts_with("Line 2: {why}")
    }

    expect paste(olga, "{bens_row}\n\"Cy, On leave") fails e and e.message.contains("line 2")
    expect entries(olga).is_empty()
  })
}

test "a line's number counts the heading and blank lines" {
  play(() => {
    expect paste(friday_office(), "\nName,Reason\n{bens_row}\n\n,,\nZed") fails e
      and e.message.starts_with("Line 6: ")
  })
}

test "an identical entry is never added twice, and one that differs at all is" {
  play(() => {
    olga = friday_office()
    expect paste(olga, bens_row) == (1, 0)
    expect paste(olga, bens_row) == (0, 1)
    expect paste(olga, "{bens_row}, Mon Tue Wed Thu Fri Sat Sun") == (0, 1)
    expect paste(olga, "{bens_row}, Mon Fri\n{bens_row}, Fri Mon") == (1, 1)
    for (from, to) in [("Ben", "Cy"), ("On leave", "Off site"), ("11", "12"), ("15", "16")] {
      expect paste(olga, bens_row.replace(from, to)) == (1, 0)
    }
  })
}

test "headings, separators, capitals and the spelling of weekdays make no difference" {
  rows = each(
    "name,reason,first day,last day,weekdays\n BEN , OFF SITE ,2027-01-04,2027-06-30,mon THU",
    "Employee\tReason\tFrom\tTo\r\nben\toff site\t2027-01-04\t2027-06-30\tMonday, Thurs\t\r\n",
    "\u{feff}Ben;Off site;2027-01-04;2027-06-30;Mon,Thu",
    "Ben, Off site, 2027-01-04, 2027-06-30, Mon, Thu",
  )

  play(() => {
    olga = friday_office()
    expect paste(olga, rows) == (1, 0) and listed_names(olga) == ["Ben"]
    expect entries(olga)[0].absence
      == away(:off_site, "2027-01-04", "2027-06-30", [:monday, :thursday])
  })
}

test "a first row with dates isn't taken for a heading, and a heading alone is refused" {
  play(() => {
    olga = friday_office()
    _ = hire(olga, "Name", employee(olga, "Ada").details.floor_id)
    expect paste(olga, "Name, On leave, 2027-01-11, 2027-01-15") == (1, 0)
    expect paste(olga, "Name, Reason") fails e and e.message == "Paste at least one person's row."
  })
}

test "wherever two quote marks take in a row, the paste is refused" {
  play(() => {
    olga = friday_office()
    entry = "On leave,2027-01-11,2027-01-15"
    for first in ["Name,Reason,First day,Last day", "Ada,{entry}"] {
      expect paste(olga, "{first},\"\nBen,{entry},\"\nCy,{entry}") fails e
        and e.message.starts_with("Line 1: ")
    }

    expect paste(olga, "Name,Reason,\"First\nday\",\"Last\nday\"\nCy,{entry}") == (1, 0)
  })
}
