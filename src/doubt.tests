// What a report says of the people who are in doubt.
import csv
import test_tabs { BrowserTab, css }
import server/scenarios { wait }
import ./main { play }
import ./helpers/roll_calls { hear, see }
import ./helpers/running_drills { end_drill, five_person_drill, two_person_drill }
import ./helpers/tabs { cells }

with scenarios, test_tabs

const said_inside = "Seen, but said to be still inside"
const wrongly_reported = "Reported, but hearsay about them proved wrong"

// The building's time, then First's and Ground's.
fn times(report: BrowserTab) -> List<Text> {
  summary: List<Text> = report.texts(css(".floor-times hgroup p")).map(it => Text(it.cut('.').0))
  summary + cells(report, ".floor-times td:last-child")
}

fn doubts(report: BrowserTab) -> List<Text> { report.texts(css(".floor-times li")) }

// The cells under "In doubt", for Ada and then Ben.
fn reasons_in_sheet(report: BrowserTab) -> List<Text> {
  report.click("Download CSV")
  sheet = report.downloads().last()?.text() else panic("nothing was downloaded")
  var reader = csv.reader(sheet, ','), reasons = List<Text>()
  _ = reader.next()
  column = reader.row.find("In doubt") else panic("there's no such column")
  while reader.next() { reasons.push(reader.row[column]) }

  reasons
}

test "a report names who is in doubt and marks their times, until follow-ups settle it" {
  play(() => {
    (officer, ann, bo) = two_person_drill()
    wait(3s)
    see(ann, "Ada")
    wait(2s)
    hear(bo, "Ada", :inside)
    hear(bo, "Ben", :at_home)
    end_drill(officer)
    report = officer.open_tab("/reports/1")
    for (button, building, first, ground, ada, ben) in [
      ("", "0:05 (in doubt)", "0:03 (in doubt)", "0:05", said_inside, ""),
      (
        "It was wrong about Ben",
        "0:05 (in doubt)",
        "0:03 (in doubt)",
        "0:05 (in doubt)",
        said_inside,
        wrongly_reported,
      ),
      (
        "It was wrong about Ada",
        "0:05 (in doubt)",
        "0:03",
        "0:05 (in doubt)",
        "",
        wrongly_reported,
      ),
      ("Undo the finding about Ben", "0:05", "0:03", "0:05", "", ""),
      ("Undo the finding about Ada", "0:05 (in doubt)", "0:03 (in doubt)", "0:05", said_inside, ""),
    ] {
      if not button.is_empty() { report.click(button) }
      named: List<Text> = ["Ada: {ada}", "Ben: {ben}"]
      for is_on_paper in [true, false] {
        report.set_printing(is_on_paper)
        expect report.texts(css(".totals .figure")) == ["0", "1", "1"]
        expect times(report) == ["The whole building took {building}", first, ground]
        expect doubts(report) == named.filter(it => not it.ends_with(": "))
      }

      expect reasons_in_sheet(report) == [ada, ben]
    }
  })
}

test "someone in doubt is named even if their floor and the building have no time" {
  play(() => {
    (officer, ann, bo) = five_person_drill()
    see(ann, "Ada")
    hear(bo, "Ada", :inside)
    end_drill(officer)
    report = officer.open_tab("/reports/1")
    expect times(report)
      == ["The building was never fully accounted for", "Never: 3 missing", "Never: 1 missing"]
    expect doubts(report) == ["Ada: {said_inside}"]
  })
}
