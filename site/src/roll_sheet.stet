// A drill's roll as a spreadsheet, for the fire log book.
import csv
import ../../share/doubt { doubt_about }
import ../../share/occupant { Occupant }
import ../../share/tally { by_floor }
import ../../share/verdict { outcome }
import ./sorting { by_name }
import ./stopwatch { stopwatch }
import ./wording { retell }

pub fn roll_sheet(people: [Occupant]) -> Text {
  var sheet = csv.Writer.for_people(',')
  sheet.write_row([
    "Floor", "Name", "Department", "Status", "Seconds until seen", "Ticks", "Hearsay", "In doubt",
  ])
  for group in by_floor(by_name(people)) {
    for person in group.people { sheet.write_row(cells(person)) }
  }

  // Without this byte-order mark, Excel garbles any letter that has an accent.
  "\u{feff}{sheet.take_text()}"
}

fn cells(person: Occupant) -> List<Text> {
  ticks = person.sightings
    .filter(it => it.stands())
    .map(tick => "{tick.point} by {tick.stamp.warden} at {stopwatch(tick.stamp.after)}")
  stories = person.hearsay
    .filter(it => it.stands())
    .map(said => "{retell(said)} ({outcome(said, person.sightings).name})")
  seconds: Text = if person.seen_after() is some(after) { "{after.seconds()}" } else { "" }

  [
    person.floor.name,
    person.name,
    person.department,
    person.status().label,
    seconds,
    ticks.join("; "),
    stories.join("; "),
    doubt_about(person)?.reason else "",
  ]
}
