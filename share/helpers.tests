// Sample values, for the tests in this folder and in src/.
import time
import ./absence { Absence, Weekday }
import ./floor { Floor }
import ./occupant { Heard, Hearsay, Occupant, Sighting, Stamp }
import ./story { Reason, Story, Whereabouts }

pub fn someone(sightings: List<Sighting>, hearsay: List<Hearsay>, level: Int = 0) -> Occupant {
  floor = Floor { name: "Level {level}", level }
  Occupant { id: "1", name: "Ada", department: "", floor, sightings, hearsay }
}

// Later ids sort after earlier ones, as the store's do.
fn id_at(after: Duration) -> Text { after.seconds().zero_pad(6) }

pub fn seen(after: Duration, point: Str = "Green", withdrawn_by: Text? = none) -> Sighting {
  stamp = Stamp { warden: "ann", after, withdrawn_by }
  Sighting { id: id_at(after), stamp, point, heard: Heard { last_id: none } }
}

pub fn said(after: Duration, whereabouts: Whereabouts, withdrawn_by: Text? = none) -> Hearsay {
  stamp = Stamp { warden: "ann", after, withdrawn_by }
  Hearsay { id: id_at(after), stamp, story: Story { whereabouts, source: "Cal" } }
}

pub fn on(day: Str) -> time.Date { time.Date.parse(day) else panic("that's no date") }

pub fn away(
  reason: Reason,
  first_day: Str,
  last_day: Str,
  weekdays: List<Weekday> = [],
) -> Absence {
  Absence { reason, first_day: on(first_day), last_day: on(last_day), weekdays }
}
