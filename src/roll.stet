// Gathers a drill's rows into the one record that the screens draw from.
import time
import ../share/floor { Floor }
import ../share/occupant { Occupant }
import ./access { Reading }
import ./account
import ./state { State }

// `lasted` is none while the drill is under way.
pub data Roll {
  number: Int,
  scenario: Text,
  started_at: Moment,
  started_by: Text,
  lasted: time.Milliseconds?,
  floors: List<Floor>,
  people: List<Occupant>,
}

pub fn Roll.new(db: State, reading: Reading) -> Roll {
  drill = reading.drill
  Roll {
    number: reading.number,
    scenario: drill.scenario,
    started_at: drill.started_at,
    started_by: account.name_of(db, drill.started_by),
    lasted: drill.ending.map(ending => ending.at - drill.started_at),
    floors: drill.floors,
    people: occupants(db, reading),
  }
}

pub fn occupants(db: State, reading: Reading) -> List<Occupant> {
  db.roll.all().under(reading.number).map(row => {
    (id, listing) = (row.key().1, row.value())
    Occupant { id, name: listing.name, department: listing.department, floor: listing.floor }
  })
}
