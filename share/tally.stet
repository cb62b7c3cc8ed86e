// Counting a roll, as a whole and floor by floor.
import ./floor { Floor }
import ./occupant { Occupant }

pub data Tally { seen: Size, reported: Size, unaccounted: Size }

pub fn Tally.of(people: [Occupant]) -> Tally {
  // However many wardens tick someone, and whatever is said of them, they count exactly once.
  claim result.seen + result.reported + result.unaccounted == people.size
  claim result.seen == people.count(it => it.sightings.any(tick => tick.stamp.withdrawn_by is none))

  Tally {
    seen: people.count(it => it.status() is :seen),
    reported: people.count(it => it.status() is :reported),
    unaccounted: people.count(it => it.status() is :unaccounted),
  }
}

pub fn Tally.total(self) -> Int { @seen + @reported + @unaccounted }

pub data FloorRoll { floor: Floor, people: List<Occupant> }

// The top floor comes first, and one that nobody works on is left out.
pub fn by_floor(people: [Occupant]) -> List<FloorRoll> {
  floors = floors_of(people).sorted_by(it => it.from_the_top())
  floors.map(floor => FloorRoll { floor, people: people.filter(it => it.floor == floor) })
}

fn floors_of(people: [Occupant]) -> List<Floor> {
  var floors = List<Floor>()
  for person in people {
    if not floors.has(person.floor) { floors.push(person.floor) }
  }

  floors
}
