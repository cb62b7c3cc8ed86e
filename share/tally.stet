// Counting a roll, as a whole and floor by floor.
import ./floor { Floor }
import ./occupant { Occupant }

pub data Tally { seen: Size, reported: Size, unaccounted: Size }

pub fn Tally.of(people: [Occupant]) -> Tally {
  // However many wardens tick someone, and whatever is said of them, they count exactly once.
  claim result.seen + result.reported + result.unaccounted == people.size
  claim result.seen == people.count(it => it.sightings.any(tick => tick.stamp.withdrawn_by is none))
  claim result.reported == people.count(it => it.status() is :reported)

  Tally {
    seen: people.count(it => it.status() is :seen),
    reported: people.count(it => it.status() is :reported),
    unaccounted: people.count(it => it.status() is :unaccounted),
  }
}

pub fn Tally.total(self) -> Int { @seen + @reported + @unaccounted }

pub data FloorRoll { floor: Floor, people: List<Occupant> }

// The top floor comes first, and one that nobody works on is left out.
pub fn by_floor(people: [Occupant]) -> List<FloorRoll> {
  // Nobody is dropped or repeated.
  claim is_permutation(result.flat_map(group => group.people), people)

  // Each person is under their own floor, and each floor comes once.
  claim every group in result {
    not group.people.is_empty() and every person in group.people { person.floor == group.floor }
  }

  claim result.all_distinct(group => group.floor)
  claim every i in 1..result.size { result[i - 1].floor.level >= result[i].floor.level }

  floors = floors_of(people).sorted_by(it => it.from_the_top())
  groups = floors.map(floor => FloorRoll { floor, people: people.filter(it => it.floor == floor) })
  prove groups.all_distinct(group => group.floor)
  proof groups_share_out(people, groups)
  prove every person in people { groups.any(group => group.floor == person.floor) }
  groups
}

proof fn groups_share_out(people: [Occupant], groups: [FloorRoll]) {
  require groups.all_distinct(group => group.floor)
  require every group in groups { group.people == people.filter(it => it.floor == group.floor) }
  claim is_permutation(
    groups.flat_map(group => group.people),
    people.filter(it => groups.any(group => group.floor == it.floor)),
  )

  last = groups.last() else return
  earlier = groups[..groups.size - 1]
  groups_share_out(people, earlier)
}

fn floors_of(people: [Occupant]) -> List<Floor> {
  claim result.all_distinct(floor => floor)
  claim every person in people { result.has(person.floor) }
  claim every floor in result {
    any person in people { person.floor == floor }
  }

  var floors = List<Floor>()
  for person in people {
    if not floors.has(person.floor) { floors.push(person.floor) }
  }

  floors
}
