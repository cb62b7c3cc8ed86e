// How long a floor or the whole building took.
import ./occupant { Occupant }

// When the last of these people was accounted for, or none if someone never was.
pub fn all_accounted_after(people: [Occupant]) -> Duration? {
  claim (result is none)
    == (people.is_empty() or any person in people { person.status() is :unaccounted })
  claim if result is some(took) {
    any person in people { person.accounted_after() == took }
  }

  // A floor is never said to have been done before one of its people came out.
  claim if result is some(took) {
    every person in people {
      if person.accounted_after() is some(after) { after <= took }
    }
  }

  if people.any(it => it.status() is :unaccounted) { return none }
  people.filter_map(it => it.accounted_after()).max()
}

// When the last of those who were seen turned up. Hearsay has no part in this.
pub fn last_arrival_after(people: [Occupant]) -> Duration? {
  claim if result is some(last) {
    any person in people { person.seen_after() == last }
  }

  claim every person in people {
    if person.seen_after() is some(after) { result is some(last) and after <= last }
  }

  people.filter_map(it => it.seen_after()).max()
}
