// Who a report counts as accounted for, but can't be sure of.
import ./occupant { Occupant }

pub spec fn is_in_doubt(person: Occupant) -> Bool {
  any said in person.hearsay {
    if said.finding?.was_right == false {
      person.status() is :reported and said.stamp.withdrawn_by is none
    } else {
      person.status() is :seen and person.is_put_inside_by(said)
    }
  }
}
