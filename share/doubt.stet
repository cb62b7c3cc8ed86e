// Who a report counts as accounted for, but can't be sure of.
import ./occupant { Occupant }

pub table Doubt    | reason: Str {
  said_inside      | "Seen, but said to be still inside"
  wrongly_reported | "Reported, but hearsay about them proved wrong"
}

pub spec fn is_in_doubt(person: Occupant) -> Bool {
  any said in person.hearsay {
    if said.finding?.was_right == false {
      person.status() is :reported and said.stamp.withdrawn_by is none
    } else {
      person.status() is :seen and person.is_put_inside_by(said)
    }
  }
}

pub fn doubt_about(person: Occupant) -> Doubt? {
  claim (result is not none) == is_in_doubt(person)
  claim if result is some(doubt) { (doubt is :said_inside) == (person.status() is :seen) }

  // Nobody whom the board warned of drops out of the report, until an officer marks something
  // wrong.
  claim if person.may_have_gone_back_in() and result is none {
    any said in person.hearsay { said.finding?.was_right == false }
  }

  match person.status() {
    :seen if person.uncleared_hearsay().any(it => not it.is_marked_wrong()) => :said_inside
    :reported if person.hearsay.any(it => it.stands() and it.is_marked_wrong()) => :wrongly_reported
    else => none
  }
}
