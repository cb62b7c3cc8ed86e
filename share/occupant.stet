// Someone on a drill's roll, and what follows from all that the wardens have recorded about them.
// A status is never saved, so the order in which ticks and hearsay arrive can't affect it.
import time
import uuid { Uuid }
import ./floor { Floor }
import ./naming
import ./story { Reason, Story }

// Who recorded something, how long after the alarm, and who has taken it back.
pub data Stamp {
  warden: Text,
  after: time.Milliseconds,
  withdrawn_by: Text? = none,
  is_mine: Bool = false,
  may_withdraw: Bool = false,
}

// The ids of both kinds sort in the order that they were recorded, whatever the clock has done.
pub data Sighting {
  key id: Text,
  stamp: Stamp,
  point: Text,
  heard: Heard,
  press_id: Uuid? = none,  // Only its own warden is sent this.
}

pub data Hearsay {
  key id: Text,
  stamp: Stamp,
  story: Story,
  finding: Finding? = none,
  reason: Reason? = none,  // The away list's, which only officers are sent.
}

// How much of the hearsay about one person had reached a screen. A screen is sent all that has been
// recorded so far, so the id of the last piece stands for the earlier ones too.
pub data Heard { last_id: Text? }

// What an officer found out after the drill.
pub data Finding { officer: Text, was_right: Bool }

pub data Occupant {
  key id: Text,
  name: Text,
  department: Text,
  floor: Floor,
  is_visitor: Bool = false,
  has_namesake: Bool = false,
  phone: Text = "",
  sightings: List<Sighting> = [],
  hearsay: List<Hearsay> = [],
}

pub fn Occupant.department_and_floor(self) -> Text {
  naming.department_and_floor(@department, @floor)
}

pub fn Occupant.label(self) -> Text { naming.label(@name, @department, @floor, @has_namesake) }

pub table Status | label: Str {
  unaccounted    | "Unaccounted for"
  reported       | "Reported"
  seen           | "Seen"
}

pub fn Sighting.stands(self) -> Bool { @stamp.withdrawn_by is none }
pub fn Hearsay.stands(self) -> Bool { @stamp.withdrawn_by is none }
pub fn Hearsay.is_from_list(self) -> Bool { @story.whereabouts is :listed_away }
pub fn Hearsay.is_marked_wrong(self) -> Bool { @finding?.was_right == false }

pub fn Occupant.is_said_to_be_inside(self) -> Bool {
  @hearsay.any(it => it.stands() and it.story.whereabouts is :inside)
}

pub fn Occupant.status(self) -> Status {
  spec is_ticked = any tick in @sightings { tick.stamp.withdrawn_by is none }
  spec is_spoken_of = any said in @hearsay { said.stamp.withdrawn_by is none }
  spec is_said_inside = any said in @hearsay {
    said.stamp.withdrawn_by is none and said.story.whereabouts is :inside
  }

  claim (result is :seen) == is_ticked
  claim (result is :reported) == (not is_ticked and is_spoken_of and not is_said_inside)

  if @sightings.any(it => it.stands()) { return :seen }
  if @hearsay.any(it => it.stands()) and not @is_said_to_be_inside() { return :reported }
  :unaccounted
}

// Nothing else accounts for them, and a list can be stale.
pub fn Occupant.is_reported_by_list_alone(self) -> Bool {
  claim result
    == (@status() is :reported and every said in @hearsay {
      said.stamp.withdrawn_by is not none or said.story.whereabouts is :listed_away
    })

  @status() is :reported and @hearsay.filter(it => it.stands()).all(it => it.is_from_list())
}

pub spec fn Heard.includes(self, id: Text) -> Bool { @last_id is some(last) and id <= last }

// What a screen that shows them sends with its tick.
pub fn Occupant.heard(self) -> Heard {
  claim every said in @hearsay { result.includes(said.id) }

  // It covers nothing that's recorded later.
  claim every id: Text {
    if every said in @hearsay { said.id < id } { not result.includes(id) }
  }

  Heard { last_id: @hearsay.map(it => it.id).max() }
}

// It says that they're inside, and hadn't reached the screen of any tick that stands.
pub spec fn Occupant.is_put_inside_by(self, said: Hearsay) -> Bool {
  said.stamp.withdrawn_by is none
    and said.story.whereabouts is :inside
    and every tick in @sightings {
      tick.stamp.withdrawn_by is not none or not tick.heard.includes(said.id)
    }
}

spec fn Occupant.is_put_inside(self) -> Bool {
  any said in @hearsay { @is_put_inside_by(said) }
}

// They still count as seen, but someone should look for them again.
pub fn Occupant.may_have_gone_back_in(self) -> Bool {
  spec is_ticked = any tick in @sightings { tick.stamp.withdrawn_by is none }
  claim result == (is_ticked and @is_put_inside())

  @status() is :seen and not @uncleared_hearsay().is_empty()
}

// Each "still inside" that no tick has cleared.
pub fn Occupant.uncleared_hearsay(self) -> List<Hearsay> {
  claim every said in result { @hearsay.has(said) and @is_put_inside_by(said) }
  claim every said in @hearsay {
    if @is_put_inside_by(said) { result.has(said) }
  }

  inside = @hearsay.filter(it => it.stands() and it.story.whereabouts is :inside)
  last_heard_id =
    @sightings.filter(it => it.stands()).filter_map(it => it.heard.last_id).max() else return inside
  inside.filter(it => it.id > last_heard_id)
}

pub fn Occupant.needs_tick(self) -> Bool {
  // Wardens never stop looking for someone because of hearsay, or while they may be inside.
  claim result == (@status() is :reported or @may_be_inside())

  @status() is not :seen or @may_have_gone_back_in()
}

// An officer has to be warned about such a person before ending the drill.
pub fn Occupant.may_be_inside(self) -> Bool {
  spec is_unheard_of = (every tick in @sightings { tick.stamp.withdrawn_by is not none })
    and every said in @hearsay { said.stamp.withdrawn_by is not none }
  claim result == (is_unheard_of or @is_put_inside())

  @status() is :unaccounted or @may_have_gone_back_in()
}

pub fn Occupant.first_seen_at(self) -> Text? {
  claim (result is not none) == (@status() is :seen)
  claim if result is some(point) {
    any tick in @sightings {
      tick.stamp.withdrawn_by is none and tick.point == point and @seen_after() == tick.stamp.after
    }
  }

  @sightings.filter(it => it.stands()).min_by(it => it.stamp.after)?.point
}

// When they were first seen.
pub fn Occupant.seen_after(self) -> Duration? {
  claim every tick in @sightings {
    if tick.stamp.withdrawn_by is none { result is some(first) and first <= tick.stamp.after }
  }

  claim if result is some(first) {
    any tick in @sightings {
      tick.stamp.withdrawn_by is none and tick.stamp.after == first
    }
  }

  @sightings.filter(it => it.stands()).map(it => it.stamp.after).min()
}

// If someone who was said to be at home walks out later, it's the later time that counts.
pub fn Occupant.accounted_after(self) -> Duration? {
  claim (result is none) == (@status() is :unaccounted)
  claim if @status() is :reported and result is some(first) {
    (any said in @hearsay {
      said.stamp.withdrawn_by is none and said.stamp.after == first
    })
      and every said in @hearsay {
        said.stamp.withdrawn_by is not none or first <= said.stamp.after
      }
  }

  match @status() {
    :seen => @seen_after()
    :reported => @hearsay.filter(it => it.stands()).map(it => it.stamp.after).min()
    :unaccounted => none
  }
}

// Whatever is said about someone, it makes no difference to whether or when they were seen.
pub proof fn hearsay_never_changes_a_sighting(person: Occupant, talked_about: Occupant) {
  require talked_about.sightings == person.sightings
  claim (talked_about.status() is :seen) == (person.status() is :seen)
  claim talked_about.seen_after() == person.seen_after()
  claim if person.status() is :seen { talked_about.accounted_after() == person.seen_after() }
}

// Whatever an officer finds out afterward, it changes nobody's status or time.
pub proof fn a_finding_changes_no_status_or_time(person: Occupant, followed_up: Occupant) {
  require followed_up.sightings == person.sightings
  require followed_up.hearsay.size == person.hearsay.size
  require every i, said in person.hearsay {
    followed_up.hearsay[i] == Hearsay { ..said, finding: followed_up.hearsay[i].finding }
  }

  claim followed_up.status() == person.status()
  claim followed_up.accounted_after() == person.accounted_after()
}
