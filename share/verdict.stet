// Which hearsay proved wrong.
import ./occupant { Hearsay, Sighting }
import ./story { Whereabouts }

pub type Verdict = wrong | unchecked | right

// An officer's finding only decides what the ticks leave open.
pub fn outcome(said: Hearsay, sightings: [Sighting]) -> Verdict {
  spec settled = judge(said.story.whereabouts, sightings)
  claim if settled is not :unchecked { result == settled }
  claim if settled is :unchecked {
    (result is :right) == (said.finding?.was_right == true)
      and (result is :wrong) == (said.finding?.was_right == false)
  }

  // No finding can clear the story that someone was away, once a warden has seen them.
  claim if said.story.whereabouts is :at_home | :on_leave | :off_sick | :off_site | :listed_away {
    every tick in sightings { tick.stamp.withdrawn_by is not none or result is :wrong }
  }

  by_ticks = judge(said.story.whereabouts, sightings)
  if by_ticks is not :unchecked { return by_ticks }
  finding = said.finding else return :unchecked
  if finding.was_right { :right } else { :wrong }
}

// What the ticks alone show.
pub fn judge(said: Whereabouts, sightings: [Sighting]) -> Verdict {
  spec is_seen = any tick in sightings { tick.stamp.withdrawn_by is none }

  // Nobody is called wrong, or right, unless a tick shows it.
  claim if not is_seen or said is :inside { result is :unchecked }
  claim if is_seen and said is :at_home | :on_leave | :off_sick | :off_site | :listed_away {
    result is :wrong
  }

  claim if said is :at_point(point) and is_seen {
    if any tick in sightings { tick.stamp.withdrawn_by is none and tick.point == point } {
      result is :right
    } else {
      result is :wrong
    }
  }

  if not sightings.any(it => it.stands()) { return :unchecked }

  match said {
    :at_home | :on_leave | :off_sick | :off_site | :listed_away => :wrong
    :at_point(point) => if sightings.any(it => it.stands() and it.point == point) {
      :right
    } else {
      :wrong
    }
    // They may have come out since, or gone back in, so a tick settles nothing.
    :inside => :unchecked
  }
}
