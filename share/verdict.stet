// Which hearsay proved wrong.
import ./occupant { Sighting }
import ./story { Whereabouts }

pub type Verdict = wrong | unchecked | right

pub fn judge(said: Whereabouts, sightings: [Sighting]) -> Verdict {
  spec is_seen = any tick in sightings { tick.stamp.withdrawn_by is none }

  // Nobody is called wrong, or right, unless a tick shows it.
  claim if not is_seen { result is :unchecked }
  claim if is_seen and said is :at_home | :on_leave | :off_sick | :off_site { result is :wrong }
  claim if said is :at_point(point) and is_seen {
    if any tick in sightings { tick.stamp.withdrawn_by is none and tick.point == point } {
      result is :right
    } else {
      result is :wrong
    }
  }

  if not sightings.any(it => it.stands()) { return :unchecked }

  match said {
    :at_home | :on_leave | :off_sick | :off_site => :wrong
    :at_point(point) => if sightings.any(it => it.stands() and it.point == point) {
      :right
    } else {
      :wrong
    }
    // They may have come out since, or gone back in, so a tick settles nothing.
    :inside => :unchecked
  }
}
