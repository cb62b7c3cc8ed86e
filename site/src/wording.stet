// The words for what a drill has on record, which the screens and the spreadsheet share.
import ../../share/occupant { Hearsay, Occupant }
import ../../share/tally { Tally }

pub fn tally_text(tally: Tally) -> Text {
  "{tally.seen} seen · {tally.reported} reported · {tally.unaccounted} unaccounted for"
}

// What their status rests on, in a few words.
pub fn evidence(person: Occupant) -> Text {
  if person.may_have_gone_back_in() { return "Seen, then said to be inside" }

  ticks = person.sightings.filter(it => it.stands())
  if ticks.first() is some(first) {
    if ticks.size == 1 { return "Seen at {first.point}" }
    return "Seen at {first.point} ({ticks.size} ticks)"
  }

  if person.is_said_to_be_inside() { return "Said to be still inside" }
  latest = person.hearsay.last_where(it => it.stands()) else return ""
  retell(latest)
}

// The list's hearsay is worded apart, since anyone can type "the away list" as their source.
pub fn retell(said: Hearsay) -> Text {
  story = said.story
  if not said.is_from_list() { return "{story.whereabouts.label()}, says {story.source}" }
  reason = said.reason else return story.whereabouts.label()
  "{reason.label()}, from {story.source}"
}
