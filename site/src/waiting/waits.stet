// A "Here" waits for a second after it appears, is uncovered or moves, since a tap that soon was
// meant for something else. That goes by what's on the screen, so nothing needs to know why it
// changed.
//
// This file times the waits. watching.stet hears of each change, has measuring.stet take a snapshot
// of the list, asks snapshot.stet whose buttons were disturbed, and starts their waits here.

const wait = 1s

// ## Timing

var running_by_person = Map<Text, Int>()  // One button's waits can overlap.

pub action start_for(person_ids: List<Text>) {
  overlap if running

  for id in person_ids { @running_by_person.get_or_insert(id, 0) += 1 }
  await let_it_be_seen()
  for id in person_ids { @running_by_person.get_or_insert(id, 0) -= 1 }
  @running_by_person.retain((_, count) => count > 0)
}

pub action start_for_all() {
  restart if running

  await let_it_be_seen()
}

// A long list takes a while to draw, so the second starts when it's shown.
fn let_it_be_seen() {
  _ = await Window.next_frame()
  await sleep(wait)
}

// ## Whose buttons are off

// While nothing watches the list, as before the page's script has come, everyone waits. Every
// button reads this, so working it out from `in_view` would double the cost of scrolling a long
// list.
var is_watched = false
var in_view = List<Text>()

pub fn set_watched(is_on: Bool) { @is_watched = is_on }
pub fn set_in_view(take person_ids: List<Text>) { @in_view = person_ids }

// A wait for all only turns off the buttons that are in view, or come into it, since thousands
// would take seconds.
live waiting = Set.of(if start_for_all.running { @in_view } else { @running_by_person.keys() })

pub fn is_waiting(person_id: Str) -> Bool { not @is_watched or @waiting.has(person_id) }

// ## Which taps count

// A finger that lands during the wait may lift after it.
var waiting_at_touch = Set<Text>()

pub fn note_touch() { @waiting_at_touch = @waiting }

// A key has no click count, and an earlier touch doesn't count against it.
pub fn is_meant_for(person_id: Str, click_count: Int) -> Bool {
  if start_for_all.running or is_waiting(person_id) { return false }
  click_count == 0 or not @waiting_at_touch.has(person_id)
}
