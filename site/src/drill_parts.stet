// The pieces that the screens about a drill share.
import icons { Icon }
import locale
import ../../share/occupant { Hearsay, Occupant, Status }
import ../../share/tally { Tally }
import ../../src/roll { Roll }
import ./stopwatch { RunningClock }

pub view DrillBanner(roll: Roll, children: view()) {
  <div class="banner dark">
    <hgroup>
      <h1>"Drill {roll.number} is under way"</h1>
      if not roll.scenario.is_blank() { <p>{roll.scenario}</p> }
    </hgroup>
    <RunningClock since={roll.started_at}/>
    children()
  </div>
}

pub view Totals(tally: Tally) {
  <dl class="totals">
    <Total
      status={:unaccounted}
      count={tally.unaccounted}
      caption="of {tally.total()} on the roll"
    />
    <Total status={:reported} count={tally.reported} caption="only said to be elsewhere"/>
    <Total status={:seen} count={tally.seen} caption="by a warden, in person"/>
  </dl>
}

// Whether the away list gave this drill any hearsay, even if that's been taken back.
pub fn has_list_hearsay(people: [Occupant]) -> Bool {
  people.any(person => person.hearsay.any(it => it.is_from_list()))
}

pub fn list_alone_text(people: [Occupant]) -> Text? {
  if not has_list_hearsay(people) { return none }
  count = people.count(it => it.is_reported_by_list_alone())
  "{count.with_noun("is", "are")} reported by the away list alone."
}

pub view ListAlone(people: [Occupant]) {
  if list_alone_text(people) is some(text) {
    <p class="list-alone"><Icon name={icons.calendar_off}/>{text}</p>
  }
}

view Total(status: Status, count: Int, caption: Str) {
  <div class="is-{status.name}" class.nobody={count == 0}>
    <dt><StatusIcon status={status}/>{status.label}</dt>
    <dd class="figure">"{count}"</dd>
    <dd class="wide-only">{caption}</dd>
  </div>
}

// Hearsay is hatched, so that it can't be taken for a sighting even without its color.
pub view TallyBar(tally: Tally) {
  <div class="tally-bar" role="img" aria-label={describe(tally)}>
    <span class="is-seen" style.flex-grow="{tally.seen}"></span>
    <span class="is-reported" style.flex-grow="{tally.reported}"></span>
    <span class="is-unaccounted" style.flex-grow="{tally.unaccounted}"></span>
  </div>
}

pub fn describe(tally: Tally) -> Text {
  "{tally.seen} seen · {tally.reported} reported · {tally.unaccounted} unaccounted for"
}

pub view StatusIcon(status: Status) {
  match status {
    :seen => <Icon name={icons.check}/>
    :reported => <Icon name={icons.message_circle}/>
    :unaccounted => <Icon name={icons.circle_alert}/>
  }
}

pub view StatusBadge(status: Status) {
  <span class="badge is-{status.name}">{status.label}</span>
}

// What their status rests on, in a few words.
pub fn evidence(person: Occupant) -> Text {
  if person.may_have_gone_back_in() { return "Seen, then said to be inside" }

  ticks = person.sightings.filter(it => it.stands())
  if ticks.first() is some(first) {
    if ticks.size == 1 { return "Seen at {first.point}" }
    return "Seen at {first.point} ({ticks.size} ticks)"
  }

  if person.is_said_to_be_inside() { return "Said to be still inside" }
  latest = person.hearsay.last_where(it => it.stands()) else return ""
  retell(latest)
}

// The list's hearsay is worded apart, since anyone can type "the away list" as their source.
pub fn retell(said: Hearsay) -> Text {
  story = said.story
  if not said.is_from_list() { return "{story.whereabouts.label()}, says {story.source}" }
  reason = said.reason else return story.whereabouts.label()
  "{reason.label()}, from {story.source}"
}

pub fn by_name(take people: List<Occupant>) -> List<Occupant> {
  locale.sort_by(edit people, it => it.name)
  people
}
