// The views that the screens about a drill share.
import icons { Icon }
import locale
import ../../share/occupant { Status }
import ../../share/tally { Tally }
import ../../src/roll { Roll }
import ./stopwatch { RunningClock }
import ./wording { tally_text }

pub view DrillBanner(roll: Roll, children: view()) {
  <div class="banner dark">
    <hgroup>
      <h1>"Drill {roll.number} is under way"</h1>
      if not roll.scenario.is_blank() { <p>{roll.scenario}</p> }
    </hgroup>
    <RunningClock since={roll.started_at}/>
    children()
  </div>
}

pub view Totals(tally: Tally) {
  <dl class="totals">
    <Total
      status={:unaccounted}
      count={tally.unaccounted}
      caption="of {tally.total()} on the roll"
    />
    <Total status={:reported} count={tally.reported} caption="only said to be elsewhere"/>
    <Total status={:seen} count={tally.seen} caption="by a warden, in person"/>
  </dl>
}

view Total(status: Status, count: Int, caption: Str) {
  <div class="is-{status.name}" class.nobody={count == 0}>
    <dt><StatusIcon status={status}/>{status.label}</dt>
    <dd class="figure">"{count}"</dd>
    <dd class="wide-only">{caption}</dd>
  </div>
}

// Hearsay is hatched, so that it can't be taken for a sighting even without its color.
pub view TallyBar(tally: Tally) {
  <div class="tally-bar" role="img" aria-label={tally_text(tally)}>
    <span class="is-seen" style.flex-grow="{tally.seen}"></span>
    <span class="is-reported" style.flex-grow="{tally.reported}"></span>
    <span class="is-unaccounted" style.flex-grow="{tally.unaccounted}"></span>
  </div>
}

pub view StatusIcon(status: Status) {
  match status {
    :seen => <Icon name={icons.check}/>
    :reported => <Icon name={icons.message_circle}/>
    :unaccounted => <Icon name={icons.circle_alert}/>
  }
}

pub view StatusBadge(status: Status) {
  <span class="badge is-{status.name}">{status.label}</span>
}

pub view Stations(roll: Roll) {
  <ul class="stations" aria-label="Assembly points">
    for station in roll.stations {
      // Someone who was ticked at two points counts at the first, so that these add up.
      seen = roll.people.count(it => it.first_seen_at() == station.name)
      <li>
        <Icon name={icons.map_pin}/>
        <div>
          <strong>"{station.name}: {seen} seen"</strong>
          if station.wardens.is_empty() {
            <small class="danger">"No warden"</small>
          } else {
            <small class="muted">{locale.list(station.wardens)}</small>
          }
        </div>
      </li>
    }
  </ul>
}
