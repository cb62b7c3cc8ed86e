// A warden's screen. They wait for a drill, say where they're standing, and then call the roll.
import icons { Icon }
import locale
import widgets/menus
import ../../share/tally { Tally }
import ../../src/drills
import ../../src/roll { Roll }
import ../../src/sightings
import ./checklist { Checklist }
import ./drill_parts { DrillBanner, TallyBar }
import ./layout { Shell }
import ./wording { tally_text }

// A warden gets the same at "/", where an officer has the board.
view RollCallScreen() at "/roll-call" in Shell {
  live current = await Server.drills.current()

  <RollCall current={@current}/>
}

pub view RollCall(current: Roll?) {
  <main class="flow narrow roll-call">
    if current is some(roll) {
      <title>"Drill {roll.number}: roll call"</title>
      <DrillBanner roll={roll}/>
      if roll.my_point is some(point) {
        <Post roll={roll} point={point}/>
        <Checklist roll={roll} point={point} key={roll.number}/>
      } else {
        <PostChooser roll={roll}/>
      }
    } else {
      <div class="standby">
        <Icon name={icons.bell_off}/>
        <h1>"No drill is under way"</h1>
        <p class="muted">"When the safety officer starts one, the roll appears here by itself."</p>
      </div>
    }
  </main>
}

view PostChooser(roll: Roll) {
  <h2>"Where are you standing?"</h2>
  <div class="stack">
    for station in roll.stations {
      <button
        class="post-choice"
        aria-label={station.name}
        on.click={await Server.sightings.take_post(roll.number, station.name)}
      >
        <Icon name={icons.map_pin}/>
        <span>
          <strong>{station.name}</strong>
          <small class="muted">
            if station.wardens.is_empty() {
              "No warden yet"
            } else {
              "With {locale.list(station.wardens)}"
            }
          </small>
        </span>
      </button>
    }
  </div>
}

view Post(roll: Roll, point: Str) {
  live tally = Tally.of(roll.people)

  <div class="post">
    <menus.Select aria-label="Your assembly point">
      view label() { <Icon name={icons.map_pin}/>"You're at {point}" }
      for station in roll.stations {
        <menus.Option
          selected={station.name == point}
          on.click={await Server.sightings.take_post(roll.number, station.name)}
        >
          {station.name}
        </menus.Option>
      }
    </menus.Select>
    <TallyBar tally={@tally}/>
    <p class="muted">{tally_text(@tally)}</p>
  </div>
}
