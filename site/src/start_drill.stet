// What an officer sees between drills.
import icons { Icon }
import ../../share/texts { Scenario }
import ../../src/drills
import ../../src/floors
import ../../src/people
import ../../src/points
import ./away_today { AwayCount, Today, time_zone }
import ./form_parts { Field }

pub view StartDrill() {
  // The server works out the day at the alarm, since this screen may have been open all night.
  fn start(scenario: Scenario, uses_away_list: Bool) {
    _ = await Server.drills.start(scenario, if uses_away_list { time_zone() } else { none })
  }

  <main class="flow narrow">
    <hgroup>
      <h1>"No drill is under way"</h1>
      <p>
        "Start one as the alarm sounds. The clock starts, and every warden's screen gets the roll."
      </p>
    </hgroup>
    <form class="card" data-never-store="" on.submit={await start(form)}>
      <Field
        label="Scenario (optional)"
        name="scenario"
        placeholder="East stairs blocked"
        autocomplete="off"
      />
      <div>
        <label>
          <input type="checkbox" role="switch" name="uses_away_list" checked/>
          "Use the away list"
        </label>
        <p class="muted away-count">
          <Today>
            view children(today) { <AwayCount today={today}/> }
          </Today>
        </p>
      </div>
      <button class="primary start"><Icon name={icons.siren}/>"Start a drill"</button>
    </form>
    <Readiness/>
  </main>
}

view Readiness() {
  live all_floors = Server.floors.list()
  live all_points = Server.points.list()
  live accounts = Server.people.list()

  (some(listed_floors), some(listed_points), some(team)) =
    (@all_floors, @all_points, @accounts) else return
  headcount = listed_floors.sum(it => it.headcount)
  wardens = team.count(it => it.role is :warden and not it.is_invited and not it.is_disabled)

  <ul class="list readiness">
    <Prerequisite href="/building" count={listed_floors.size} one="floor" many="floors"/>
    <Prerequisite
      href="/building"
      count={listed_points.size}
      one="assembly point"
      many="assembly points"
    />
    <Prerequisite
      href="/staff"
      count={headcount}
      one="person on the staff list"
      many="people on the staff list"
    />
    <Prerequisite
      href="/people"
      count={wardens}
      one="warden who can sign in"
      many="wardens who can sign in"
    />
  </ul>
}

view Prerequisite(href: Href, count: Int, one: Str, many: Str) {
  <li>
    if count > 0 {
      <Icon name={icons.circle_check} class="success"/>
    } else {
      <Icon name={icons.circle_dashed} class="muted"/>
    }
    <p>{count.with_noun(one, many)}</p>
    verb = if count > 0 { "Review" } else { "Add" }
    <a href={href} aria-label="{verb} {many}">{verb}</a>
  </li>
}
