// The building from its top floor down, with each floor's people in three groups.
import icons { Icon }
import ../../share/occupant { Occupant, Status }
import ../../share/tally { FloorRoll, Tally, by_floor }
import ../../src/roll { Roll }
import ./drill_parts { TallyBar }
import ./person_dialog { PersonDialog }
import ./sorting { by_name }
import ./wording { evidence }

pub view FloorPlan(roll: Roll) {
  var opened_id: Text? = none

  <div class="floor-plan">
    for group in by_floor(by_name(roll.people)) key group.floor.name {
      <Storey group={group} on.open={@opened_id = value}/>
    }
  </div>
  <PersonDialog roll={roll} id={edit @opened_id}/>
}

view Storey(group: FloorRoll, on.open: Text) {
  live tally = Tally.of(group.people)

  <div class="storey" role="group" aria-label={group.floor.name}>
    <header>
      <span class="level">"{group.floor.level}"</span>
      <div>
        <h3>{group.floor.name}</h3>
        <TallyBar tally={@tally}/>
        <small class="muted">"{@tally.seen} of {@tally.total()} seen"</small>
      </div>
    </header>
    for status in Status.all {
      people = group.people.filter(it => it.status() == status)
      <div class="group is-{status.name}" class.nobody={people.is_empty()}>
        <h4>"{status.label} · {people.size}"</h4>
        <ul>
          for person in people {
            <PersonChip person={person} on.open={on.open(person.id)}/>
          }
        </ul>
      </div>
    }
  </div>
}

view PersonChip(person: Occupant, on.open) {
  live ticks = person.sightings.count(it => it.stands())
  live has_hearsay = person.hearsay.any(it => it.stands())

  <li>
    <button
      class="plain person"
      class.urgent={@ticks == 0 and person.is_said_to_be_inside()}
      on.click={on.open()}
    >
      <span class="name">{person.label()}</span>
      if @ticks > 1 { <b>"×{@ticks}"</b> }
      if @has_hearsay and @ticks > 0 {
        <Icon name={icons.message_circle}/>
        <span class="sr-only">"There's hearsay too"</span>
      } else if @has_hearsay {
        <small>{evidence(person)}</small>
      }
    </button>
  </li>
}
