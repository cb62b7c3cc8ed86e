// The list that a warden ticks. Its rows keep their order when someone is ticked, so that each name
// stays where the warden last saw it.
import icons { Icon }
import ../../share/occupant { Occupant }
import ../../share/texts { PlaceName }
import ../../src/roll { Roll }
import ./person_dialog { PersonDialog }
import ./search { Search }
import ./sorting { by_name }
import ./ticking
import ./visitor_dialog { VisitorDialog }
import ./waiting/waits
import ./waiting/watching { WatchList }
import ./wording { evidence }

pub view Checklist(roll: Roll, point: PlaceName) {
  var search = ""
  var hidden_ids = Set<Text>()
  var opened_id: Text? = none
  var is_adding = false
  live everyone =
    by_name(roll.people.filter(it => not it.is_visitor)) + roll.people.filter(it => it.is_visitor)

  // A search finds hidden people too, and they come back by themselves if they need another tick.
  live shown = if @search.is_blank() {
    @everyone.filter(it => it.needs_tick() or not @hidden_ids.has(it.id))
  } else {
    found_by(Search(@search), @everyone)
  }

  live seen_ids = @shown.filter(it => not it.needs_tick()).map(it => it.id)
  live returned_ids =
    roll.people.filter(it => @hidden_ids.has(it.id) and it.needs_tick()).map(it => it.id)

  // Otherwise their next tick would hide them again, and move the rows below.
  task keep_returned_rows {
    restart on @returned_ids

    for id in copy @returned_ids { _ = @hidden_ids.swap_remove(id) }
  }

  // Otherwise a row whose reply was lost would say both "Ticked" and "Not sent".
  task notice_saved_ticks {
    restart on roll

    ticking.forget_saved(roll.number, roll.people)
  }

  // Otherwise a search from far down the list would leave its first matches above the window.
  task show_first_match {
    run while not @search.is_blank()
    restart on @search

    await next_draw()
    if @shown.first() is some(person) { Window.scroll_into_view("row-{person.id}") }
  }

  <div class="finder">
    <input
      type="search"
      aria-label="Find someone"
      placeholder="Name, department or floor"
      autocomplete="off"
      data-never-store=""
      value={edit @search}
    />
    if not @search.is_blank() {
      <button on.click={@search = ""}>"Clear"</button>
    } else if @seen_ids.is_empty() and not @hidden_ids.is_empty() {
      <button on.click={@hidden_ids = Set<Text>()}>"Show all"</button>
    } else {
      <button
        disabled={@seen_ids.is_empty()}
        on.click={for id in copy @seen_ids { _ = @hidden_ids.add(id) }}
      >
        "Hide {@seen_ids.size} seen"
      </button>
    }
  </div>
  <WatchList/>

  // waiting/measuring.stet finds the list by its tag and class, takes each child for a row, and
  // reads `data-search` to tell a warden's own search from other changes.
  <ul class="checklist" data-search={@search}>
    for person in @shown {
      <ChecklistRow
        number={roll.number}
        point={point}
        person={person}
        on.open={@opened_id = person.id}
      />
    }
  </ul>
  if @shown.is_empty() {
    <p class="empty">
      if @search.is_blank() {
        "Everyone has been seen."
      } else {
        "Nobody on the roll matches that."
      }
    </p>
  }
  <button on.click={@is_adding = true}><Icon name={icons.user_plus}/>"Add a visitor"</button>
  if @is_adding {
    <VisitorDialog
      roll={roll}
      suggested_name={@search}
      on.added={@search = value}
      on.close={@is_adding = false}
    />
  }
  <PersonDialog roll={roll} id={edit @opened_id}/>
}

fn found_by(wanted: Search, people: [Occupant]) -> List<Occupant> {
  people.filter(it => wanted.matches("{it.name} {it.department} {it.floor.name}"))
}

view ChecklistRow(number: Int, point: PlaceName, person: Occupant, on.open) {
  live stage = ticking.held.by_row.get((number, person.id))?.stage

  <li id="row-{person.id}" class="is-{person.status().name}">
    <strong>{person.name}</strong>
    <small class="muted">{person.department_and_floor()}</small>
    <small class="evidence" class.beside-mark={@stage == :unsent}>{evidence(person)}</small>
    if @stage == :unsent { <small class="not-sent">"Not sent"</small> }
    <button class="ghost more" aria-label="More about {person.label()}" on.click={on.open()}>
      if person.status() is :seen {
        <Icon name={icons.ellipsis}/>"More"
      } else {
        <Icon name={icons.message_circle}/>"Hearsay"
      }
    </button>
    <TickButton
      number={number}
      point={point}
      person={person}
      is_sending={@stage is some(:sending | :sending_again)}
    />
  </li>
}

// A tick only shows once the server has it. The button stays after another warden's tick, since
// this warden's is worth keeping too.
view TickButton(number: Int, point: PlaceName, person: Occupant, is_sending: Bool) {
  live needs_tick = person.needs_tick()
  live is_waiting = waits.is_waiting(person.id)

  if person.sightings.any(it => it.stands() and it.stamp.is_mine) and not @needs_tick {
    <span class="tick ticked"><Icon name={icons.check}/>"Ticked"</span>
  } else if is_sending {
    <span class="tick muted" role="status">"Sending…"</span>
  } else {
    // waiting/measuring.stet finds this button by `data-person`.
    <button
      class="tick"
      class.primary={@needs_tick}
      aria-label="I see {person.label()}"
      data-person={person.id}
      disabled={@is_waiting}
      on.click={
        if waits.is_meant_for(person.id, event.click_count) { ticking.tick(number, person, point) }
      }
    >
      if @needs_tick { "Here" } else { "Here too" }
    </button>
  }
}
