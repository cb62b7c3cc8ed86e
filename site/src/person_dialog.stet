// All that's been recorded about one person, and the form that adds hearsay.
import icons { Icon }
import widgets/dialog { Dialog }
import ../../share/occupant { Occupant, Stamp }
import ../../share/story { Story, Whereabouts }
import ../../share/texts { Note, Source }
import ../../src/hearsay
import ../../src/roll { Roll }
import ../../src/sightings
import ./dialing { dialed_number }
import ./drill_parts { StatusBadge, StatusIcon }
import ./form_parts { Field }
import ./stopwatch { stopwatch }
import ./wording { retell }

// This is open while `id` names someone on the roll.
pub view PersonDialog(roll: Roll, edit id: Text?) {
  if roll.people.first_where(it => it.id == @id) is some(person) {
    <Dialog aria-label={person.label()} on.close={@id = none}>
      <div class="stack">
        <header>
          <hgroup><h2>{person.name}</h2><p>{person.department_and_floor()}</p></hgroup>
          <StatusBadge status={person.status()}/>
          <button class="ghost icon" aria-label="Close" on.click={@id = none}>
            <Icon name={icons.x}/>
          </button>
        </header>
        if not person.phone.is_blank() { <CallLink phone={person.phone}/> }
        <Statements number={roll.number} person={person}/>
        if roll.lasted is none {
          <HearsayForm roll={roll} person_id={person.id} key={person.id} on.done={@id = none}/>
        }
      </div>
    </Dialog>
  }
}

view CallLink(phone: Str) {
  if dialed_number(phone) is some(number) {
    // A hole would escape a plus, as in %2B, and a tel: link's number has no escapes.
    href: Href = if number.strip_prefix("+") is some(rest) { "tel:+{rest}" } else { "tel:{number}" }

    <a class="button" href={href}><Icon name={icons.phone}/>"Call {phone}"</a>
  } else {
    <p class="row"><Icon name={icons.phone}/>{phone}</p>
  }
}

view Statements(number: Int, person: Occupant) {
  <ul class="list statements" tabindex="-1">
    for tick in person.sightings {
      <StatementRow
        class="is-seen"
        text="Seen at {tick.point}"
        stamp={tick.stamp}
        on.withdraw={await Server.sightings.withdraw(number, person.id, tick.id)}
      >
        <StatusIcon status={:seen}/>
      </StatementRow>
    }
    for said in person.hearsay {
      <StatementRow
        class="is-reported"
        text={retell(said)}
        note={said.story.note}
        stamp={said.stamp}
        on.withdraw={await Server.hearsay.withdraw(number, person.id, said.id)}
      >
        <StatusIcon status={:reported}/>
      </StatementRow>
    }
    if person.sightings.is_empty() and person.hearsay.is_empty() {
      <li class="muted">"Nobody has seen them, or said where they are."</li>
    }
  </ul>
}

view StatementRow(text: Str, note: Str = "", stamp: Stamp, on.withdraw, children: view(), ...li) {
  <li class.withdrawn={stamp.withdrawn_by is not none} ...>
    children()
    <div>
      <p>{text}</p>
      if not note.is_blank() { <q>{note}</q> }
      <small>
        "{stamp.warden} · {stopwatch(stamp.after)} after the alarm"
        if stamp.withdrawn_by is some(name) { " · taken back by {name}" }
      </small>
    </div>
    if stamp.may_withdraw {
      <button class="small" aria-label="Take back: {text}" on.click={await on.withdraw()}>
        "Take back"
      </button>
    }
  </li>
}

view HearsayForm(roll: Roll, person_id: Text, on.done) {
  live choices = whereabouts_in(roll)

  fn record(choice: Size, source: Source, note: Note) {
    await Server.hearsay.record(roll.number, person_id, Story {
      whereabouts: @choices[choice],
      source,
      note,
    })

    on.done()  // Awaiting this would close a record that has been opened since.
  }

  <form key={(roll.number, person_id)} data-never-store="" on.submit={await record(form)}>
    <fieldset>
      <legend>"What have you been told?"</legend>
      <div class="choices">
        for i, choice in @choices key i {
          <label><input type="radio" name="choice" value="{i}" required/>{choice.label()}</label>
        }
      </div>
    </fieldset>
    <Field label="Who says so?" name="source" required autocomplete="off"/>
    <Field label="Note (optional)" name="note" autocomplete="off"/>
    <footer><button class="primary">"Record as hearsay"</button></footer>
  </form>
}

fn whereabouts_in(roll: Roll) -> List<Whereabouts> {
  var choices: List<Whereabouts> = [:at_home, :on_leave, :off_sick, :off_site]
  for station in roll.stations { choices.push(:at_point(station.name)) }
  choices.push(:inside)
  choices
}
