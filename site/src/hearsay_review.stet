// What became of each piece of hearsay. An officer can follow up whatever no tick has settled.
import calls
import fields
import extra/data_table
import ../../share/occupant { Hearsay, Occupant }
import ../../share/verdict { Verdict, judge, outcome }
import ../../src/reports
import ../../src/roll { Roll }
import ./list_alone { has_list_hearsay }
import ./printing { screen_paging }
import ./sorting { by_name }
import ./stopwatch { stopwatch }
import ./wording { retell }

pub data ReviewRow { name: Text, verdict: Verdict, is_from_list: Bool, person_id: Text, id: Text }
pub ReviewRow is fields.Fields

fn review_rows(person: Occupant) -> List<ReviewRow> {
  person.hearsay.filter(it => it.stands()).map(said => ReviewRow {
    name: person.label(),
    verdict: outcome(said, person.sightings),
    is_from_list: said.is_from_list(),
    person_id: person.id,
    id: said.id,
  })
}

pub view HearsayReview(roll: Roll) {
  live columns = [
    data_table.column("name", "About"),
    data_table.column("said", "What was said", cell_class: "wrap", has_data: false),
    data_table.column("verdict", "Outcome"),
    data_table.column("grounds", "How we know", cell_class: "wrap", has_data: false),
  ]
  live rows = by_name(roll.people).flat_map(review_rows)
  live paging = screen_paging()
  live table = data_table.table(
    @rows,
    row => row.id,
    @columns,
    @paging.query,
    default_sort: "verdict",
    on.query: @paging.choose(value),
  )

  <section class="hearsay-review">
    <hgroup>
      <h2>"Which hearsay proved wrong"</h2>
      if has_list_hearsay(roll.people) {
        <p>"The away list: {summary(@rows.filter(it => it.is_from_list))}"</p>
        <p>"Wardens' hearsay: {summary(@rows.filter(it => not it.is_from_list))}"</p>
      } else if not @rows.is_empty() {
        <p>{summary(@rows)}</p>
      }
    </hgroup>
    <data_table.Table table={@table} label="Hearsay" empty="There's no hearsay to check.">
      view cell(row, field) {
        person = roll.people.first_where(it => it.id == row.person_id) else return
        said = person.hearsay.first_where(it => it.id == row.id) else return
        match field {
          "name" => <strong>{row.name}</strong>
          "said" => <Retelling said={said}/>
          "verdict" => <VerdictBadge verdict={row.verdict}/>
          else => <Grounds number={roll.number} person={person} said={said}/>
        }
      }
    </data_table.Table>
    if @table.page_count > 1 { <data_table.Footer table={@table}/> }
  </section>
}

fn summary(rows: [ReviewRow]) -> Text {
  if rows.is_empty() { return "none" }
  Verdict.all.map(verdict => "{rows.count(it => it.verdict == verdict)} {verdict.name}").join(" · ")
}

view Retelling(said: Hearsay) {
  <div>
    <p>{retell(said)}</p>
    if not said.story.note.is_blank() { <p><q>{said.story.note}</q></p> }
    <small class="muted">"Recorded by {said.stamp.warden} at {stopwatch(said.stamp.after)}"</small>
  </div>
}

view VerdictBadge(verdict: Verdict) {
  match verdict {
    :wrong => <span class="badge danger">"Proved wrong"</span>
    :unchecked => <span class="badge warning">"Unchecked"</span>
    :right => <span class="badge success">"Proved right"</span>
  }
}

view Grounds(number: Int, person: Occupant, said: Hearsay) {
  live decision = calls.deciding_on(said.finding?.was_right)

  fn find(was_right: Bool?) {
    await Server.reports.follow_up(number, person.id, said.id, @decision.seen, was_right)
  }

  <div class="grounds row" tabindex="-1">
    if judge(said.story.whereabouts, person.sightings) is not :unchecked {
      for tick in person.sightings if tick.stands() {
        <p>"{tick.stamp.warden} saw them at {tick.point} at {stopwatch(tick.stamp.after)}."</p>
      }
    } else if said.finding is some(finding) {
      <p>"{finding.officer} followed it up."</p>
      <button
        class="link screen-only"
        aria-label="Undo the finding about {person.label()}"
        on.click={await find(none)}
      >
        "Undo"
      </button>
    } else {
      <button
        class="small screen-only"
        aria-label="It was right about {person.label()}"
        on.click={await find(true)}
      >
        "It was right"
      </button>
      <button
        class="small screen-only"
        aria-label="It was wrong about {person.label()}"
        on.click={await find(false)}
      >
        "It was wrong"
      </button>
    }
  </div>
}
