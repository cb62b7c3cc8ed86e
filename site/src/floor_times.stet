// How long each floor took, with a mark for the moment that each person was accounted for.
import fields
import extra/data_table
import ../../share/doubt { doubt_about, is_in_doubt }
import ../../share/occupant { Occupant }
import ../../share/tally { FloorRoll, Tally, by_floor }
import ../../share/timing { all_accounted_after, last_arrival_after }
import ./printing { screen_paging }
import ./sorting { by_name }
import ./stopwatch { stopwatch }

pub data FloorTime {
  floor: Text,
  last_arrival: Duration?,
  took: Duration?,
  took_text: Text?,
  unaccounted: Int,
}

pub FloorTime is fields.Fields

fn FloorTime.new(group: FloorRoll) -> FloorTime {
  FloorTime {
    floor: group.floor.name,
    last_arrival: last_arrival_after(group.people),
    took: all_accounted_after(group.people),
    took_text: all_accounted_text(group.people),
    unaccounted: Tally.of(group.people).unaccounted,
  }
}

pub view FloorTimes(people: [Occupant]) {
  live groups = by_floor(people)
  live span = timeline_span(people)
  live columns = [
    data_table.column("floor", "Floor", sortable: false),
    data_table.column(
      "timeline",
      "From the alarm to {stopwatch(@span)}",
      cell_class: "timeline-cell",
      has_data: false,
    ),
    data_table.column("last_arrival", "Last arrival", numeric: true),
    data_table.column("took", "All accounted for", numeric: true),
  ]
  live rows = @groups.map(group => FloorTime(group))
  live paging = screen_paging()
  live table = data_table.table(
    @rows,
    row => row.floor,
    @columns,
    @paging.query,
    on.query: @paging.choose(value),
  )

  <section class="floor-times">
    <hgroup>
      <h2>"How long each floor took"</h2>
      <p>{summary(people)} " A dot is someone seen, and a ring is someone only reported."</p>
    </hgroup>
    if is_anyone_in_doubt(people) { <Doubts people={people}/> }
    <data_table.Table table={@table} label="Floor times">
      view cell(row, field) {
        match field {
          "floor" => <strong>{row.floor}</strong>
          "timeline" => {
            if @groups.first_where(it => it.floor.name == row.floor) is some(group) {
              <Timeline people={group.people} span={@span}/>
            }
          }
          "last_arrival" => "{row.last_arrival.map(stopwatch) else "Nobody seen"}"
          else => {
            if row.took_text is some(took) {
              <strong>{took}</strong>
            } else {
              <span class="badge danger">"Never: {row.unaccounted} missing"</span>
            }
          }
        }
      }
    </data_table.Table>
    if @table.page_count > 1 { <data_table.Footer table={@table}/> }
  </section>
}

fn summary(people: [Occupant]) -> Text {
  took = all_accounted_text(people) else return "The building was never fully accounted for."
  "The whole building took {took}."
}

// Each floor's time and the building's are written here, so that none can go out unmarked.
fn all_accounted_text(people: [Occupant]) -> Text? {
  spec has_doubt = any person in people { is_in_doubt(person) }
  claim (result is none) == (all_accounted_after(people) is none)
  claim if all_accounted_after(people) is some(after) {
    if has_doubt { result == "{stopwatch(after)} (in doubt)" } else { result == stopwatch(after) }
  }

  took = stopwatch(try all_accounted_after(people))
  if is_anyone_in_doubt(people) { "{took} (in doubt)" } else { took }
}

fn is_anyone_in_doubt(people: [Occupant]) -> Bool { people.any(it => doubt_about(it) is not none) }

view Doubts(people: [Occupant]) {
  <div class="alert warning doubts">
    <h3>"In doubt"</h3>
    <ul>
      for person in by_name(people) {
        doubt = doubt_about(person) else continue
        <li><strong>{person.label()}</strong>": {doubt.reason}"</li>
      }
    </ul>
  </div>
}

// This ends at the whole minute after the last mark, however late the drill itself was ended.
fn timeline_span(people: [Occupant]) -> Duration {
  latest = people.filter_map(it => it.accounted_after()).max() else 0s
  max(latest, 1m).round_up(1m)
}

view Timeline(people: [Occupant], span: Duration) {
  <svg class="timeline" aria-hidden="true">
    <line x1="0" x2="100%" y1="50%" y2="50%"/>
    if all_accounted_after(people) is some(took) {
      <rect
        class="is-seen"
        class.in-doubt={is_anyone_in_doubt(people)}
        width="{percent(took, span)}%"
        height="100%"
        rx="4"
      />
    } else {
      <rect class="is-unaccounted" width="100%" height="100%" rx="4"/>
    }
    for person in people {
      after = person.accounted_after() else continue
      <circle class="is-{person.status().name}" cx="{percent(after, span)}%" cy="50%" r="5">
        <title>"{person.label()}, {stopwatch(after)}"</title>
      </circle>
    }
  </svg>
}

fn percent(part: Duration, whole: Duration) -> F64 {
  100.0 * part.float_seconds() / whole.float_seconds()
}
