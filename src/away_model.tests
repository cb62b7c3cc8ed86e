// Runs generated changes to the away list, and drills on generated days, on the server and on a
// plain list of entries. The list follows README.md and NOTES.md, and uses none of the app's code.
import server/scenarios { TestClient, move_clock }
import ./away_list
import ./main { play }
import ./reports
import ./helpers/away_entries { entries, paste }
import ./helpers/offices { friday_office }
import ./helpers/running_drills { end_drill, start_with_list }

type Person = ada | ben  // With only two, entries often overlap.
type Why = Int where 0 <= it <= 3

// Days count from Friday 2027-01-08.
type Day = Int where 0 <= it <= 8
type Weekday = Int where 0 <= it <= 6
type Weekdays = List<Weekday> where it.size <= 3

const reasons: List<Text> = ["Working from home", "On leave", "Off sick", "Off site"]
const weekday_names: List<Text> = ["Fri", "Sat", "Sun", "Mon", "Tue", "Wed", "Thu"]

data Row { person: Person, why: Why, first: Day, days_more: Day, weekdays: Weekdays }

type Action = add(Row) | add_two(Row, Row) | remove(u8) | next_day | drill
type Actions = List<Action> where 10 <= it.size <= 25

fn Row.days(self) -> List<Int> {
  List
    .filled_by(@days_more + 1, i => @first + i)
    .filter(day => @weekdays.is_empty() or @weekdays.any(it => it == day % 7))
}

fn Row.text(self) -> Text {
  (first, last) = ((8 + @first).zero_pad(2), (8 + @first + @days_more).zero_pad(2))
  weekdays = @weekdays.map(it => weekday_names[it]).join(" ")
  "{@person.name},{reasons[@why]},2027-01-{first},2027-01-{last},{weekdays}"
}

fn Row.is_same(self, other: Row) -> Bool {
  Row { ..self, weekdays: other.weekdays } == other
    and @weekdays.all(it => other.weekdays.has(it))
    and other.weekdays.all(it => @weekdays.has(it))
}

fn add(edit listed: List<Row>, olga: TestClient, rows: [Row]) {
  text = rows.map(it => it.text()).join("\n")
  if rows.find_where(it => it.days().is_empty()) is some(wrong) {
    expect paste(olga, text) fails e and e.message.starts_with("Line {wrong + 1}: ")
    return
  }

  before = listed.size
  for row in rows {
    if not listed.any(it => it.is_same(row)) { listed.push(row) }
  }

  added = listed.size - before
  expect paste(olga, text) == (added, rows.size - added)
}

// The reasons in their hearsay, of which there's at most one.
fn expected(listed: [Row], person: Person, today: Int) -> List<Text> {
  var best: Row? = none
  for row in listed {
    if row.person != person or not row.days().has(today) { continue }
    if row.days_more <= (best?.days_more else 8) { best = row }
  }

  if best is some(row) { [reasons[row.why]] } else { [] }
}

test "drills agree with a plain list of entries" (actions: Actions) with scenarios {
  play(() => {
    olga = friday_office()
    var listed = List<Row>(), today = 0, drills = List<List<List<Text>>>()
    for action in actions + [Action.drill] {
      match action {
        :add(row) => add(edit listed, olga, [row])
        :add_two(first, second) => add(edit listed, olga, [first, second])
        :remove(choice) => if not listed.is_empty() {
          position = Int(choice) % listed.size
          entry = entries(olga).sorted_by(it => it.id)[position]
          olga.send(Server.away_list.remove(entry.person.id, entry.id))
          _ = listed.remove(position)
        }
        :next_day => {
          move_clock(24h)
          today += 1
        }
        :drill => {
          hearsay = Person.all.map(person => expected(listed, person, today))
          day = olga.send(Server.away_list.today("Europe/London"))
          expect olga.send(Server.away_list.count(day)) == hearsay.count(it => not it.is_empty())
          start_with_list(olga)
          end_drill(olga)
          drills.push(hearsay)
        }
      }
    }

    // Reading them last shows that no later change has touched them.
    for i, hearsay in drills {
      people = olga.send(Server.reports.one(i + 1)).people.sorted_by(it => it.name)
      expect people.map(person => person.hearsay.map(it => it.reason?.label() else ""))
        == hearsay + [List<Text>(), List<Text>()]
      expect people.all(it => it.sightings.is_empty())
    }
  })
}
