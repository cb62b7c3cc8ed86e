// Runs generated drills on the server and on a plain list of what was recorded, and compares the
// two after each action. The list follows README.md and NOTES.md, and uses none of the app's code.
import server/scenarios { TestClient, kill, move_clock, start }
import ../share/occupant { Occupant, Status }
import ../share/tally { Tally }
import ./drills
import ./hearsay
import ./main { play }
import ./reports
import ./sightings
import ./helpers/roll_calls { current_roll, from_cal, nothing_heard }
import ./helpers/running_drills { five_person_drill, start_drill }

type Caller = officer | ann | bo
type Person = ada | bea  // With only two, actions often meet. The other three are never found.

table Point | label: Str {
  green     | "Green"
  car_park  | "Car park"
}

type Word = seen_at(Point) | at_home | inside

// How many of the latest pieces of hearsay haven't reached a screen.
type Lag = Int where 0 <= it <= 2

type Action =
  | take_post(Caller, Point)
  | tick(Caller, Person, Point, pieces_behind: Lag)
  | hear_at_home(Caller, Person)
  | hear_inside(Caller, Person)
  | take_back(Caller, u8)
  | act_on_last_drill(Caller, Person)
  | end_and_start(warned_of_ada: Bool, warned_of_bea: Bool)
  | set_clock_back
  | restart

type Actions = List<Action> where 10 <= it.size <= 25

data Entry { number: Int, person: Person, caller: Caller, word: Word, stands: Bool = true }

data Model {
  number: Int = 1,
  posts: List<Point?> = [none, :green, :car_park],  // by caller
  entries: List<Entry> = [],
  on_screen: List<(Int, Int)> = [],  // The entries of a tick, and of hearsay that its screen had.
}

fn Model.about(self, number: Int, person: Person) -> List<Entry> {
  @entries.filter(it => it.number == number and it.person == person)
}

fn Model.hearsay_indexes(self, number: Int, person: Person) -> List<Int> {
  List.filled_by(@entries.size, i => i).filter(index => {
    entry = @entries[index]
    entry.number == number and entry.person == person and entry.word is not :seen_at(_)
  })
}

fn Model.status(self, number: Int, person: Person) -> Status {
  words = @about(number, person).filter(it => it.stands).map(it => it.word)
  if words.any(it => it is :seen_at(_)) { return :seen }
  if words.is_empty() or words.has(:inside) { :unaccounted } else { :reported }
}

fn Model.needs_warning(self, number: Int, person: Person) -> Bool {
  @status(number, person) is :unaccounted or @hearsay_indexes(number, person).any(index => {
    is_cleared = @on_screen.any(((tick, said)) => said == index and @entries[tick].stands)
    @entries[index].stands and @entries[index].word is :inside and not is_cleared
  })
}

fn find(people: [Occupant], person: Person) -> Occupant {
  people.first_where(it => it.name.lower_ascii() == person.name) else panic("not on the roll")
}

fn roll_of(officer: TestClient, model: Model, number: Int) -> List<Occupant> {
  if number == model.number { return current_roll(officer).people }
  officer.send(Server.reports.one(number)).people
}

// The server's id for an entry, which it lists in the order that they were made.
fn id_of(officer: TestClient, model: Model, index: Int) -> Text {
  entry = model.entries[index]
  shown = find(roll_of(officer, model, entry.number), entry.person)
  ids = (shown.sightings.map(it => it.id) + shown.hearsay.map(it => it.id)).sorted()
  ids[model.entries[..index].count(it => it.number == entry.number and it.person == entry.person)]
}

fn act(edit model: Model, clients: [TestClient], action: Action) {
  (officer, number) = (clients[0], model.number)
  people = current_roll(officer).people
  match action {
    :take_post(caller, point) => {
      clients[Int(caller)].send(Server.sightings.take_post(number, point.label))
      model.posts[Int(caller)] = point
    }
    :tick(caller, person, point, pieces_behind) => {
      var shown = find(people, person)
      shown.hearsay.truncate(max(0, shown.hearsay.size - pieces_behind))
      reply = clients[Int(caller)].post_call(
        Server.sightings.tick(number, shown.id, point.label, shown.heard())
      )
      if model.posts[Int(caller)] is not none {
        for index in model.hearsay_indexes(number, person)[..shown.hearsay.size] {
          model.on_screen.push((model.entries.size, index))
        }

        model.entries.push(Entry { number, person, caller, word: :seen_at(point) })
      } else {
        expect reply.contains("Choose your assembly point first.")
      }
    }
    :hear_at_home(caller, person) => {
      clients[Int(caller)].send(
        Server.hearsay.record(number, find(people, person).id, from_cal(:at_home))
      )
      model.entries.push(Entry { number, person, caller, word: :at_home })
    }
    :hear_inside(caller, person) => {
      clients[Int(caller)].send(
        Server.hearsay.record(number, find(people, person).id, from_cal(:inside))
      )
      model.entries.push(Entry { number, person, caller, word: :inside })
    }
    :take_back(caller, choice) => if not model.entries.is_empty() {
      index = Int(choice) % model.entries.size
      entry = copy model.entries[index]
      (person_id, id) = (find(people, entry.person).id, id_of(officer, model, index))
      reply = if entry.word is :seen_at(_) {
        clients[Int(caller)].post_call(Server.sightings.withdraw(entry.number, person_id, id))
      } else {
        clients[Int(caller)].post_call(Server.hearsay.withdraw(entry.number, person_id, id))
      }

      may = entry.number == number and (caller == entry.caller or caller is :officer)
      expect (reply.status() < 300) == may
      if may { model.entries[index].stands = false }
    }
    :act_on_last_drill(caller, person) => {
      (client, id) = (clients[Int(caller)], find(people, person).id)
      expect client.send(Server.sightings.take_post(number - 1, "Green")) fails _
      expect client.send(Server.sightings.tick(number - 1, id, "Green", nothing_heard)) fails _
      expect client.send(Server.hearsay.record(number - 1, id, from_cal(:at_home))) fails _
    }
    :end_and_start(warned_of_ada, warned_of_bea) => {
      unwarned = Person.all.filter(it => not [warned_of_ada, warned_of_bea][Int(it)])
      known = people.map(it => it.id).filter(id => unwarned.all(it => find(people, it).id != id))
      reply = officer.post_call(Server.drills.finish(number, known))
      if unwarned.any(it => model.needs_warning(number, it)) {
        expect reply.contains("so the drill hasn't been ended")
      } else {
        start_drill(officer)
        model.number += 1
        model.posts = [none, none, none]
      }
    }
    :set_clock_back => move_clock(-2m)
    :restart => {
      kill()
      start([])
    }
  }
}

// Earlier drills are compared too, since nothing may change them.
fn compare(model: Model, officer: TestClient) {
  past = officer.send(Server.reports.list())
  expect past.size == model.number - 1
  for number in 1..=model.number {
    people = roll_of(officer, model, number)
    for person in Person.all {
      shown = find(people, person)
      expect entries_shown(shown, number, person) == model.about(number, person)
      expect shown.status() == model.status(number, person)
      expect shown.may_be_inside() == model.needs_warning(number, person)
    }

    statuses = Person.all.map(it => model.status(number, it))
    tally = if number == model.number { Tally.of(people) } else { past[number - 1].tally }
    expect tally == Tally {
      seen: statuses.count(it => it is :seen),
      reported: statuses.count(it => it is :reported),
      unaccounted: statuses.count(it => it is :unaccounted) + 3,
    }
  }
}

fn entries_shown(shown: Occupant, number: Int, person: Person) -> List<Entry> {
  ticks = shown.sightings.map(it => {
    (
      it.id,
      it.stamp,
      Word.seen_at(
        Point.all.first_where(point => point.label == it.point) else panic("no such point")
      ),
    )
  })

  stories = shown.hearsay.map(it => {
    (it.id, it.stamp, if it.story == from_cal(:inside) { Word.inside } else { Word.at_home })
  })

  (ticks + stories).sorted_by(it => it.0).map(((_, stamp, word)) => Entry {
    number,
    person,
    caller: Caller.from_name(stamp.warden) else :officer,
    word,
    stands: stamp.withdrawn_by is none,
  })
}

test "the server agrees with a plain list of what was recorded" (actions: Actions) with scenarios {
  play(() => {
    (officer, ann, bo) = five_person_drill()
    clients = [officer, ann, bo]
    var model = Model {}
    for action in actions {
      act(edit model, clients, action)
      compare(model, clients[0])
    }

    for i, client in clients {
      expect current_roll(client).my_point == model.posts[i]?.label
    }
  })
}
