// Reading the roll of the drill that's under way, and ticking and hearsay by a person's name.
import server/scenarios { TestClient }
import ../../share/occupant { Heard, Occupant }
import ../../share/story { Story, Whereabouts }
import ../drills
import ../hearsay
import ../roll { Roll }
import ../sightings

pub fn current_roll(client: TestClient) -> Roll {
  client.send(Server.drills.current()) else panic("no drill is under way")
}

pub fn occupant(client: TestClient, name: Str) -> Occupant {
  current_roll(client).people.first_where(it => it.name == name) else panic("not on the roll")
}

// Whom each tick on the server is of, in the roll's order. One that was taken back is there too.
pub fn saved_ticks(client: TestClient) -> List<Text> {
  current_roll(client).people.flat_map(person => person.sightings.map(_ => Text(person.name)))
}

pub fn reported(client: TestClient) -> List<Text> {
  current_roll(client).people.filter(it => it.status() is :reported).map(it => it.name).sorted()
}

pub const nothing_heard = Heard { last_id: none }

// Ticks them from a screen that's up to date.
pub fn see(warden: TestClient, name: Str) {
  (shown, person) = (current_roll(warden), occupant(warden, name))
  point = shown.my_point else "Green"
  warden.send(Server.sightings.tick(shown.number, person.id, point, person.heard()))
}

pub fn take_back_tick(client: TestClient, name: Str, position: Int = 0) {
  person = occupant(client, name)
  client.send(Server.sightings.withdraw(1, person.id, person.sightings[position].id))
}

pub fn from_cal(whereabouts: Whereabouts) -> Story { Story { whereabouts, source: "Cal" } }

pub fn hear(warden: TestClient, name: Str, whereabouts: Whereabouts, source: Str = "Cal") {
  (number, id) = (current_roll(warden).number, occupant(warden, name).id)
  warden.send(Server.hearsay.record(number, id, Story { whereabouts, source }))
}

pub fn take_back_hearsay(client: TestClient, name: Str, position: Int) {
  person = occupant(client, name)
  client.send(Server.hearsay.withdraw(1, person.id, person.hearsay[position].id))
}
