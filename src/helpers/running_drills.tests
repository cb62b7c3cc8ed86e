// Starting and ending drills. Each of the first five sets up the office that it's named after, and
// starts drill 1 there.
import server/scenarios { TestClient, wait }
import ../drills
import ../sightings
import ./accounts { invited }
import ./away_entries { fridays_rows, paste }
import ./offices { five_person_office, friday_office, ground_floor_office, two_person_office }
import ./roll_calls { current_roll, hear, see }

// Returns the officer, Ann, who is at Green, and Bo, who is at Car park.
pub fn five_person_drill() -> (TestClient, TestClient, TestClient) {
  (officer, ann, bo) = (five_person_office(), invited("ann"), invited("bo"))
  start_drill(officer)
  ann.send(Server.sightings.take_post(1, "Green"))
  bo.send(Server.sightings.take_post(1, "Car park"))
  (officer, ann, bo)
}

// Returns the officer, Ann, who is at Green, and Bo, who has no post.
pub fn two_person_drill() -> (TestClient, TestClient, TestClient) {
  (officer, ann, bo) = (two_person_office(), invited("ann"), invited("bo"))
  start_drill(officer)
  ann.send(Server.sightings.take_post(1, "Green"))
  (officer, ann, bo)
}

// Returns the officer, Ann, who is at Green, and Bo, who is at Quay.
pub fn ground_floor_drill(names: [Text]) -> (TestClient, TestClient, TestClient) {
  (olga, ann, bo) = (ground_floor_office(names), invited("ann"), invited("bo"))
  start_drill(olga)
  ann.send(Server.sightings.take_post(1, "Green"))
  bo.send(Server.sightings.take_post(1, "Quay"))
  (olga, ann, bo)
}

// The away list has Ada off sick and Ben at home. Returns Olga, and Ann, who is at Green.
pub fn friday_drill_with_two_away() -> (TestClient, TestClient) {
  (olga, ann) = (friday_office(), invited("ann"))
  _ = paste(olga, fridays_rows)
  start_with_list(olga)
  ann.send(Server.sightings.take_post(1, "Green"))
  (olga, ann)
}

// Ada, Bea and Cal were seen, and Dan and Eve only reported. Bea was wrongly said to be at home.
// Returns the officer and Ann.
pub fn ended_five_person_drill() -> (TestClient, TestClient) {
  (officer, ann, bo) = five_person_drill()
  wait(30s)
  hear(ann, "Bea", :at_home)
  hear(ann, "Cal", :at_point("Car park"), source: "Ada")
  wait(30s)
  see(ann, "Ada")
  see(bo, "Cal")
  hear(bo, "Dan", :off_sick)
  wait(1m)
  hear(bo, "Eve", :on_leave)
  wait(90s)
  see(bo, "Bea")
  wait(1m)
  see(bo, "Ada")
  end_drill(officer)
  (officer, ann)
}

pub fn start_drill(officer: TestClient) { _ = officer.send(Server.drills.start("")) }

pub fn start_with_list(officer: TestClient) {
  _ = officer.send(Server.drills.start("", "Europe/London"))
}

pub fn end_drill(officer: TestClient) {
  shown = current_roll(officer)
  officer.send(Server.drills.finish(shown.number, shown.people.map(it => it.id)))
}
