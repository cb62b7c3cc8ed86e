// The building and its staff list. Each `…_office` sets those up, and returns an officer.
import time
import server/scenarios { TestClient, move_clock }
import ../../share/floor { Floor }
import ../drills
import ../employees { Details, Employee }
import ../floors
import ../points
import ../staff_import
import ./accounts { invited, signed_in }

// Ada and Bea on Ground, and Cal, Dan and Eve on First. The assembly points are Green and Car park.
pub fn five_person_office() -> TestClient {
  officer = signed_in("admin")
  (ground, first) = (add_floor(officer, "Ground", 0), add_floor(officer, "First", 1))
  _ = hire(officer, "Eve", first, department: "Legal", phone: "555 0105")
  _ = hire(officer, "Ada", ground)
  _ = hire(officer, "Bea", ground)
  _ = hire(officer, "Cal", first)
  _ = hire(officer, "Dan", first, department: "Legal")
  for name in ["Green", "Car park"] { officer.send(Server.points.add(name)) }
  officer
}

// Ada on First and Ben on Ground, with the assembly points Green and Quay.
pub fn two_person_office() -> TestClient {
  officer = signed_in("admin")
  _ = hire(officer, "Ada", add_floor(officer, "First", 1))
  _ = hire(officer, "Ben", add_floor(officer, "Ground", 0), department: "Post")
  for name in ["Green", "Quay"] { officer.send(Server.points.add(name)) }
  officer
}

// These people on Ground, with no departments, and the assembly points Green and Quay.
pub fn ground_floor_office(names: [Text]) -> TestClient {
  officer = signed_in("admin")
  _ = add_floor(officer, "Ground", 0)
  rows = names.map(name => "{name},Ground").join("\n")
  if not names.is_empty() { _ = officer.send(Server.staff_import.add_rows(rows)) }
  for name in ["Green", "Quay"] { officer.send(Server.points.add(name)) }
  officer
}

// Ada and Cy on First, and Ben and Dee on Ground, with the assembly point Green, at noon on Friday
// 2027-01-08. Its officer is Olga, where the others' is the admin.
pub fn friday_office() -> TestClient {
  set_clock(signed_in("admin"), "2027-01-08T12:00:00Z")
  admin = signed_in("admin")  // Setting the clock back has ended the first session.
  (first, ground) = (add_floor(admin, "First", 1), add_floor(admin, "Ground", 0))
  for name in ["Ada", "Cy"] { _ = hire(admin, name, first) }
  for name in ["Ben", "Dee"] { _ = hire(admin, name, ground) }
  admin.send(Server.points.add("Green"))
  invited("olga", :officer)
}

pub fn add_floor(officer: TestClient, name: Str, level: Int) -> Text {
  officer.send(Server.floors.add(Floor { name, level }))
}

pub fn hire(
  officer: TestClient,
  name: Str,
  floor_id: Str,
  department: Str = "Sales",
  phone: Str = "",
) -> Text {
  officer.send(Server.employees.add(Details { name, department, floor_id, phone }))
}

// In the Friday's office, this one is on Ground.
pub fn hire_second_ada(officer: TestClient) {
  _ = hire(officer, "Ada", employee(officer, "Ben").details.floor_id)
}

pub fn employee(officer: TestClient, name: Str) -> Employee {
  officer.send(Server.employees.list()).first_where(it => it.details.name == name)
    else panic("not on the staff list")
}

pub fn set_clock(client: TestClient, to: Str) {
  move_clock((time.parse(to) else panic("that's no time")) - client.send(Server.drills.clock()))
}

pub fn numbered_name(number: Int) -> Text { "P{number.zero_pad(4)}" }

// P0000, P0001 and so on.
pub fn numbered(size: Int) -> List<Text> { List.filled_by(size, i => numbered_name(i)) }
