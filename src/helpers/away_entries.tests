// Adding to the away list, and reading it on the day of `friday_office`.
import server/scenarios { TestClient }
import ../../share/absence { Absence }
import ../../share/helpers { on }
import ../away_import
import ../away_list { Entry }
import ./offices { employee }

pub const fridays_rows = """
  Ada, Off sick, 2027-01-08, 2027-01-08
  Ben, working from home, 2027-01-04, 2027-06-30, Mon Fri
  Cy, On leave, 2027-01-09, 2027-01-15
  Dee, Off site, 2027-01-04, 2027-01-15, Thu
  """

// Returns how many were added, and how many were already listed.
pub fn paste(officer: TestClient, rows: Str) -> (Int, Int) {
  outcome = officer.send(Server.away_import.add_rows(rows))
  (outcome.added, outcome.already_listed)
}

pub fn list_away(officer: TestClient, name: Str, absence: Absence) {
  _ = officer.send(Server.away_list.add(employee(officer, name).id, absence))
}

// What's listed on the Friday.
pub fn entries(officer: TestClient) -> List<Entry> {
  officer.send(Server.away_list.list(on("2027-01-08")))
}

pub fn listed_names(officer: TestClient) -> List<Text> {
  entries(officer).map(it => it.person.label)
}
