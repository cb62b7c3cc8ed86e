import calls { Edit, Seen }
import tasks
import server/scenarios { kill, start }
import ../share/helpers { away, on }
import ./employees { Details, Employee }
import ./main { play }
import ./helpers/accounts { invited, signed_in }
import ./helpers/away_entries { entries, list_away, listed_names }
import ./helpers/offices { employee, friday_office, hire, set_clock }

with scenarios

test "the list has the entries that aren't over, and counts each person once, after a restart too" {
  play(() => {
    olga = friday_office()
    list_away(olga, "Ada", away(:on_leave, "2027-01-04", "2027-01-08"))
    list_away(olga, "Ada", away(:at_home, "2027-01-01", "2027-12-31"))
    list_away(olga, "Ben", away(:off_sick, "2027-01-04", "2027-01-07"))
    list_away(olga, "Cy", away(:on_leave, "2027-01-09", "2027-01-15"))
    kill()
    start([])
    expect listed_names(olga) == ["Ada", "Ada", "Cy"]
    expect olga.send(Server.away_list.count(on("2027-01-08"))) == 1
    expect olga.send(Server.away_list.count(on("2027-01-09"))) == 2

    leave = entries(olga)[0]
    olga.send(Server.away_list.remove(leave.person.id, leave.id))
    expect entries(olga).map(it => it.absence.reason.name) == ["at_home", "on_leave"]
  })
}

test "an entry that covers no day, or is about nobody, is refused" {
  play(() => {
    olga = friday_office()
    expect list_away(olga, "Cy", away(:on_leave, "2027-01-11", "2027-01-14", [:friday])) fails e
      and e.message == "None of those weekdays falls between the first and last days."
    expect olga.send(
      Server.away_list.add("zed", away(:on_leave, "2027-01-11", "2027-01-14"))
    ) fails e and e.field == "person_id"
    expect entries(olga).is_empty()
  })
}

test "of two officers who add the same entry at once, one is told that it's already listed" {
  play(() => {
    officers = [friday_office(), signed_in("admin")]
    ada = employee(officers[0], "Ada").id
    absences = [
      away(:at_home, "2027-01-04", "2027-06-30", [:monday, :friday]),
      away(:at_home, "2027-01-04", "2027-06-30", [:friday, :monday]),
    ]

    replies = tasks.map_index(2, i => officers[i].send(Server.away_list.add(ada, absences[i])))
    expect replies.map(it => (it.added, it.already_listed)).sorted() == [(0, 1), (1, 0)]
    expect listed_names(officers[0]) == ["Ada"]
  })
}

test "entries follow someone who is renamed or moved, and go when they leave" {
  play(() => {
    olga = friday_office()
    for name in ["Cy", "Ben"] {
      list_away(olga, name, away(:on_leave, "2027-01-08", "2027-01-15"))
    }

    (cy, ben) = (employee(olga, "Cy"), employee(olga, "Ben"))
    moved = Details { ..cy.details, name: "Ada", floor_id: ben.details.floor_id }
    _ = olga.send(Server.employees.update(cy.id, Edit.of(cy.details, moved)))
    expect listed_names(olga) == ["Ada (Sales · Ground)", "Ben"]

    olga.send(Server.employees.remove(Seen<List<Employee>>.of([ben])))
    _ = hire(olga, "Ben", ben.details.floor_id)
    expect listed_names(olga) == ["Ada (Sales · Ground)"]
  })
}

test "today is the server's date in the zone that's given, and is never a guess" {
  play(() => {
    olga = friday_office()
    set_clock(olga, "2027-01-08T23:30:00Z")
    expect olga.send(Server.away_list.today("Europe/London")) == on("2027-01-08")
    expect olga.send(Server.away_list.today("Europe/Berlin")) == on("2027-01-09")
    expect olga.send(Server.away_list.today(each("", "Mars/Olympus"))) fails e
      and e.message.contains("time zone")
  })
}

test "a warden can't read or change the list" {
  play(() => {
    (olga, ann) = (friday_office(), invited("ann"))
    list_away(olga, "Ada", away(:off_sick, "2027-01-08", "2027-01-08"))
    entry = entries(olga)[0]
    expect entries(ann) fails e and e.kind is :forbidden
    expect ann.send(Server.away_list.count(on("2027-01-08"))) fails e and e.kind is :forbidden
    expect ann.send(Server.away_list.add(entry.person.id, entry.absence)) fails e
      and e.kind is :forbidden
    expect ann.send(Server.away_list.remove(entry.person.id, entry.id)) fails e
      and e.kind is :forbidden
  })
}
