// Drills that start with the away list.
import calls
import tasks
import server/scenarios { TestClient, kill, start }
import ../share/helpers { away }
import ../share/story { Story, listed_story }
import ../share/tally { Tally }
import ./away_list
import ./drills
import ./employees { Employee }
import ./hearsay
import ./main { play }
import ./reports
import ./helpers/accounts { signed_in }
import ./helpers/away_entries { entries, fridays_rows, list_away, paste }
import ./helpers/offices { employee, friday_office }
import ./helpers/roll_calls { current_roll, hear, occupant, reported, take_back_hearsay }
import ./helpers/running_drills {
  end_drill, friday_drill_with_two_away, start_drill, start_with_list,
}

with scenarios

fn reasons(client: TestClient, name: Str) -> List<Text> {
  occupant(client, name).hearsay.map(it => it.reason?.label() else "")
}

test "whoever is away today starts with one piece of hearsay, whose reason only officers get" {
  play(() => {
    (olga, ann) = friday_drill_with_two_away()
    kill()
    start([])
    expect Tally.of(current_roll(ann).people) == Tally { seen: 0, reported: 2, unaccounted: 2 }
    expect reasons(olga, "Ada") == ["Off sick"] and reasons(olga, "Ben") == ["Working from home"]
    expect reasons(ann, "Ada") == [""]

    said = occupant(ann, "Ada").hearsay[0]
    expect said.story == Story { whereabouts: :listed_away, source: "the away list" }
    expect said.stamp.warden == "olga" and said.stamp.after == 0s
    expect take_back_hearsay(ann, "Ada", 0) fails e and e.kind is :forbidden
  })
}

test "a change to the list waits for the next drill, and its hearsay is like any other" {
  play(() => {
    (olga, ann) = friday_drill_with_two_away()
    (before, adas) = (current_roll(olga), entries(olga)[0])
    olga.send(Server.away_list.remove(adas.person.id, adas.id))
    list_away(olga, "Cy", away(:off_site, "2027-01-08", "2027-01-08"))
    expect current_roll(olga) == before

    hear(ann, "Ben", :inside)
    expect reported(olga) == ["Ada"]
    take_back_hearsay(olga, "Ada", 0)
    expect Tally.of(current_roll(olga).people).unaccounted == 4
    end_drill(olga)
    start_with_list(olga)
    expect reported(olga) == ["Ben", "Cy"]
  })
}

test "a drill keeps the reason of someone who then leaves the staff list" {
  play(() => {
    (olga, _) = friday_drill_with_two_away()
    olga.send(Server.employees.remove(calls.Seen<List<Employee>>.of([employee(olga, "Ada")])))
    expect reasons(olga, "Ada") == ["Off sick"]
  })
}

test "of several entries, the shortest and then the last gives the reason, unless the list is off" {
  play(() => {
    olga = friday_office()
    list_away(olga, "Ada", away(:on_leave, "2027-01-04", "2027-01-08"))
    list_away(olga, "Ada", away(:at_home, "2027-01-01", "2027-12-31"))
    start_with_list(olga)
    expect reasons(olga, "Ada") == ["On leave"]
    end_drill(olga)

    list_away(olga, "Ada", away(:off_sick, "2027-01-08", "2027-01-12"))
    start_with_list(olga)
    expect reasons(olga, "Ada") == ["Off sick"]
    expect olga.send(Server.reports.one(1)).people[0].hearsay[0].reason?.label() == "On leave"
    end_drill(olga)

    start_drill(olga)
    expect Tally.of(current_roll(olga).people).unaccounted == 4
  })
}

test "nobody can type the away list's hearsay" {
  play(() => {
    (olga, ann) = friday_drill_with_two_away()
    forging = Server.hearsay.record(1, occupant(ann, "Cy").id, listed_story)
    for client in [olga, ann] { expect client.send(forging) fails e and e.kind is :invalid }
  })
}

test "a drill doesn't start with the list in a time zone that the server doesn't know" {
  play(() => {
    olga = friday_office()
    expect olga.send(Server.drills.start("", "Mars/Olympus")) fails e
      and e.message.contains("time zone")
    expect olga.send(Server.drills.current()) is none
  })
}

test "a drill that starts during a paste has all of it or none" {
  paster = each(0, 1)
  play(() => {
    officers = [friday_office(), signed_in("admin")]
    _ = tasks.map_index(2, i => {
      if i == paster { _ = paste(officers[i], fridays_rows) } else { start_with_list(officers[i]) }
    })

    names = reported(officers[0])
    expect names.is_empty() or names == ["Ada", "Ben"]
  })
}
