// Telling apart people whose names are alike.
import test_tabs { css }
import server/scenarios { wait }
import ../share/story { Story }
import ./drills
import ./hearsay
import ./main { play }
import ./sightings
import ./staff_import
import ./helpers/accounts { signed_in }
import ./helpers/offices { add_floor, five_person_office, hire }
import ./helpers/roll_calls { current_roll, hear, see }
import ./helpers/running_drills { start_drill }

with scenarios, test_tabs

test "a phone shows the initial or the floor that tells two people apart" {
  play(() => {
    officer = five_person_office()
    floor = add_floor(officer, "Floor 12", 12)
    _ = hire(officer, "Maria Fernanda Rodriguez B.", floor, department: "Research and Development")
    start_drill(officer)
    officer.send(Server.sightings.take_post(1, "Green"))
    phone = officer.open_tab("/roll-call")
    phone.resize(375, 800)
    expect not phone.overflows_horizontally(css(".checklist {each("strong", ".muted")}"))
  })
}

test "a phone shows the whole of any name, department and floor, and news moves no row" {
  letters = (if each(true, false) { "Wmwmw " } else { "Wmwmwm" }).repeat(20)
  (name, place) = (letters.first_bytes(each(5, 25, 100)), letters.first_bytes(each(5, 60)))
  play(() => {
    officer = five_person_office()
    floor = add_floor(officer, place, 2)
    _ = hire(officer, name, floor, department: place)
    start_drill(officer)
    officer.send(Server.sightings.take_post(1, "Green"))
    phone = officer.open_tab("/roll-call")
    phone.resize(each(320, 430), 800)
    expect not phone.overflows_horizontally(css("html, .checklist :is(strong, small.muted)"))

    // Each line ends above the next.
    lines = phone.bounding_boxes(css(".checklist li:last-child :is(strong, small)"))
    for i in 1..3 { expect lines[i - 1].y + lines[i - 1].height <= lines[i].y }

    rows = phone.bounding_boxes(css(".checklist li"))
    hear(officer, name, :at_home, source: name)
    see(officer, "Ada")
    wait(2s)
    expect phone.bounding_boxes(css(".checklist li")) == rows
  })
}

test "the board's warning says which of the sample's two Sam Taylors may be inside" {
  play(() => {
    officer = signed_in("admin")
    officer.send(Server.staff_import.load_sample())
    start_drill(officer)
    officer.send(Server.sightings.take_post(1, "North car park"))
    see(officer, "Sam Taylor")
    hear(officer, "Sam Taylor", :inside)
    expect officer.open_tab("/")
      .has_text(css(".alert"), "Sam Taylor (Support · First floor) was seen")
  })
}

// Returns the department and floor that follow each mention of Sam, or "" where neither does.
fn sams_in(text: Str, places: [Text]) -> Set<Text> {
  mentions = text.replace("SAM", "Sam").replace(" (", "").replace("\n", "").split_text("Sam").list()
  Set.of(mentions[1..].map(rest => places.first_where(it => rest.starts_with(it)) else ""))
}

// It reads whole screens, so it also covers whatever is added to them later.
test "wherever someone who has a namesake is named, it says which of them is meant" {
  (department, floor) = each(("Legal", "Loft"), ("Sales", "Attic"))
  places: List<Text> = ["Sales · Loft", "{department} · {floor}"]
  meant = each(0, 1)
  (both, just_one) = (Set.of(places), Set.of([copy places[meant]]))
  play(() => {
    officer = five_person_office()
    for name in ["Loft", "Attic"] { _ = add_floor(officer, name, 2) }
    rows: Text = "Sam,Loft,Sales\n{each("Sam", "SAM")},{floor},{department}"
    _ = officer.send(Server.staff_import.add_rows(rows))
    start_drill(officer)
    officer.send(Server.sightings.take_post(1, "Green"))
    expect sams_in(officer.open_tab("/roll-call").screen(), places) == both

    people = current_roll(officer).people
    for person in people {
      officer.send(Server.sightings.tick(1, person.id, "Green", person.heard()))
    }

    story = Story { whereabouts: :inside, source: "Cal" }
    officer.send(Server.hearsay.record(1, people[people.size - 2 + meant].id, story))
    expect officer.send(Server.drills.finish(1, [])) fails e
      and sams_in(e.message, places) == just_one

    tab = officer.open_tab("/")
    expect sams_in(tab.screen(), places) == both
    expect sams_in(tab.texts(css(".alert")).join(""), places) == just_one
    tab.click("End the drill")
    expect sams_in(tab.texts(css("dialog")).join(""), places) == just_one
    tab.click("End it")
    for _ in 0..2 {
      expect sams_in(tab.screen(), places) == both
      expect sams_in(tab.texts(css(".hearsay-review td")).join(""), places) == just_one
      tab.click(css(".grounds button:first-of-type"))
    }
  })
}
