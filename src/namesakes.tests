// Telling apart people whose names are alike.
import test_tabs { css }
import server/scenarios { wait }
import ./account { signed_in }
import ./drills { open_office, start_drill }
import ./employees { add_floor, hire }
import ./hearsay { hear }
import ./main { play }
import ./sightings { see }
import ./staff_import

with scenarios, test_tabs

test "a phone shows the initial or the floor that tells two people apart" {
  play(() => {
    officer = open_office()
    floor = add_floor(officer, "Floor 12", 12)
    _ = hire(officer, "Maria Fernanda Rodriguez B.", floor, department: "Research and Development")
    start_drill(officer)
    officer.send(Server.sightings.take_post(1, "Green"))
    phone = officer.open_tab("/roll-call")
    phone.resize(375, 800)
    expect not phone.overflows_horizontally(css(".checklist {each("strong", ".muted")}"))
  })
}

test "a phone shows the whole of any name, department and floor, and news moves no row" {
  letters = (if each(true, false) { "Wmwmw " } else { "Wmwmwm" }).repeat(20)
  (name, place) = (letters.first_bytes(each(5, 25, 100)), letters.first_bytes(each(5, 60)))
  play(() => {
    officer = open_office()
    floor = add_floor(officer, place, 2)
    _ = hire(officer, name, floor, department: place)
    start_drill(officer)
    officer.send(Server.sightings.take_post(1, "Green"))
    phone = officer.open_tab("/roll-call")
    phone.resize(each(320, 430), 800)
    expect not phone.overflows_horizontally(css("html, .checklist :is(strong, small.muted)"))

    // Each line ends above the next.
    lines = phone.bounding_boxes(css(".checklist li:last-child :is(strong, small)"))
    for i in 1..3 { expect lines[i - 1].y + lines[i - 1].height <= lines[i].y }

    rows = phone.bounding_boxes(css(".checklist li"))
    hear(officer, name, :at_home, source: name)
    see(officer, "Ada")
    wait(2s)
    expect phone.bounding_boxes(css(".checklist li")) == rows
  })
}

test "the board's warning says which of the sample's two Sam Taylors may be inside" {
  play(() => {
    officer = signed_in("admin")
    officer.send(Server.staff_import.load_sample())
    start_drill(officer)
    officer.send(Server.sightings.take_post(1, "North car park"))
    see(officer, "Sam Taylor")
    hear(officer, "Sam Taylor", :inside)
    expect officer.open_tab("/")
      .has_text(css(".alert"), "Sam Taylor (Support · First floor) was seen")
  })
}
