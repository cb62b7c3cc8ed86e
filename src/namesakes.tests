// Telling apart people whose names are alike.
import test_tabs { css }
import server/scenarios
import ./drills { open_office, start_drill }
import ./employees { add_floor, hire }
import ./main { play }
import ./sightings

with scenarios, test_tabs

test "a phone shows the initial or the floor that tells two people apart" {
  play(() => {
    officer = open_office()
    floor = add_floor(officer, "Floor 12", 12)
    _ = hire(officer, "Maria Fernanda Rodriguez B.", floor, department: "Research and Development")
    start_drill(officer)
    officer.send(Server.sightings.take_post(1, "Green"))
    phone = officer.open_tab("/roll-call")
    phone.resize(375, 800)
    expect not phone.overflows_horizontally(css(".checklist {each("strong", ".muted")}"))
  })
}
