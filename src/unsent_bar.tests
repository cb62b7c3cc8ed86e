// Where the bar of unsent ticks is on a phone.
import test_tabs { css }
import server/scenarios { wait }
import ../share/tally { Tally }
import ./main { play }
import ./helpers/offices { numbered }
import ./helpers/roll_calls { current_roll }
import ./helpers/running_drills { ground_floor_drill }
import ./helpers/signal { bar }
import ./helpers/tabs { scroll }

with scenarios, test_tabs

test "with 40 of 100 unsent, the bar is small, stays in view and puts nothing out of reach" {
  set_time_limit(3m)
  names = numbered(100)
  play(() => {
    (olga, ann, _) = ground_floor_drill(names)
    phone = ann.open_tab("/")
    phone.resize(390, 800)
    phone.set_network(:offline)
    for name in names[..40] { phone.click("I see {name}") }
    wait(50s)
    expect bar(phone) == "40 ticks weren't sent"
    for distance in [-20000.0, 4000.0, 20000.0] {
      scroll(phone, distance)
      box = phone.bounding_box(css(".unsent-bar"))
      expect box.height <= 160.0 and box.y >= 0.0 and box.y + box.height <= 800.0
      expect not box.overlaps(phone.bounding_box(css("#notices")))
    }

    visitor = phone.bounding_box("Add a visitor")
    expect phone.bounding_box("I see P0099").y > 0.0
    expect visitor.y + visitor.height <= phone.bounding_box(css("#notices")).y
    phone.set_network(:ok)
    phone.click("Send again")
    wait(5s)
    expect Tally.of(current_roll(olga).people).seen == 40 and bar(phone) == ""
  })
}

test "no row moves as the bar comes and goes, and it leaves an officer's links clear" {
  (width, distance) = each((320, 0.0), (390, 20000.0), (768, 20000.0))
  play(() => {
    phone = ground_floor_drill(numbered(12)).0.open_tab("/roll-call")
    phone.resize(width, 800)
    phone.click("Green")
    scroll(phone, distance)
    phone.set_network(:offline)
    phone.click(if distance > 0.0 { "I see P0011" } else { "I see P0000" })
    rows = phone.bounding_boxes(css(".checklist li"))
    wait(35s)
    expect phone.bounding_boxes(css(".checklist li")) == rows
    expect not phone.overflows_horizontally(css(".unsent-bar"))
    box = phone.bounding_box(css(".unsent-bar"))
    expect not box.overlaps(phone.bounding_box(css(".shell > header nav")))

    phone.set_network(:ok)
    phone.click("Send again")
    wait(5s)
    expect bar(phone) == "" and phone.bounding_boxes(css(".checklist li")) == rows
  })
}
