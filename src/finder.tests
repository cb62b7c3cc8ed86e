// The search box and its button, which stay under the header as a warden scrolls.
import test_tabs { BoundingBox, BrowserTab, css }
import server/scenarios { wait }
import ./main { play }
import ./sightings { see }
import ./stray_taps { numbered, phone_of, scroll }
import ./unsent_ticks { alarm_for }

with scenarios, test_tabs

// Bo has ticked P0000.
fn open_list(is_officer: Bool, width: Int, height: Int) -> BrowserTab {
  (olga, ann, bo) = alarm_for(numbered(40))
  see(bo, "P0000")
  if is_officer { olga.send(Server.sightings.take_post(1, "Green")) }
  phone_of(if is_officer { olga } else { ann }, width, height)
}

// `point_at` fails if something else is at that point.
fn expect_in_reach(phone: BrowserTab, target: Str, height: Int) {
  box = phone.bounding_box(target)
  expect 0.0 <= box.y and box.y + box.height <= F64(height)
  for y in [2.0, box.height / 2.0, box.height - 2.0] { phone.point_at(target, box.width / 2.0, y) }
  expect phone.bounding_box(target) == box
}

test "the search box and its button are in reach all the way down, and so is what it finds" {
  (is_officer, width) = (each(false, true), each(390, 320))
  play(() => {
    phone = open_list(is_officer, width, 800)
    for distance in [1400.0, 9000.0] {
      scroll(phone, distance)
      for target in ["Find someone", "Hide 1 seen"] { expect_in_reach(phone, target, 800) }
    }

    phone.type("Find someone", "P0003")
    for target in [css(".checklist li"), "I see P0003"] { expect_in_reach(phone, target, 800) }
  })
}
