// The search box and its button, which stay under the header as a warden scrolls.
import test_tabs { BrowserTab, css }
import server/scenarios
import ./main { play }
import ./sightings
import ./helpers/offices { numbered }
import ./helpers/roll_calls { see }
import ./helpers/running_drills { ground_floor_drill }
import ./helpers/tabs { phone_of, scroll }

with scenarios, test_tabs

// Bo has ticked P0000.
fn open_list(is_officer: Bool, width: Int, height: Int) -> BrowserTab {
  (olga, ann, bo) = ground_floor_drill(numbered(40))
  see(bo, "P0000")
  if is_officer { olga.send(Server.sightings.take_post(1, "Green")) }
  phone_of(if is_officer { olga } else { ann }, width, height)
}

// `point_at` fails if something else is at that point.
fn expect_in_reach(phone: BrowserTab, target: Str, height: Int) {
  box = phone.bounding_box(target)
  expect 0.0 <= box.y and box.y + box.height <= F64(height)
  for y in [2.0, box.height / 2.0, box.height - 2.0] { phone.point_at(target, box.width / 2.0, y) }
  expect phone.bounding_box(target) == box
}

fn expect_under_header(phone: BrowserTab, height: Int) {
  for target in ["Find someone", "Hide 1 seen"] { expect_in_reach(phone, target, height) }
  gap = phone.bounding_box(css(".finder")).y - phone.bounding_box(css(".shell > header")).height
  expect gap.abs() < 1.0
}

test "the search box and its button are in reach all the way down, and so is what it finds" {
  (is_officer, width) = (each(false, true), each(390, 320))
  play(() => {
    phone = open_list(is_officer, width, 800)
    for distance in [1400.0, 9000.0] {
      scroll(phone, distance)
      expect_under_header(phone, 800)
    }

    phone.type("Find someone", "P0003")
    for target in [css(".checklist li"), "I see P0003"] { expect_in_reach(phone, target, 800) }
  })
}

test "on any screen, nothing is over the search, its first match or the button that has the focus" {
  set_time_limit(2m)
  (width, height) = each((320, 568), (800, 390), (768, 1024), (1280, 800))
  play(() => {
    phone = open_list(true, width, height)
    for _ in 0..6 {
      scroll(phone, 600.0)
      expect_under_header(phone, height)
    }

    for i in reverse 20..35 {
      phone.focus("I see P00{i}")
      expect_in_reach(phone, "I see P00{i}", height)
    }

    // Everyone matches the first, so the page is no shorter.
    for search in ["Ground", "P001"] {
      scroll(phone, 9000.0)
      phone.type("Find someone", search)
      expect_in_reach(phone, css(".checklist li:first-child"), height)
      expect phone.count(css("button.tick:disabled")) == 0
    }
  })
}
