// Ticks that are still being retried when their warden's session ends.
import test_tabs { BrowserTab, css, role }
import server/scenarios { TestClient, wait }
import ./main { play }
import ./sightings
import ./helpers/accounts { end_session, sign_in_by_form }
import ./helpers/offices { numbered }
import ./helpers/roll_calls { current_roll, saved_ticks }
import ./helpers/running_drills { ground_floor_drill }
import ./helpers/signal { bar }
import ./helpers/tabs { phone_of }

with scenarios, test_tabs

// Returns the officer, and Ann's phone.
fn twelve_meet_an_ended_session() -> (TestClient, BrowserTab) {
  (olga, ann, _) = ground_floor_drill(numbered(40))
  phone = phone_of(ann)
  phone.set_network(:offline)
  for name in numbered(12) { phone.click("I see {name}") }
  end_session(ann)
  wait(3s)
  phone.set_network(:ok)
  wait(5s)
  expect phone.is_visible("Your session has ended.") and saved_ticks(olga).is_empty()
  (olga, phone)
}

test "they leave the sign-in form clear, and are unsent once she has signed in again" {
  set_time_limit(2m)
  play(() => {
    (olga, phone) = twelve_meet_an_ended_session()
    form = phone.bounding_box(css("dialog form"))
    expect not phone.bounding_boxes(css("#notices, .toasts")).any(it => it.overlaps(form))
    sign_in_by_form(phone, "ann", "a-password")
    wait(10s)
    expect bar(phone) == "12 ticks weren't sent" and phone.count(role(:alert)) == 0
    phone.click("Send again")
    wait(5s)
    expect saved_ticks(olga) == numbered(12)
    ticks = current_roll(olga).people.flat_map(it => it.sightings)
    expect ticks.all(it => it.stamp.warden == "ann" and it.point == "Green")
  })
}

test "they're never sent for someone else who signs in, on that page or in another tab" {
  set_time_limit(2m)
  play(() => {
    (olga, phone) = twelve_meet_an_ended_session()
    tab = if each(true, false) { phone } else { test_tabs.open_tab("/", browser: "phone") }
    sign_in_by_form(tab, "bo", "a-password")
    wait(40s)
    expect phone.is_visible("You're at Quay") and bar(phone) == "" and saved_ticks(olga).is_empty()
  })
}

test "once an officer has signed in again, their unsent tick outlasts following a link" {
  play(() => {
    olga = ground_floor_drill(numbered(4)).0
    olga.send(Server.sightings.take_post(1, "Green"))
    phone = phone_of(olga)
    phone.set_network(:offline)
    phone.click("I see P0000")
    end_session(olga)
    phone.set_network(:ok)
    wait(5s)
    sign_in_by_form(phone, "admin", "a-password")
    phone.click("Drill")
    expect phone.is_visible("End the drill") and bar(phone) == "1 tick wasn't sent"
  })
}
