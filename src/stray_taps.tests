// Taps that land on a "Here" just after the screen has changed. These scenes run in Chromium.
// Each waits for two seconds before it reads the ticks, in case one is still on its way.
import test_server
import test_tabs { BoundingBox, BrowserTab, css }
import server/scenarios { wait }
import ./main { play }
import ./helpers/accounts { invited }
import ./helpers/offices { numbered }
import ./helpers/roll_calls { hear, occupant, saved_ticks, see }
import ./helpers/running_drills { ground_floor_drill }
import ./helpers/signal { bar, set_signal }
import ./helpers/tabs { Spot, middle, phone_of, scroll, tap_at, touch, wait_until }

with scenarios, test_tabs

// `down` goes from 0 at its top to 1 at its foot.
fn right_end(box: BoundingBox, down: F64) -> Spot {
  Spot { x: box.x + box.width - 20.0, y: box.y + box.height * down }
}

fn here(phone: BrowserTab, name: Str) -> Spot { middle(phone.bounding_box("I see {name}")) }

// Otherwise a scene would pass because its tap had missed.
fn is_on_a_button(phone: BrowserTab, spot: Spot) -> Bool {
  thumb = BoundingBox { x: spot.x, y: spot.y, width: 1.0, height: 1.0 }
  phone.bounding_boxes(css("button.tick")).any(it => it.overlaps(thumb))
}

test "a second tap on Record as hearsay ticks nobody" {
  play(() => {
    (olga, ann, _) = ground_floor_drill(numbered(40))
    phone = phone_of(ann)
    phone.tap("More about P0004")
    phone.tap("Still inside")
    phone.type("Who says so?", "Cal")
    spot = right_end(phone.bounding_box("Record as hearsay"), 0.2)
    phone.set_network(:late_reply(1s))
    phone.tap("Record as hearsay")
    wait_until(() => phone.count(css("dialog")) == 0)
    wait(0.3s)
    expect is_on_a_button(phone, spot)
    tap_at(phone, spot)
    wait(2s)
    expect saved_ticks(olga).is_empty() and occupant(olga, "P0004").hearsay.size == 1
    expect olga.open_tab("/").has_text(css("main"), "Said to be still inside")
    tap_at(phone, here(phone, "P0004"))
    wait(2s)
    expect saved_ticks(olga) == ["P0004"]
  })
}

test "a second tap on an assembly point ticks nobody" {
  play(() => {
    olga = ground_floor_drill(numbered(40)).0
    phone = phone_of(invited("cy"))
    spot = right_end(phone.bounding_box("Quay"), 0.9)
    phone.set_network(:late_reply(1s))
    tap_at(phone, spot)
    wait_until(() => phone.count(css(".checklist")) == 1)
    wait(0.3s)
    expect is_on_a_button(phone, spot)
    tap_at(phone, spot)
    wait(2s)
    expect saved_ticks(olga).is_empty() and phone.is_visible("You're at Quay")
  })
}

test "a second tap on a record's Close ticks nobody" {
  play(() => {
    (olga, ann, _) = ground_floor_drill(numbered(40))
    phone = phone_of(ann)
    scroll(phone, 600.0)
    phone.tap("More about P0008")
    spot = middle(phone.bounding_box("Close"))
    phone.tap("Close")
    wait(0.6s)
    expect is_on_a_button(phone, spot)
    tap_at(phone, spot)
    wait(2s)
    expect saved_ticks(olga).is_empty()
  })
}

test "a tap on Discard, as the bar goes by itself, ticks nobody" {
  play(() => {
    (olga, ann, _) = ground_floor_drill(numbered(40))
    phone = phone_of(ann)
    set_signal(phone, :replies_lost)
    phone.tap("I see P0000")
    set_signal(phone, :offline)
    wait(35s)
    spot = middle(phone.bounding_box("Discard"))

    // Stet's own notices about that tick would take the bar's place, and the tap. So she dismisses
    // them, and its check on the tick is answered later than the roll.
    while phone.is_visible("Dismiss") { phone.tap(css("#notices > :first-child button")) }
    phone.set_network(:lost_reply(test_server.every_time))
    wait_until(() => bar(phone) == "")
    wait(0.3s)
    expect is_on_a_button(phone, spot)
    tap_at(phone, spot)
    phone.set_network(:ok)
    wait(10s)
    wait(2s)
    expect saved_ticks(olga) == ["P0000"]
  })
}

test "a tap as a hidden person comes back ticks nobody, even if the finger lifts late" {
  held_for = each(0s, 0.2s)
  play(() => {
    (olga, ann, bo) = ground_floor_drill(numbered(40))
    see(bo, "P0000")
    phone = phone_of(ann)
    phone.tap("Hide 1 seen")
    wait(2s)
    spot = here(phone, "P0003")
    hear(bo, "P0000", :inside)
    wait_until(() => phone.is_visible("P0000"))
    wait(0.9s)
    expect is_on_a_button(phone, spot)
    touch(phone, spot)
    wait(held_for)
    phone.finger_up()
    wait(2s)
    expect saved_ticks(olga) == ["P0000"]

    // That touch doesn't count against a later key.
    phone.press_in("I see P0003", "enter")
    wait(2s)
    expect saved_ticks(olga) == ["P0000", "P0003"]
  })
}

test "a warden's own ticking, scrolling and searching hold up no tick, and nor does another's" {
  play(() => {
    (olga, ann, bo) = ground_floor_drill(numbered(40))
    phone = phone_of(ann)
    for name in ["P0000", "P0001", "P0002"] {
      tap_at(phone, here(phone, name))
      if name == "P0000" { see(bo, "P0003") }
      wait(0.3s)
    }

    scroll(phone, 1500.0)
    wait(0.3s)
    tap_at(phone, here(phone, "P0020"))
    phone.type("Find someone", "P0039")
    wait(0.3s)
    tap_at(phone, here(phone, "P0039"))
    wait(2s)
    expect saved_ticks(olga) == ["P0000", "P0001", "P0002", "P0003", "P0020", "P0039"]
  })
}
