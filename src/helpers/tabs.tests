// Opening the page, reading it and touching it.
import test_tabs { BoundingBox, BrowserTab, css, open_blank_tab }
import server/scenarios { TestClient, wait }
import ../../site/src/waiting/list_watcher { ListWatcher }

// Opens the roll call on a touch screen, and gives its warden a moment to look at it.
pub fn phone_of(warden: TestClient, width: Int = 390, height: Int = 800) -> BrowserTab {
  open_blank_tab(browser: "phone").add_touch_screen()
  phone = warden.open_tab("/roll-call", browser: "phone")
  phone.resize(width, height)
  wait(2s)
  phone
}

pub fn open_in_zone(client: TestClient, zone: Str, address: Str) -> BrowserTab {
  open_blank_tab(browser: zone).set_time_zone(zone)
  client.open_tab(address, browser: zone)
}

// The texts of the cells that have any.
pub fn cells(tab: BrowserTab, selector: Str) -> List<Text> {
  tab.texts(css(selector)).filter(text => not text.is_empty())
}

pub fn scroll(phone: BrowserTab, distance: F64) { phone.scroll_by(css("html"), 0.0, distance) }

// `becomes_true` can overshoot by a good part of the second for which a "Here" waits.
pub fn wait_until(condition: fn() -> Bool) {
  deadline = Clock.now() + 10s
  while not condition() {
    expect Clock.now() < deadline
    wait(25ms)
  }
}

pub data Spot { x: F64, y: F64 }

pub fn middle(box: BoundingBox) -> Spot {
  Spot { x: box.x + box.width / 2.0, y: box.y + box.height / 2.0 }
}

pub fn touch(phone: BrowserTab, spot: Spot) {
  page = phone.bounding_box(css("html"))
  phone.finger_down(css("html"), spot.x - page.x, spot.y - page.y)
}

// Unlike `tap`, this takes whatever is there, and doesn't wait for it to be ready.
pub fn tap_at(phone: BrowserTab, spot: Spot) {
  touch(phone, spot)
  phone.finger_up()
}

// Measuring a warden's list moves a scene to Chromium, which is ten times slower. With this in its
// place no "Here" ever waits, so it's for files with many scenes that don't look at the layout.
pub data Unmeasured {}

pub Unmeasured is ListWatcher {
  fn watch(self) {}
}
