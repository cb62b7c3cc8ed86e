// A phone's signal, and the ticks that it leaves unsent.
import test_server
import test_tabs { BrowserTab, css }
import server/scenarios { TestClient, wait }
import ./running_drills { ground_floor_drill }

// A phone can know that it has no signal, or just hear nothing back.
pub type Signal = good | offline | requests_lost | replies_lost

// A scene in which no call is then lost fails, unless this is `optional`.
pub fn set_signal(phone: BrowserTab, signal: Signal, optional: Bool = false) {
  always = test_server.every_time
  match signal {
    :good => phone.set_network(:ok)
    :offline => phone.set_network(:offline)
    :requests_lost => phone.set_network(:lost_request(always), only: "/_calls/", optional: optional)
    :replies_lost => phone.set_network(:lost_reply(always), only: "/_calls/", optional: optional)
  }
}

pub const four: List<Text> = ["Ada", "Ben", "Cy", "Dee"]

// Ann loses her signal, and her ticks of Ada, Ben and Cy give up. Returns the officer, her phone
// and Bo.
pub fn three_give_up() -> (TestClient, BrowserTab, TestClient) {
  (olga, ann, bo) = ground_floor_drill(four)
  phone = ann.open_tab("/")
  phone.set_network(:offline)
  for name in four[..3] { phone.click("I see {name}") }
  wait(35s)
  (olga, phone, bo)
}

// What the bar of unsent ticks says, or "" if there's no bar.
pub fn bar(tab: BrowserTab) -> Text { tab.texts(css(".unsent-bar p")).join("") }

// Whose rows say "Not sent".
pub fn not_sent(tab: BrowserTab) -> List<Text> { tab.texts(css("li:has(.not-sent) strong")) }
