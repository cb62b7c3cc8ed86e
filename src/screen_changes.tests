// Changes a warden's screen in every way that we know of, and then tries each "Here" that's in
// view. It should be on just if that same button was there before, with nothing over it.
import test_tabs { BoundingBox, BrowserTab, css }
import server/scenarios { TestClient, becomes_true, wait }
import ./main { play }
import ./visitors
import ./helpers/accounts { end_session, sign_in_by_form }
import ./helpers/offices { numbered }
import ./helpers/roll_calls { hear, see, take_back_tick }
import ./helpers/running_drills { end_drill, ground_floor_drill, start_drill }
import ./helpers/tabs { middle, phone_of, scroll, tap_at, wait_until }

with scenarios, test_tabs

// `cover` is what it takes away from over the list, and `scrolled` is how far down the warden is.
table Change              | cover: Str    | scrolled: F64 {
  record_closes           | "html"        | 400.0
  visitor_is_added        | "html"        | 0.0
  discard_is_called_off   | "html"        | 0.0
  signs_in_again          | "html"        | 400.0
  list_is_reopened        | "html"        | 0.0
  app_comes_back          | "html"        | 0.0
  point_is_chosen         | "html"        | 0.0
  account_menu_closes     | "html"        | 400.0
  bar_goes                | ".unsent-bar" | 0.0
  notice_goes             | "#notices"    | 0.0
  toast_goes              | ".toast"      | 0.0
  seen_are_hidden         | ""            | 0.0
  last_is_hidden          | ""            | 9000.0
  all_are_shown           | ""            | 0.0
  person_comes_back       | ""            | 0.0
  person_comes_back_above | ""            | 0.0
  tick_is_taken_back      | ""            | 0.0
  tick_gives_up           | ""            | 0.0
  totals_wrap             | ""            | 0.0
  phone_is_turned         | ""            | 400.0
  another_adds_a_visitor  | ""            | 9000.0
  another_ticks           | ""            | 0.0
}

fn give_up_a_tick(phone: BrowserTab) {
  phone.set_network(:offline)
  phone.tap("I see P0002")
  wait(35s)
  phone.set_network(:ok)
  wait(10s)
}

fn lead_up_to(
  change: Change,
  phone: BrowserTab,
  olga: TestClient,
  ann: TestClient,
  bo: TestClient,
) {
  match change {
    :record_closes => phone.tap("More about P0003")
    :visitor_is_added => {
      phone.tap("Add a visitor")
      phone.type("Their name", "P000")
      phone.type("Where were they?", "Ground")
    }
    :discard_is_called_off => {
      give_up_a_tick(phone)
      phone.tap("Discard")
    }
    :signs_in_again => {
      end_session(ann)
      expect becomes_true(2m, () => phone.is_visible("Your session has ended."))
    }
    :list_is_reopened => phone.type("Find someone", "P00")
    :app_comes_back => phone.hide()
    :point_is_chosen => { phone.tap("Your assembly point") }
    :account_menu_closes => phone.tap("Your account")
    :bar_goes => give_up_a_tick(phone)
    :notice_goes => {
      phone.set_network(:offline)
      wait(45s)
    }
    :toast_goes => {
      give_up_a_tick(phone)
      end_drill(olga)
      start_drill(olga)
      wait(2s)
      phone.tap("Green")
      phone.tap("Send again")
    }
    :seen_are_hidden => see(bo, "P0002")
    :last_is_hidden => see(bo, "P0057")
    :all_are_shown | :person_comes_back | :person_comes_back_above => {
      see(bo, "P0002")
      wait(2s)
      phone.tap("Hide 1 seen")
      if change is :person_comes_back_above { scroll(phone, 2000.0) }
    }
    :tick_is_taken_back => see(ann, "P0002")
    :tick_gives_up => {
      phone.set_network(:offline)
      phone.tap("I see P0002")
      wait(27s)
    }
    :totals_wrap => {
      phone.resize(320, 800)
      for name in numbered(40)[31..] { see(bo, name) }
      for name in numbered(30)[27..] { hear(bo, name, :at_home) }
    }
    :phone_is_turned | :another_adds_a_visitor | :another_ticks => {}
  }
}

fn make(change: Change, phone: BrowserTab, ann: TestClient, bo: TestClient) {
  match change {
    :record_closes => phone.tap("Close")
    :visitor_is_added => phone.tap("Add to the roll")
    :discard_is_called_off => phone.tap("No, keep")
    :signs_in_again => sign_in_by_form(phone, "ann", "a-password")
    :list_is_reopened => phone.tap("Roll Call")
    :app_comes_back => phone.show()
    :point_is_chosen => phone.tap("Quay")
    :account_menu_closes => phone.press("escape")
    :bar_goes => phone.tap("Send again")
    :notice_goes | :toast_goes => phone.tap("Dismiss")
    :seen_are_hidden | :last_is_hidden => phone.tap("Hide 1 seen")
    :all_are_shown => phone.tap("Show all")
    :person_comes_back | :person_comes_back_above => {
      hear(bo, "P0002", :inside)
      wait_until(() => phone.is_visible("P0002"))
    }
    :tick_is_taken_back => {
      take_back_tick(ann, "P0002")
      wait_until(() => not phone.is_visible("Ticked"))
    }
    :tick_gives_up => wait_until(() => phone.is_visible("Not sent"))
    :totals_wrap => {
      see(bo, "P0030")
      wait_until(() => phone.has_text(css(".post"), "10 seen"))
    }
    :phone_is_turned => phone.resize(800, 390)
    :another_adds_a_visitor => {
      bo.send(Server.visitors.add(1, "Flo", "Ground"))
      wait_until(() => phone.is_visible("Flo"))
    }
    :another_ticks => {
      see(bo, "P0002")
      wait_until(() => phone.is_visible("Here too"))
    }
  }
}

fn boxes(phone: BrowserTab, selector: Str) -> List<BoundingBox> {
  if selector.is_empty() or not phone.is_visible(css(selector)) { return [] }
  phone.bounding_boxes(css(selector))
}

// By name, those that are in the window.
fn buttons(phone: BrowserTab, height: F64) -> Map<Text, BoundingBox> {
  names = phone.texts(css("li:has(button.tick) strong"))
  var found = Map<Text, BoundingBox>()
  for i, box in boxes(phone, "button.tick") {
    if 0.0 <= box.y and box.y + box.height <= height { found[names[i]] = box }
  }

  found
}

fn is_same_place(first: BoundingBox, second: BoundingBox) -> Bool {
  (first.x - second.x).abs() < 1.0 and (first.y - second.y).abs() < 1.0
}

test "for a second after any change, just the buttons that it disturbed are off and tick nobody" {
  set_time_limit(3m)
  change = Change.all[each(0..Change.all.size)]
  play(() => {
    (olga, ann, bo) = ground_floor_drill(numbered(58))
    phone = phone_of(ann)
    scroll(phone, change.scrolled)
    lead_up_to(change, phone, olga, ann, bo)
    wait(2s)
    (before, covers) = (buttons(phone, 800.0), boxes(phone, change.cover))
    make(change, phone, ann, bo)
    changed_at = Clock.now()
    wait(0.3s)

    still_over = boxes(phone, ".finder, .shell > header, .unsent-bar, #notices")
    in_view = buttons(phone, if change is :phone_is_turned { 390.0 } else { 800.0 })
      .filter((_, box) => not still_over.any(it => it.overlaps(box)))
    disturbed = in_view.filter((name, box) => {
      not (before.get(name) is some(earlier) and is_same_place(earlier, box))
        or covers.any(it => it.overlaps(box))
    })

    expect disturbed.is_empty() == (change is :another_ticks | :person_comes_back_above)
    for _, box in disturbed { tap_at(phone, middle(box)) }
    expect disturbed.all((name, _) => phone.is_visible("I see {name}"))
    expect in_view.all((name, _) => phone.is_disabled("I see {name}") == disturbed.has(name))
    wait(changed_at + 0.9s - Clock.now())
    expect disturbed.all((name, _) => phone.is_disabled("I see {name}"))

    wait(0.2s)
    (name, box) = in_view.map((name, box) => (name, box))[0]
    tap_at(phone, middle(box))
    expect not phone.is_visible("I see {name}") and phone.count(css("button.tick:disabled")) == 0
  })
}
