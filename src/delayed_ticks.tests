// Ticks that reach the server some time after they were pressed.
import test_server { NetworkMode }
import test_tabs { css }
import server/scenarios { TestClient, becomes_true, wait }
import ../site/src/waiting/list_watcher { ListWatcher }
import ./drills
import ./main { play }
import ./sightings
import ./helpers/roll_calls { hear, occupant, see, take_back_hearsay, take_back_tick }
import ./helpers/running_drills { two_person_drill }
import ./helpers/tabs { Unmeasured }

with scenarios, test_tabs, ListWatcher = Unmeasured {}

const warning = "Ada was seen, but has since been said to be inside. Ask a warden to look again."

test "a delayed tick doesn't clear hearsay that its warden never saw, and her next tick does" {
  play(() => {
    (officer, ann, bo) = two_person_drill()
    see(ann, "Ben")
    (board, phone) = (officer.open_tab("/"), ann.open_tab("/"))
    phone.set_network(:offline)
    phone.click("I see Ada")
    hear(bo, "Ada", :inside)
    wait(10s)
    phone.set_network(:ok)
    wait(10s)
    ada = occupant(officer, "Ada")
    expect ada.status() is :seen and ada.sightings.size == 1
    expect board.texts(css(".totals .figure")) == ["0", "0", "2"]
    expect board.is_visible(warning) and phone.is_visible("Seen, then said to be inside")
    expect officer.send(Server.drills.finish(1, [])) fails e
      and e.message.contains("Ada is now said to be inside")
    board.click("End the drill")
    expect board.has_text(css("dialog"), "Ada may still be inside.")
    board.click("Keep going")

    phone.click("I see Ada")
    expect becomes_true(2s, () => not board.is_visible(warning))
    expect occupant(officer, "Ada").seen_after() == ada.seen_after()
    take_back_tick(ann, "Ada", 1)
    expect becomes_true(2s, () => board.is_visible(warning))
    expect occupant(officer, "Ada").seen_after() == ada.seen_after()
  })
}

test "a delayed tick clears the hearsay that was on its screen, and not a second piece" {
  play(() => {
    (officer, ann, bo) = two_person_drill()
    (board, phone) = (officer.open_tab("/"), ann.open_tab("/"))
    hear(bo, "Ada", :inside)
    expect becomes_true(2s, () => phone.is_visible("Said to be still inside"))
    phone.set_network(:offline)
    phone.click("I see Ada")
    hear(bo, "Ada", :inside)
    phone.set_network(:ok)
    wait(10s)
    expect board.is_visible(warning)
    take_back_hearsay(bo, "Ada", 1)
    expect becomes_true(2s, () => not board.is_visible(warning))
  })
}

test "a delayed tick keeps its screen's point, though its account has moved" {
  play(() => {
    (officer, ann, _) = two_person_drill()
    (phone, second_phone) = (ann.open_tab("/"), ann.open_tab("/", browser: "second"))
    phone.set_network(:offline)
    phone.click("I see Ada")
    second_phone.click("Your assembly point")
    second_phone.click("Quay")
    expect second_phone.is_visible("You're at Quay") and phone.is_visible("You're at Green")
    phone.set_network(:ok)
    wait(10s)
    second_phone.click("I see Ben")
    expect occupant(officer, "Ada").sightings.map(it => it.point) == ["Green"]
    expect occupant(officer, "Ben").sightings.map(it => it.point) == ["Quay"]
    expect phone.is_visible("You're at Quay")
  })
}

type Trouble = no_signal | slow_request | lost_requests | lost_replies | repeated_request

table network_with(trouble: Trouble) -> NetworkMode {
  :no_signal        => :offline
  :slow_request     => :late_request(5s)
  :lost_requests    => :lost_request(3)
  :lost_replies     => :lost_reply(3)
  :repeated_request => :repeat(5s)
}

type Event = say_inside | say_at_home | take_back_hearsay(u8) | take_back_tick(u8) | move_post
type Events = List<Event> where it.size <= 3

// Ann's screen has caught up with `before` when she presses, and `meanwhile` follows the press.
data Press { before: Events, trouble: Trouble, meanwhile: Events }
type Presses = List<Press> where 2 <= it.size <= 4

// What has been recorded about Ada. A tick lists the hearsay that was on its screen, by position.
data Told { is_inside: Bool, stands: Bool = true }
data Ticked { point: Text, on_screen: List<Int>, stands: Bool = true }
data Model { post: Text = "Green", hearsay: List<Told> = [], ticks: List<Ticked> = [] }

fn Model.warns(self) -> Bool {
  standing = @ticks.filter(it => it.stands)
  for position, told in @hearsay {
    is_cleared = standing.any(it => it.on_screen.has(position))
    if told.is_inside and told.stands and not is_cleared { return not standing.is_empty() }
  }

  false
}

fn Model.act(edit self, officer: TestClient, ann: TestClient, event: Event) {
  match event {
    :say_inside | :say_at_home => {
      hear(officer, "Ada", if event is :say_inside { :inside } else { :at_home })
      @hearsay.push(Told { is_inside: event is :say_inside })
    }
    :take_back_hearsay(choice) => if not @hearsay.is_empty() {
      position = Int(choice) % @hearsay.size
      take_back_hearsay(officer, "Ada", position)
      @hearsay[position].stands = false
    }
    :take_back_tick(choice) => if not @ticks.is_empty() {
      position = Int(choice) % @ticks.size
      take_back_tick(officer, "Ada", position)
      @ticks[position].stands = false
    }
    :move_post => {
      @post = if @post == "Green" { "Quay" } else { "Green" }
      ann.send(Server.sightings.take_post(1, @post))
    }
  }
}

test "a tick goes by what its screen had at the press, however it's delayed or retried" (
  presses: Presses,
) {
  play(() => {
    (officer, ann, _) = two_person_drill()
    (board, phone) = (officer.open_tab("/"), ann.open_tab("/"))
    var model = Model {}
    for press in presses {
      for event in press.before { model.act(officer, ann, event) }

      // Once she has ticked Ada, she only gets the button again while there's a warning.
      if model.ticks.any(it => it.stands) and not model.warns() {
        model.act(officer, ann, :say_inside)
      }

      wait(2s)
      phone.set_network(network_with(press.trouble))
      phone.click("I see Ada")
      pressed = Ticked { point: model.post, on_screen: List.filled_by(model.hearsay.size, i => i) }
      for event in press.meanwhile { model.act(officer, ann, event) }
      wait(15s)
      phone.set_network(:ok)
      wait(15s)
      model.ticks.push(pressed)

      expect occupant(officer, "Ada").sightings.map(it => it.point)
        == model.ticks.map(it => it.point)
      expect phone.is_visible("You're at {model.post}")
      expect board.is_visible(warning) == model.warns()
      expect phone.is_visible("Seen, then said to be inside") == model.warns()
    }

    ending = officer.post_call(Server.drills.finish(1, [occupant(officer, "Ben").id]))
    expect ending.contains("Ada is now said to be inside") == model.warns()
  })
}
