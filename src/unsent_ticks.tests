// Ticks that give up for lack of signal, and the bar that sends them again.
import test_tabs { BrowserTab, css, role }
import server/scenarios { TestClient, wait }
import ../share/tally { Tally }
import ../site/src/waiting/list_watcher { ListWatcher }
import ./main { play }
import ./helpers/accounts { end_session, sign_in_by_form }
import ./helpers/offices { numbered }
import ./helpers/roll_calls { current_roll, hear, occupant, saved_ticks, see, take_back_tick }
import ./helpers/running_drills { end_drill, ground_floor_drill, start_drill }
import ./helpers/signal { Signal, bar, four, not_sent, set_signal, three_give_up }
import ./helpers/tabs { Unmeasured }

with scenarios, test_tabs, ListWatcher = Unmeasured {}

test "ticks that give up are marked and share one bar, and none counts" {
  play(() => {
    (olga, phone, _) = three_give_up()
    expect not_sent(phone) == ["Ada", "Ben", "Cy"]
      and phone.count(css("small", text: "Not sent")) == 3
    expect bar(phone) == "3 ticks weren't sent" and phone.count(role(:alert)) == 0
    expect phone.is_visible("0 seen · 0 reported · 4 unaccounted for")
    expect phone.count(css(".ticked, li.is-seen")) == 0
    expect olga.open_tab("/").texts(css(".totals .figure")) == ["4", "0", "0"]
  })
}

test "nothing is sent until the warden asks, and then all are, whatever the search shows" {
  play(() => {
    (olga, phone, _) = three_give_up()
    phone.set_network(:ok)
    wait(1m)
    expect saved_ticks(olga).is_empty()
    phone.type("Find someone", "Dee")
    wait(current_roll(olga).started_at + 3m - Clock.now())
    phone.click("Send again")
    wait(1s)
    for name in four[..3] {
      ticks = occupant(olga, name).sightings
      expect ticks.map(it => "{it.stamp.warden} {it.point} {it.stamp.after.ms() / 1000}")
        == ["ann Green 180"]
    }

    expect bar(phone) == "" and occupant(olga, "Dee").status() is :unaccounted
  })
}

test "ticks that fail again stay unsent, and a double press sends each once" {
  play(() => {
    (olga, phone, _) = three_give_up()
    phone.click("Send again")
    expect bar(phone) == "Sending 3 ticks again…" and not_sent(phone).is_empty()
    phone.click("I see Dee")
    wait(35s)
    expect bar(phone) == "4 ticks weren't sent" and not_sent(phone) == four
    phone.set_network(:ok)
    phone.double_click("Send again")
    wait(1m)
    expect saved_ticks(olga) == four and bar(phone) == ""
  })
}

test "a tick that's sent again is kept beside another warden's, which came first" {
  play(() => {
    (olga, phone, bo) = three_give_up()
    see(bo, "Ada")
    phone.set_network(:ok)
    wait(10s)
    expect not_sent(phone) == ["Ada", "Ben", "Cy"]
    phone.click("Send again")
    wait(1s)
    expect saved_ticks(olga) == ["Ada", "Ada", "Ben", "Cy"]
    expect olga.open_tab("/").texts(css(".stations strong")) == ["Green: 2 seen", "Quay: 1 seen"]
  })
}

test "a tick that was saved with no reply is still one tick, with its first time" {
  play(() => {
    (olga, ann, _) = ground_floor_drill(four)
    phone = ann.open_tab("/")
    set_signal(phone, :replies_lost)
    phone.click("I see Ada")
    first = occupant(olga, "Ada").sightings
    is_offline = each(false, true)
    if is_offline { set_signal(phone, :offline) }
    wait(35s)
    expect first.size == 1 and bar(phone) == "1 tick wasn't sent"

    // A phone that comes back online reads the roll at once, so there her press has to come first.
    if not is_offline { phone.set_network(:ok) }
    phone.click("Send again")
    phone.set_network(:ok)
    wait(10s)
    expect occupant(olga, "Ada").sightings == first and bar(phone) == ""
  })
}

test "an officer's unsent tick outlasts a look at the board" {
  play(() => {
    olga = ground_floor_drill(four).0
    phone = olga.open_tab("/roll-call")
    phone.click("Green")
    phone.set_network(:offline)
    phone.click("I see Ada")
    wait(35s)
    expect bar(phone) == "1 tick wasn't sent"
    phone.set_network(:ok)
    phone.click("Drill")
    expect phone.texts(css(".totals .figure")) == ["4", "0", "0"]
    expect bar(phone) == "1 tick wasn't sent"
    phone.click("Roll call")
    expect bar(phone) == "1 tick wasn't sent" and not_sent(phone) == ["Ada"]
    phone.click("Send again")
    expect saved_ticks(olga) == ["Ada"]
  })
}

test "a tick is retried for 30 seconds before it gives up" {
  play(() => {
    (olga, ann, _) = ground_floor_drill(four)
    phone = ann.open_tab("/")
    set_signal(phone, each(:offline, :requests_lost))
    phone.click("I see Ada")
    wait(28s)
    if each(true, false) {
      phone.set_network(:ok)
      wait(10s)
      expect saved_ticks(olga) == ["Ada"] and bar(phone) == ""
    } else {
      wait(1.9s)
      expect phone.is_visible("Sending…") and bar(phone) == ""
      wait(3s)
      expect bar(phone) == "1 tick wasn't sent"
    }
  })
}

test "a tick whose row a search has hidden joins the bar, with no notice" {
  play(() => {
    phone = ground_floor_drill(four).1.open_tab("/")
    phone.set_network(:offline)
    for name in four {
      phone.type("Find someone", name)
      phone.click("I see {name}")
    }

    wait(35s)
    expect bar(phone) == "4 ticks weren't sent" and phone.count(role(:alert)) == 0
  })
}

test "after any kind of outage, one press sends them all" {
  outage: Signal = each(:offline, :requests_lost, :replies_lost)
  play(() => {
    (olga, ann, _) = ground_floor_drill(four)
    phone = ann.open_tab("/")
    set_signal(phone, outage)
    for name in four {
      phone.click("I see {name}")
      wait(20s)
    }

    wait(15s)
    for _ in 0..each(0, 2) {
      phone.click("Send again")
      wait(35s)
    }

    expect bar(phone) == "4 ticks weren't sent" and phone.count(role(:alert)) <= 1
    phone.set_network(:ok)
    phone.click("Send again")
    wait(10s)
    expect saved_ticks(olga) == four and bar(phone) == ""
  })
}

test "a tick that's sent again has the point and the hearsay of its press" {
  play(() => {
    (olga, phone, bo) = three_give_up()
    hear(bo, "Ada", :inside)
    phone.set_network(:ok)
    phone.click("Your assembly point")
    phone.click("Quay")
    wait(10s)
    expect phone.is_visible("Said to be still inside") and phone.is_visible("You're at Quay")
    phone.click("Send again")
    ada = occupant(olga, "Ada")
    expect ada.first_seen_at() == "Green" and ada.may_have_gone_back_in()
  })
}

test "on a slow signal, ticks that wait over 30 seconds for their turn are still sent" {
  names = numbered(40)
  play(() => {
    (olga, ann, _) = ground_floor_drill(names)
    phone = ann.open_tab("/")
    phone.set_network(:offline)
    for name in names { phone.click("I see {name}") }
    for _ in 0..80 {
      phone.set_network(:late_request(1.5s), optional: true)
      wait(0.5s)
    }

    expect 0 < Tally.of(current_roll(olga).people).seen < 40
    phone.set_network(:ok)
    wait(10s)
    expect bar(phone) == "" and current_roll(olga).people.all(it => it.sightings.size == 1)
  })
}

test "a row goes from Sending to Ticked, and never offers its button in between" {
  play(() => {
    phone = ground_floor_drill(four).1.open_tab("/")
    phone.set_network(each(:late_request(1s), :late_reply(1s), :lost_reply(2)))
    phone.click("I see Ada")
    always(() => phone.count(role(:button, "I see Ada")) == 0, () => wait(10s))
    expect phone.count(css(".ticked")) == 1
  })
}

test "a row's own button replaces its unsent tick, and Discard forgets the rest after a yes" {
  play(() => {
    (olga, phone, _) = three_give_up()
    phone.set_network(:ok)
    phone.click("I see Ada")
    wait(10s)
    expect occupant(olga, "Ada").status() is :seen and bar(phone) == "2 ticks weren't sent"
    phone.click("Discard")
    expect phone.is_visible("Discard 2 unsent ticks?")
    phone.click("No, keep")
    expect bar(phone) == "2 ticks weren't sent" and not_sent(phone) == ["Ben", "Cy"]
    phone.click("Discard")
    phone.click("Yes, discard")
    wait(1m)
    expect bar(phone) == "" and not_sent(phone).is_empty() and saved_ticks(olga) == ["Ada"]
  })
}

test "a row's second tick that gives up too is one unsent tick" {
  outage: Signal = each(:offline, :requests_lost)
  play(() => {
    (olga, ann, _) = ground_floor_drill(four)
    phone = ann.open_tab("/")
    set_signal(phone, outage)
    for _ in 0..2 {
      phone.click("I see Ada")
      wait(35s)
      expect bar(phone) == "1 tick wasn't sent"
    }

    phone.set_network(:ok)
    phone.click(each("Send again", "I see Ada"))
    wait(10s)
    expect saved_ticks(olga) == ["Ada"] and bar(phone) == ""
  })
}

test "a tick that gives up while Discard is asking is kept" {
  play(() => {
    phone = three_give_up().1
    phone.click("I see Dee")
    phone.click("Discard")
    wait(35s)
    expect phone.is_visible("Discard 3 unsent ticks?")
    phone.click("Yes, discard")
    expect bar(phone) == "1 tick wasn't sent" and not_sent(phone) == ["Dee"]
  })
}

test "unsent ticks outlast their drill, never count toward the next, and get one refusal" {
  has_next = each(false, true)
  play(() => {
    (olga, phone, _) = three_give_up()
    end_drill(olga)
    if has_next { start_drill(olga) }
    phone.set_network(:ok)
    wait(10s)
    if has_next {
      phone.click("Green")
      expect not_sent(phone).is_empty()
      phone.click("I see Ada")
    }

    expect bar(phone) == "3 ticks weren't sent"
    phone.click("Send again")
    wait(10m)
    expect bar(phone) == "" and phone.count(css(".toast")) == 1
    expect phone.has_text(
      css(".toast"),
      "Ada, Ben, and Cy: Drill 1 has ended, so that wasn't recorded.",
    )
    if has_next { expect saved_ticks(olga) == ["Ada"] }
  })
}

test "a refusal names up to five people, and counts any more" {
  (count, who) = each((6, "6 ticks"), (5, "P0000, P0001, P0002, P0003, and P0004"))
  play(() => {
    (olga, ann, _) = ground_floor_drill(numbered(40))
    phone = ann.open_tab("/")
    phone.set_network(:offline)
    for name in numbered(count) { phone.click("I see {name}") }
    wait(35s)
    expect bar(phone) == "{count} ticks weren't sent"
    end_drill(olga)
    phone.set_network(:ok)
    wait(10s)
    phone.click("Send again")
    wait(10s)
    expect bar(phone) == "" and phone.count(css(".toast")) == 1
    expect phone.is_visible("{who}: Drill 1 has ended, so that wasn't recorded.")
  })
}

test "unsent ticks outlast a session that ends, and can be sent after signing in again" {
  play(() => {
    (olga, ann, _) = ground_floor_drill(four)
    phone = ann.open_tab("/")
    phone.set_network(:offline)
    phone.click("I see Ada")
    wait(35s)
    phone.click("Send again")
    end_session(ann)
    phone.set_network(:ok)
    wait(1m)
    sign_in_by_form(phone, "ann", "a-password")
    expect bar(phone) == "1 tick wasn't sent" and saved_ticks(olga).is_empty()
    phone.click("Send again")
    expect bar(phone) == "" and saved_ticks(olga) == ["Ada"]
  })
}

// Ann's tick of Ada is saved, but she hears nothing, and it gives up.
fn saved_with_no_reply() -> (TestClient, BrowserTab) {
  (olga, ann, _) = ground_floor_drill(four)
  phone = ann.open_tab("/")
  set_signal(phone, :replies_lost)
  phone.click("I see Ada")
  wait(35s)
  expect saved_ticks(olga) == ["Ada"] and bar(phone) == "1 tick wasn't sent"
  (olga, phone)
}

test "a tick that had arrived leaves the bar once the list shows it, even as taken back" {
  is_taken_back = each(false, true)
  play(() => {
    (olga, phone) = saved_with_no_reply()
    if is_taken_back { take_back_tick(olga, "Ada") }
    always(
      () => phone.count(css("li:has(.ticked):has(.not-sent)")) == 0,
      () => {
        phone.set_network(:ok)
        wait(30s)
      },
    )

    expect bar(phone) == "" and not_sent(phone).is_empty()
    expect phone.is_visible("Ticked") != is_taken_back and saved_ticks(olga) == ["Ada"]
  })
}

test "a tick from the same account's other phone doesn't stand in for an unsent one" {
  play(() => {
    ann = ground_floor_drill(four).1
    (phone, second_phone) = (ann.open_tab("/"), ann.open_tab("/", browser: "second"))
    phone.set_network(:offline)
    phone.click("I see Ada")
    wait(35s)
    second_phone.click("I see Ada")
    phone.set_network(:ok)
    wait(30s)
    expect phone.is_visible("Seen at Green") and bar(phone) == "1 tick wasn't sent"
    expect bar(second_phone) == ""
  })
}

test "a tick whose requests were lost isn't sent by itself when the signal comes back" {
  play(() => {
    (olga, ann, _) = ground_floor_drill(four)
    phone = ann.open_tab("/")
    set_signal(phone, :requests_lost)
    for name in ["Ada", "Ben"] { phone.click("I see {name}") }
    wait(35s)
    phone.set_network(:ok)
    phone.click("I see Cy")
    wait(1m)
    expect saved_ticks(olga) == ["Cy"] and not_sent(phone) == ["Ada", "Ben"]
  })
}

test "replacing a tick that had arrived adds another only if the first was taken back" {
  (is_taken_back, gives_up_too) = (each(false, true), each(false, true))
  play(() => {
    (olga, phone) = saved_with_no_reply()
    if is_taken_back { take_back_tick(olga, "Ada") }
    phone.click("I see Ada")
    if gives_up_too { wait(35s) }
    phone.set_network(:ok)
    wait(30s)
    if is_taken_back and gives_up_too { phone.click("Send again") }
    standing = occupant(olga, "Ada").sightings.map(it => it.stands())
    expect if is_taken_back { standing == [false, true] } else { standing == [true] }
    expect bar(phone) == "" and phone.is_visible("Ticked")
  })
}

test "a tick that had arrived doesn't stop Send again from sending someone else's" {
  play(() => {
    (olga, phone) = saved_with_no_reply()
    set_signal(phone, :requests_lost)
    phone.click("I see Ben")
    wait(35s)
    phone.click("Send again")
    wait(35s)
    phone.set_network(:ok)
    wait(35s)
    expect not_sent(phone) == ["Ben"]
    phone.click("Send again")
    wait(10s)
    expect saved_ticks(olga) == ["Ada", "Ben"] and bar(phone) == ""
    expect phone.count(css(".toast")) == 0
  })
}

test "an unsent tick outlasts following a link while there's still no signal" {
  play(() => {
    olga = ground_floor_drill(four).0
    phone = olga.open_tab("/roll-call")
    phone.click("Green")
    set_signal(phone, each(:offline, :requests_lost))
    phone.click("I see Ada")
    wait(each(1s, 35s))
    phone.click(each("Drill", "Staff"))
    wait(1m)
    expect bar(phone) == "1 tick wasn't sent"
    phone.set_network(:ok)
    wait(30s)
    phone.click("Send again")
    wait(5s)
    expect saved_ticks(olga) == ["Ada"]
  })
}
