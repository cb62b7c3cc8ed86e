// Ticks that reach the server some time after they were pressed.
import test_tabs { css }
import server/scenarios { becomes_true, wait }
import ./drills { occupant }
import ./hearsay { hear, take_back_hearsay }
import ./main { play }
import ./sightings { see, sound_small_alarm, take_back_tick }

with scenarios, test_tabs

const warning = "Ada was seen, but has since been said to be inside. Ask a warden to look again."

test "a delayed tick doesn't clear hearsay that its warden never saw, and her next tick does" {
  play(() => {
    (officer, ann, bo) = sound_small_alarm()
    see(ann, "Ben")
    (board, phone) = (officer.open_tab("/"), ann.open_tab("/"))
    phone.set_network(:offline)
    phone.click("I see Ada")
    hear(bo, "Ada", :inside)
    wait(10s)
    phone.set_network(:ok)
    wait(10s)
    ada = occupant(officer, "Ada")
    expect ada.status() is :seen and ada.sightings.size == 1
    expect board.texts(css(".totals .figure")) == ["0", "0", "2"]
    expect board.is_visible(warning) and phone.is_visible("Seen, then said to be inside")
    expect officer.send(Server.drills.finish(1, [])) fails e
      and e.message.contains("Ada is now said to be inside")
    board.click("End the drill")
    expect board.has_text(css("dialog"), "Ada may still be inside.")
    board.click("Keep going")

    phone.click("I see Ada")
    expect becomes_true(2s, () => not board.is_visible(warning))
    expect occupant(officer, "Ada").seen_after() == ada.seen_after()
    take_back_tick(ann, "Ada", 1)
    expect becomes_true(2s, () => board.is_visible(warning))
    expect occupant(officer, "Ada").seen_after() == ada.seen_after()
  })
}

test "a delayed tick clears the hearsay that was on its screen, and not a second piece" {
  play(() => {
    (officer, ann, bo) = sound_small_alarm()
    (board, phone) = (officer.open_tab("/"), ann.open_tab("/"))
    hear(bo, "Ada", :inside)
    expect becomes_true(2s, () => phone.is_visible("Said to be still inside"))
    phone.set_network(:offline)
    phone.click("I see Ada")
    hear(bo, "Ada", :inside)
    phone.set_network(:ok)
    wait(10s)
    expect board.is_visible(warning)
    take_back_hearsay(bo, "Ada", 1)
    expect becomes_true(2s, () => not board.is_visible(warning))
  })
}
