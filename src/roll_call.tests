// A warden's screen, as they use it.
import test_tabs { BrowserTab, css }
import server/scenarios { becomes_true, wait }
import ../site/src/waiting/list_watcher { ListWatcher }
import ./main { play }
import ./sightings
import ./helpers/accounts { end_session, invited, sign_in_by_form }
import ./helpers/offices { five_person_office }
import ./helpers/roll_calls { hear, occupant, see, take_back_tick }
import ./helpers/running_drills { end_drill, five_person_drill, start_drill }
import ./helpers/tabs { Unmeasured }

with scenarios, test_tabs, ListWatcher = Unmeasured {}

fn listed(tab: BrowserTab) -> List<Text> { tab.texts(css(".checklist strong")) }

test "a waiting warden is shown the drill, takes a post, ticks someone and moves" {
  play(() => {
    (officer, tab) = (five_person_office(), invited("ann").open_tab("/"))
    expect tab.is_visible("No drill is under way")
    start_drill(officer)
    wait(65.5s)
    expect tab.texts(css(".clock")) == ["1:05"]
    tab.click("Green")
    expect listed(tab) == ["Ada", "Bea", "Cal", "Dan", "Eve"]
    tab.click("I see Eve")
    tab.click("Your assembly point")
    tab.click("Car park")
    tab.click("I see Ada")
    expect tab.texts(css(".is-seen .evidence")) == ["Seen at Car park", "Seen at Green"]
    expect tab.is_visible("2 seen · 0 reported · 3 unaccounted for")
  })
}

test "two wardens tick the same person from their phones" {
  play(() => {
    (_, ann, bo) = five_person_drill()
    (anns, bos) = (ann.open_tab("/"), bo.open_tab("/"))
    bos.set_network(:late_request(1s))
    bos.click("I see Ada")
    anns.click("I see Ada")
    expect becomes_true(5s, () => anns.is_visible("Seen at Green (2 ticks)"))
    expect anns.is_visible("1 seen · 0 reported · 4 unaccounted for")
  })
}

test "rows stay put until the warden hides the seen, and a search finds anyone" {
  play(() => {
    (_, ann, bo) = five_person_drill()
    tab = ann.open_tab("/")
    see(bo, "Dan")
    wait(2s)
    tab.click("Hide 1 seen")
    see(bo, "Ada")
    wait(2s)
    expect listed(tab) == ["Ada", "Bea", "Cal", "Eve"]
    tab.type("Find someone", "first LEGAL")
    expect listed(tab) == ["Dan", "Eve"]
    tab.click("Clear")
    take_back_tick(bo, "Dan")
    expect becomes_true(2s, () => listed(tab).has("Dan"))
  })
}

test "a tick from a screen that still shows the last drill is refused, and the warden is told" {
  play(() => {
    (officer, ann, _) = five_person_drill()
    tab = ann.open_tab("/")
    tab.set_network(:offline)
    end_drill(officer)
    start_drill(officer)
    expect tab.is_visible("Drill 1 is under way")
    tab.click("I see Ada")
    tab.set_network(:ok)
    wait(10s)
    expect tab.has_text(css("body"), "Drill 1 has ended, so that wasn't recorded.")
    expect tab.is_visible("Drill 2 is under way") and tab.is_visible("Where are you standing?")
    expect occupant(officer, "Ada").status() is :unaccounted
  })
}

test "a tick is saved once, whatever the network does" {
  play(() => {
    (officer, ann, _) = five_person_drill()
    tab = ann.open_tab("/")
    tab.set_network(each(:lost_request(1), :lost_reply(1), :repeat(5s)))
    tab.click("I see Ada")
    tab.click("I see Bea")
    wait(45s)
    expect tab.count(css(".ticked")) == 2 and occupant(officer, "Ada").sightings.size == 1
  })
}

test "a tick that can't be sent never looks as if it had been" {
  play(() => {
    tab = five_person_drill().1.open_tab("/")
    tab.set_network(:offline)
    tab.click("I see Ada")
    expect tab.is_visible("Sending…") and tab.count(css(".ticked")) == 0
    wait(1m)
    expect tab.is_enabled("I see Ada") and tab.is_visible("1 tick wasn't sent")
  })
}

test "a warden records hearsay, and has to say who it's from" {
  play(() => {
    tab = five_person_drill().1.open_tab("/")
    tab.click("More about Bea")
    whereabouts =
      each("Working from home", "On leave", "Off sick", "Off site", "At Green", "At Car park")
    tab.click(whereabouts)
    tab.type("Who says so?", " ")
    tab.click("Record as hearsay")
    expect tab.is_visible("Say who told you, in up to 100 characters.")
    tab.type("Who says so?", "Cal")
    tab.type("Note (optional)", "Texted at nine")
    tab.click("Record as hearsay")
    expect tab.texts(css(".is-reported .evidence")) == ["{whereabouts}, says Cal"]
    expect tab.is_visible("0 seen · 1 reported · 4 unaccounted for")
    tab.click("More about Bea")
    expect tab.has_text(css(".statements"), "Texted at nine")
  })
}

test "a warden takes back their tick, which stays on record beside the other's" {
  play(() => {
    (_, ann, bo) = five_person_drill()
    wait(30s)
    see(ann, "Ada")
    wait(40s)
    see(bo, "Ada")
    tab = ann.open_tab("/")
    tab.click("More about Ada")
    expect tab.count(css(".statements button")) == 1
    tab.click("Take back: Seen at Green")
    expect tab.texts(css(".statements small"))
      == ["ann · 0:30 after the alarm · taken back by ann", "bo · 1:10 after the alarm"]
    tab.click("Close")
    expect tab.texts(css(".is-seen .evidence")) == ["Seen at Car park"]
  })
}

test "a warden records that someone is still inside, and takes just that back" {
  play(() => {
    ann = five_person_drill().1
    hear(ann, "Bea", :at_home)
    tab = ann.open_tab("/")
    tab.click("More about Bea")
    tab.click("Still inside")
    tab.type("Who says so?", "Dan")
    tab.click("Record as hearsay")
    expect tab.is_visible("Said to be still inside")
    expect tab.is_visible("0 seen · 0 reported · 5 unaccounted for")

    tab.click("More about Bea")
    tab.click("Take back: Still inside, says Dan")
    tab.click("Close")
    expect tab.texts(css(".is-reported .evidence")) == ["Working from home, says Cal"]
  })
}

test "Show all brings back the people who were hidden" {
  play(() => {
    ann = five_person_drill().1
    see(ann, "Ada")
    tab = ann.open_tab("/")
    tab.click("Hide 1 seen")
    expect listed(tab) == ["Bea", "Cal", "Dan", "Eve"]
    tab.click("Show all")
    expect listed(tab) == ["Ada", "Bea", "Cal", "Dan", "Eve"]
  })
}

test "when a session ends the roll is hidden, until the warden signs in again" {
  play(() => {
    ann = five_person_drill().1
    tab = ann.open_tab("/")
    end_session(ann)
    expect becomes_true(2m, () => tab.is_visible("Your session has ended."))
    expect listed(tab).is_empty()
    if each(true, false) {
      tab.click("Continue as a visitor")
      expect listed(tab).is_empty() and not tab.is_visible("Your session has ended.")
    }

    sign_in_by_form(tab, "ann", "a-password")
    expect listed(tab).size == 5
  })
}

test "a search's words can have any kind of space between them" {
  play(() => {
    tab = five_person_drill().1.open_tab("/")
    tab.type("Find someone", each("Dan\u{a0}First", "Dan\u{3000}First"))
    expect listed(tab) == ["Dan"]
  })
}

test "someone who has come back to the list stays there when they're ticked again" {
  play(() => {
    (_, ann, bo) = five_person_drill()
    see(ann, "Ada")
    tab = ann.open_tab("/")
    tab.click("Hide 1 seen")
    hear(bo, "Ada", :inside)
    wait(2s)
    see(bo, "Ada")
    wait(2s)
    expect listed(tab) == ["Ada", "Bea", "Cal", "Dan", "Eve"]
  })
}

type Event = hide_seen | tick | say_inside | say_at_home | take_ticks_back
type Events = List<(Event, Bool)> where 15 <= it.size <= 30

test "only its own warden takes a row off a list, and nobody who needs a tick is off it" (
  events: Events,
) {
  play(() => {
    (_, ann, bo) = five_person_drill()
    for name in ["Ada", "Cal"] { see(bo, name) }
    tab = ann.open_tab("/")
    var expected = listed(tab)
    for (event, is_ada) in events {
      name = if is_ada { "Ada" } else { "Cal" }
      match event {
        :hide_seen => {
          kept = expected.filter(it => occupant(bo, it).needs_tick())
          if kept != expected { tab.click("Hide {expected.size - kept.size} seen") }
          expected = kept
        }
        :tick => see(bo, name)
        :say_inside => hear(bo, name, :inside)
        :say_at_home => hear(bo, name, :at_home)
        :take_ticks_back => {
          person = occupant(bo, name)
          for tick in person.sightings { bo.send(Server.sightings.withdraw(1, person.id, tick.id)) }
        }
      }

      wait(2s)
      if occupant(bo, name).needs_tick() and not expected.has(name) { expected.push(name) }
      expect listed(tab) == expected.sorted()
    }
  })
}

test "hearsay that's slow to be saved doesn't close the next person's record" {
  play(() => {
    tab = five_person_drill().1.open_tab("/")
    tab.click("More about Bea")
    tab.click("On leave")
    tab.type("Who says so?", "Dan")
    tab.set_network(:late_request(5s))
    tab.click("Record as hearsay")
    tab.click("Close")

    tab.click("More about Cal")
    tab.click("Still inside")
    tab.type("Who says so?", "Dan")
    wait(10s)
    tab.click("Record as hearsay")
    expect tab.is_visible("On leave, says Dan") and tab.is_visible("Said to be still inside")
  })
}
