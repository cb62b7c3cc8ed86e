// The officer's board, as they use it.
import test_tabs { BrowserTab, css }
import server/scenarios { becomes_true, move_clock, wait }
import ./drills
import ./main { play }
import ./sightings
import ./visitors
import ./helpers/accounts { invited }
import ./helpers/offices { add_floor, five_person_office, hire }
import ./helpers/roll_calls { current_roll, hear, occupant, see, take_back_tick }
import ./helpers/running_drills { end_drill, five_person_drill, start_drill }

with scenarios, test_tabs

fn names(tab: BrowserTab, floor: Str, status: Str) -> List<Text> {
  tab.texts(css("[aria-label={floor}] .is-{status} .name"))
}

test "an officer checks that all is ready, and starts a drill" {
  play(() => {
    _ = invited("ann")
    tab = five_person_office().open_tab("/")
    expect tab.texts(css(".readiness p"))
      == ["2 floors", "2 assembly points", "5 people on the staff list", "1 warden who can sign in"]
    tab.type("Scenario (optional)", "Kitchen fire")
    tab.click("Start a drill")
    expect tab.is_visible("Drill 1 is under way") and tab.is_visible("Kitchen fire")
    expect tab.texts(css(".totals .figure")) == ["5", "0", "0"]
    expect tab.texts(css(".stations small")) == ["No warden", "No warden"]
  })
}

test "the board merges both assembly points, floor by floor" {
  play(() => {
    (officer, ann, bo) = five_person_drill()
    tab = officer.open_tab("/")
    see(ann, "Ada")
    wait(1s)
    for name in ["Ada", "Bea"] { see(bo, name) }
    hear(bo, "Bea", :on_leave)
    hear(ann, "Dan", :at_home)
    hear(ann, "Eve", :inside)
    wait(2s)
    expect tab.texts(css(".totals dt")) == ["Unaccounted for", "Reported", "Seen"]
    expect tab.texts(css(".totals .figure")) == ["2", "1", "2"]
    expect tab.texts(css(".stations strong")) == ["Green: 1 seen", "Car park: 1 seen"]
    expect tab.texts(css(".stations small")) == ["ann", "bo"]
    expect tab.texts(css(".storey header small")) == ["0 of 3 seen", "2 of 2 seen"]
    expect names(tab, "First", "unaccounted") == ["Cal", "Eve"]
    expect names(tab, "First", "reported") == ["Dan"]
    expect names(tab, "Ground", "seen") == ["Ada", "Bea"]
    expect tab.texts(css(".person b")) == ["×2"] and tab.texts(css(".urgent .name")) == ["Eve"]
    for (status, share) in [("seen", 0), ("reported", 1), ("unaccounted", 2)] {
      style = tab.attribute(css("[aria-label=First] .tally-bar .is-{status}"), "style") else ""
      expect style.contains("flex-grow: {share}")
    }
  })
}

test "word that a seen person is inside raises a warning, until they're ticked again" {
  play(() => {
    (officer, ann, bo) = five_person_drill()
    see(ann, "Ada")
    wait(1m)
    hear(bo, "Ada", :inside)
    tab = officer.open_tab("/")
    expect tab.has_text(css(".alert"), "Ada was seen, but has since been said to be inside.")
    expect names(tab, "Ground", "seen") == ["Ada"]

    wait(1m)
    ann.open_tab("/").click("I see Ada")
    wait(2s)
    expect tab.count(css(".alert")) == 0
  })
}

test "only an officer gets a missing person's phone number" {
  play(() => {
    (officer, ann, _) = five_person_drill()
    tab = officer.open_tab("/")
    tab.click("Eve")
    expect tab.is_visible("Call 555 0105") and occupant(ann, "Eve").phone == ""
  })
}

test "a tick that's taken back while the officer is confirming stops the drill from ending" {
  play(() => {
    (officer, ann, _) = five_person_drill()
    for name in ["Ada", "Bea", "Cal", "Dan"] { see(ann, name) }
    hear(ann, "Eve", :at_home)
    tab = officer.open_tab("/")
    tab.click("End the drill")
    expect tab.has_text(css("dialog"), "Everyone is accounted for, but 1 only by hearsay.")
    take_back_tick(ann, "Cal")
    wait(2s)
    tab.click("End it")
    expect tab.has_text(css("body"), "Cal is now unaccounted for, so the drill hasn't been ended.")

    tab.click("End the drill")
    expect tab.has_text(css("dialog"), "Cal may still be inside.")
    tab.click("End it")
    expect officer.send(Server.drills.current()) is none
  })
}

test "a question that was left open goes when the next drill starts" {
  play(() => {
    officer = five_person_drill().0
    tab = officer.open_tab("/")
    tab.click("End the drill")
    end_drill(officer)
    start_drill(officer)
    wait(2s)
    expect not tab.is_visible("End it") and current_roll(officer).number == 2
  })
}

test "hearsay that was being typed about one drill isn't offered for the next" {
  play(() => {
    officer = five_person_drill().0
    tab = officer.open_tab("/")
    tab.click("Ada")
    tab.type("Who says so?", "Cal")
    tab.set_network(:offline)
    end_drill(officer)
    start_drill(officer)
    tab.set_network(:ok)
    expect becomes_true(1m, () => tab.is_visible("Drill 2 is under way"))
    expect not tab.is_visible("Record as hearsay")
    tab.click("Ada")
    expect tab.value("Who says so?") == ""
  })
}

test "someone who may have gone back in returns to the list, and holds up the end" {
  play(() => {
    (officer, ann, bo) = five_person_drill()
    for name in ["Ada", "Bea", "Cal", "Dan", "Eve"] { see(ann, name) }
    (board, phone) = (officer.open_tab("/"), ann.open_tab("/"))
    phone.click("Hide 5 seen")
    board.click("End the drill")
    expect board.has_text(css("dialog"), "Everyone has been seen.")
    hear(bo, "Cal", :inside)
    wait(2s)
    expect phone.texts(css(".checklist strong")) == ["Cal"]
    board.click("End it")
    expect board.has_text(css("body"), "Cal is now said to be inside")
    board.click("End the drill")
    expect board.has_text(css("dialog"), "Cal may still be inside.")
  })
}

test "a tick that was taken back is in no figure on the board, nor in the spreadsheet" {
  play(() => {
    (officer, ann, bo) = five_person_drill()
    see(ann, "Ada")
    wait(20s)
    see(bo, "Ada")
    take_back_tick(ann, "Ada")
    tab = officer.open_tab("/")
    expect tab.texts(css(".stations strong")) == ["Green: 0 seen", "Car park: 1 seen"]
    expect tab.count(css(".person b")) == 0

    end_drill(officer)
    tab.visit("/reports/1")
    tab.click("Download CSV")
    expect tab.downloads()[0].text().contains("Ground,Ada,Sales,Seen,20,Car park by bo at 0:20,")
  })
}

test "the next drill's board has nothing from the last one" {
  play(() => {
    (officer, ann, bo) = five_person_drill()
    see(ann, "Ada")
    hear(ann, "Bea", :at_home)
    end_drill(officer)
    start_drill(officer)
    bo.send(Server.sightings.take_post(2, "Green"))
    tab = officer.open_tab("/")
    expect tab.texts(css(".totals .figure")) == ["5", "0", "0"]
    expect tab.texts(css(".stations small")) == ["bo", "No warden"]
  })
}

test "the warning goes by which was recorded last, even if the server's clock is set back" {
  play(() => {
    (officer, ann, bo) = five_person_drill()
    wait(5m)
    for name in ["Ada", "Bea", "Cal", "Dan", "Eve"] { see(ann, name) }
    move_clock(-2m)
    hear(bo, "Ada", :inside)
    expect officer.open_tab("/").count(css(".alert")) == 1
    expect officer.send(Server.drills.finish(1, [])) fails e
      and e.message.contains("Ada is now said to be inside")

    move_clock(each(0s, -2m))
    see(ann, "Ada")
    expect officer.open_tab("/").count(css(".alert")) == 0
  })
}

test "Keep going leaves the drill under way" {
  play(() => {
    officer = five_person_drill().0
    tab = officer.open_tab("/")
    tab.click("End the drill")
    tab.click("Keep going")
    expect current_roll(officer).number == 1 and tab.is_enabled("End the drill")
  })
}

test "the Call link dials the number on the staff list" {
  play(() => {
    officer = five_person_office()
    (phone, link) = each(
      ("07700 900101", "tel:07700900101"),
      ("+44 7700 900101", "tel:+447700900101"),
      ("(555) 010-0199", "tel:555010-0199"),
      ("+44 (0)7700 900101", "tel:+447700900101"),
      ("555 0199 ext. 12", "tel:5550199"),
    )
    _ = hire(officer, "Flo", add_floor(officer, "Loft", 2), phone: phone)
    start_drill(officer)
    tab = officer.open_tab("/")
    tab.click("Flo")
    expect tab.attribute("Call {phone}", "href") == link
  })
}

test "a phone is shown as it was typed, and has no link if its number would be a guess" {
  phones: List<(Text, Text?)> = [
    ("07700 900101 / 07700 900102", none),
    ("Ext 204, 07700 900101", none),
    ("0044 (0)7700 900101", "tel:00447700900101"),
    ("＋81 90 1234 5678", none),
    ("+44 (0)20 7946 0000 x12", "tel:+442079460000"),
    ("Mob: 07700 900101", "tel:07700900101"),
    ("204", "tel:204"),
    ("+", none),
    ("none", none),
  ]
  play(() => {
    officer = five_person_office()
    loft = add_floor(officer, "Loft", 2)
    for i, (phone, _) in phones { _ = hire(officer, "Flo {i}", loft, phone: phone) }
    start_drill(officer)
    tab = officer.open_tab("/")
    for i, (phone, link) in phones {
      tab.click("Flo {i}")
      expect tab.has_text(css("dialog"), phone)
      expect if link is none {
        tab.count(css("dialog a")) == 0
      } else {
        tab.attribute("Call {phone}", "href") == link
      }

      tab.click("Close")
    }
  })
}

test "however a number is written, the Call link has its digits and no others" {
  (start, dialed) =
    each(("07700", "0"), ("(07700)", "0"), ("(+44) 7700", "+44"), ("+44 (0) 7700", "+44"))
  gap = each("", " ", "\u{a0}", ".", "-")
  number = "{start} 900 101".replace(" ", gap)
  phones: List<Text> = [number, "Mob: {number}", "{number} x12", "{number}, 5", "{number} (work)"]
  play(() => {
    officer = five_person_office()
    loft = add_floor(officer, "Loft", 2)
    for i, phone in phones { _ = hire(officer, "Flo {i}", loft, phone: phone) }
    start_drill(officer)
    tab = officer.open_tab("/")
    for i in 0..phones.size {
      tab.click("Flo {i}")
      link = tab.attribute(css("dialog a"), "href") else ""
      expect link.replace("-", "") == "tel:{dialed}7700900101"
      tab.click("Close")
    }
  })
}

test "the question names up to five people who may be inside, and counts any more" {
  play(() => {
    (officer, ann, _) = five_person_drill()
    ann.send(Server.visitors.add(1, "Flo", "First"))
    tab = officer.open_tab("/")
    tab.click("End the drill")
    expect tab.has_text(css("dialog"), "6 people may still be inside.")
    tab.click("Keep going")

    hear(ann, "Eve", :at_home)
    wait(2s)
    tab.click("End the drill")
    expect tab.has_text(css("dialog"), "Ada, Bea, Cal, Dan, and Flo may still be inside.")
  })
}
