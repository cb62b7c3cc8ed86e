// Follows "A first drill" in README.md.
import test_tabs { BrowserTab, css }
import server/scenarios { wait }
import ./main { play }
import ./helpers/accounts { invited, signed_in }
import ./helpers/tabs { cells }

with scenarios, test_tabs

const readme: Str = embed "../README.md"

// So that the example can't drift from the app, it has to quote whatever is pressed or read here.
fn quoted(text: Str) -> Text {
  expect readme.contains("\"{text}\"")
  text
}

fn record_hearsay(phone: BrowserTab, name: Str, whereabouts: Str) {
  phone.click("More about {name}")
  phone.click(quoted(whereabouts))
  phone.type(quoted("Who says so?"), "Helen")
  phone.click(quoted("Record as hearsay"))
  wait(2s)
}

test "README.md's first drill runs as shown" {
  set_time_limit(2m)
  play(() => {
    (office, phone) = (signed_in("admin").open_tab("/"), invited("ann").open_tab("/"))
    for label in ["Building", "Load a sample building", "Drill", "Start a drill"] {
      office.click(quoted(label))
    }

    expect office.texts(css(".totals .figure")) == ["32", "0", "0"]
    wait(2s)
    expect phone.is_visible(quoted("Where are you standing?"))
    phone.click(quoted("North car park"))
    phone.type("Find someone", "third")
    names = phone.texts(css(".checklist strong"))
    expect names.size == 6

    record_hearsay(phone, "Anders Holm", "Working from home")
    record_hearsay(phone, "Uma Iyer", "On leave")
    expect phone.texts(css("li.is-reported strong")) == ["Anders Holm", "Uma Iyer"]
    for name in names.filter(it => it != "Uma Iyer") { phone.click("I see {name}") }
    expect phone.is_visible(quoted("5 seen · 1 reported · 26 unaccounted for"))
    record_hearsay(phone, "Dina Farouk", "Still inside")
    warning = quoted("Dina Farouk was seen, but has since been said to be inside.")
    expect office.has_text(css(".alert"), warning)

    office.click(quoted("End the drill"))
    expect office.has_text(css("dialog"), quoted("27 people may still be inside."))
    office.click(quoted("End it"))
    times = cells(office, ".floor-times td:last-child")
    expect times[0].ends_with(quoted("(in doubt)"))
    expect times[1..] == ["Never: 10 missing", "Never: 9 missing", quoted("Never: 7 missing")]
    expect office.is_visible(quoted("1 wrong · 2 unchecked · 0 right"))

    office.click("{quoted("It was wrong")} about Dina Farouk")
    expect cells(office, ".floor-times td:last-child")[0] == times[0].replace(" (in doubt)", "")
  })
}
