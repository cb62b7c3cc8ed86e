// An officer's way around the app.
import test_tabs { css }
import server/scenarios
import ./main { play }
import ./helpers/accounts { signed_in }

with scenarios, test_tabs

test "every link in the bar opens a screen of its own, and is then the current one" {
  play(() => {
    tab = signed_in("admin").open_tab("/account")
    var reached = List<Text>()
    for label in tab.texts(css("nav a")) {
      tab.click(css("nav a", text: label))
      expect tab.texts(css("nav a[aria-current=page]")) == [label]
      reached.push(tab.address())
    }

    expect reached == ["/", "/roll-call", "/reports", "/staff", "/away", "/building", "/people"]
  })
}

test "the bar fits a phone, a tablet and a laptop" {
  play(() => {
    tab = signed_in("admin").open_tab("/account")
    for width in [320, 700, 767, 768, 769, 820, 992, 993] {
      tab.resize(width, 800)
      expect not tab.overflows_horizontally(css("html, .shell > header, nav"))
    }
  })
}

test "each link on a screen leads where it says" {
  play(() => {
    tab = signed_in("admin").open_tab("/")
    for (start, link, destination) in [
      ("/", "Add floors", "/building"),
      ("/", "Add assembly points", "/building"),
      ("/", "Add people on the staff list", "/staff"),
      ("/", "Add wardens who can sign in", "/people"),
      ("/staff", "Add the floors first", "/building"),
      ("/staff", "Roll Call", "/"),
      ("/reports/1", "Go to the first screen", "/"),
      ("/reset", "Get a new link", "/forgot-password"),
      ("/forgot-password", "Back", "/"),
    ] {
      tab.visit(start)
      tab.click(link)
      expect tab.address() == destination
    }
  })
}
