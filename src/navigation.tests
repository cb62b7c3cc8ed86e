// An officer's way around the app.
import test_tabs { css }
import server/scenarios
import ./account { signed_in }
import ./main { play }

test "every link in the bar opens a screen of its own, and is then the current one"
    with scenarios, test_tabs {
  play(() => {
    tab = signed_in("admin").open_tab("/account")
    var reached = List<Text>()
    for label in tab.texts(css("nav a")) {
      tab.click(css("nav a", text: label))
      expect tab.texts(css("nav a[aria-current=page]")) == [label]
      reached.push(tab.address())
    }

    expect reached == ["/", "/roll-call", "/reports", "/staff", "/building", "/people"]
  })
}
