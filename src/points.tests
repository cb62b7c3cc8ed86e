import test_tabs { css }
import server/scenarios
import ./main { play }
import ./helpers/accounts { invited, signed_in }

test "an officer adds and removes assembly points, and can't add one twice"
    with scenarios, test_tabs {
  play(() => {
    tab = signed_in("admin").open_tab("/building")
    for name in ["Car park", "Green", " car  PARK"] {
      tab.type("New assembly point", name)
      tab.click("Add point")
    }

    expect tab.is_visible("There's already an assembly point with that name.")
    expect tab.texts(css(".points li p")) == ["Car park", "Green"]
    tab.click("Remove Car park")
    expect tab.texts(css(".points li p")) == ["Green"]
  })
}

test "a warden can't change the assembly points" with scenarios {
  play(() => {
    expect invited("ann").send(Server.points.add("Pub")) fails e and e.kind is :forbidden
  })
}
