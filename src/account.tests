import test_tabs { css, open_tab }
import server/scenarios { anonymous, checkpoint, wait }
import ./main { play }
import ./people
import ./helpers/accounts { invited, sign_in_by_form, signed_in }

test "signing in takes the right password, which its owner can change" with scenarios, test_tabs {
  play(() => {
    (_, tab) = (invited("ann"), open_tab("/"))
    sign_in_by_form(tab, "ann", "a-wrong-one")
    expect tab.is_visible("Those details don't match an account.")
    sign_in_by_form(tab, "ann", "a-password")
    tab.visit("/account")
    tab.type("Current password", "a-password")
    tab.type("New password", "another-password")
    tab.click("Change password")
    expect tab.is_visible("Your password has been changed.")
  })
}

test "a stranger is offered no way to join, and the call is refused with or without a code"
    with scenarios, test_tabs {
  play(() => {
    tab = open_tab("/")
    expect tab.texts(css("label")) == ["Email", "Password"]
    expect tab.texts(css("button, a:not(.brand)")) == ["Sign in", "Forgot your password?"]

    since = checkpoint()
    for code in [none, some(Text("k7qm-2x9d-ht4b"))] {
      reply = anonymous().post_call(Server.account.join("bo", "bo@example.com", "a-password", code))
      expect reply.status() == 403 and reply.contains("You need an invitation to join.")
    }

    wait(20s)
    expect since.outgoing_calls("MAIL").is_empty()
    expect signed_in("admin").send(Server.people.list()).map(it => it.name) == ["Admin"]
    expect anonymous().send(Server.account.sign_in("bo@example.com", "a-password")) fails _
  })
}

test "the account menu leads to the password, and signs out" with scenarios, test_tabs {
  play(() => {
    ann = invited("ann")
    tab = ann.open_tab("/")
    tab.click("Your account")
    tab.click("Change your password")
    expect tab.address() == "/account"
    tab.click("Your account")
    tab.click("Sign out")
    expect tab.address() == "/" and tab.is_visible("Sign in")
    expect ann.send(Server.account.my_name()) fails e and e.kind is :signed_out
  })
}
