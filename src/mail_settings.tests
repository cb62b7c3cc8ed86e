// What becomes of an invitation, however the server was started.
import test_tabs { css, open_tab }
import server/scenarios { Checkpoint, anonymous, checkpoint, wait }
import ./account
import ./main { play_with }
import ./people
import ./reset
import ./helpers/accounts { mailed_code, sign_in_by_form, signed_in }

with scenarios

type Reach = this_machine | network | proxy
type Mail = unset | printed | relay | relay_without_sender | relay_without_site | site_only

fn Reach.settings(self) -> List<Text> {
  match self {
    :this_machine => []
    :network => ["HOST=0.0.0.0", "STET_BEHIND_PROXY=none", "HOSTS=app.example"]
    :proxy => ["STET_BEHIND_PROXY=http", "HOSTS=app.example"]
  }
}

fn Mail.settings(self) -> List<Text> {
  relay: Text = "SMTP={scenarios.mail_relay_address("smtp")}"
  (sender, site) = ("MAIL_FROM=app@example.com", "SITE_URL=https://app.example")
  match self {
    :unset => []
    :printed => ["SMTP=log"]
    :relay => [relay, sender, site]
    :relay_without_sender => [relay, site]
    :relay_without_site => [relay, sender]
    :site_only => [site]
  }
}

type Outcome = mailed | printed | refused

table expected(reach: Reach, setup: Mail) -> Outcome {
  _             | :relay   => :mailed
  :this_machine | :printed => :printed
  :this_machine | :unset   => :printed  // Only in a test or `stet run`. The built server refuses.
  _             | _        => :refused
}

fn printed_code(since: Checkpoint) -> Text? {
  wait(20s)
  line = try since.log_lines().first_where(it => it.contains("/reset#"))
  Text((try line.cut('#').1).cut('"').0)
}

test "an invitation brings a link that works, or is refused with advice and adds nobody" {
  (reach, setup) = (each(Reach.all), each(Mail.all))
  play_with(reach.settings() + setup.settings(), () => {
    (admin, since) = (signed_in("admin"), checkpoint())
    inviting = Server.people.invite("Ann", "ann@example.com", :warden)
    outcome = expected(reach, setup)
    if outcome is :refused {
      expect admin.send(inviting) fails e
        and e.message.contains("mail settings")
        and e.message.contains("README.md")
      expect admin.send(Server.people.list()).map(it => it.name) == ["Admin"]
    } else {
      admin.send(inviting)
      code = printed_code(since) else mailed_code("ann", since)
      anonymous().send(Server.reset.set_password(code, "a-password"))
      expect signed_in("ann").send(Server.account.my_name()) == "Ann"
    }

    expect (printed_code(since) is not none) == (outcome is :printed)
    expect since.outgoing_calls("MAIL").is_empty() == (outcome is not :mailed)
  })
}

test "with no relay, a warden joins by the printed link and makes a first tick" with test_tabs {
  play_with(Mail.printed.settings(), () => {
    (office, since) = (signed_in("admin").open_tab("/"), checkpoint())
    office.click("Wardens")
    office.type("Their name", "Ann")
    office.type("Their email", "ann@example.com")
    office.click("Invite")

    ann = open_tab("/reset#{printed_code(since) else panic("no link")}", browser: "private")
    ann.type("Password", "a-password")
    ann.click("Set password")
    ann.click("Sign in with it")
    sign_in_by_form(ann, "ann", "a-password")
    expect ann.is_visible("No drill is under way")

    for label in ["Building", "Load a sample building", "Drill", "Start a drill"] {
      office.click(label)
    }

    wait(2s)
    ann.click("North car park")
    ann.click("I see Amara Okafor")
    wait(2s)
    expect office.texts(css(".totals .figure")) == ["31", "0", "1"]
  })
}

test "an officer is shown where to read about the mail settings, and a stranger isn't"
    with test_tabs {
  play_with(Reach.network.settings(), () => {
    office = signed_in("admin").open_tab("/people")
    office.type("Their name", "Ann")
    office.type("Their email", "ann@example.com")
    office.click("Invite")
    expect office.has_text(css("form"), "the server's mail settings need attention")
    expect office.has_text(css("form"), "“Mail” in README.md")
    expect not office.has_text(css(".list"), "Ann")
    expect anonymous().send(Server.reset.send_link("admin@example.com")) fails e
      and e.message == "This site can't send email yet."
  })
}
