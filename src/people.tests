import test_tabs { open_tab }
import server/scenarios { anonymous, checkpoint }
import ./main { play }
import ./people
import ./reset
import ./helpers/accounts { account_id, invited, mailed_code, signed_in }

test "an admin invites someone as an officer, demotes them, and disables them"
    with scenarios, test_tabs {
  play(() => {
    (office, since) = (signed_in("admin").open_tab("/account"), checkpoint())
    office.click("Wardens")
    office.type("Their name", "ann")
    office.type("Their email", "ann@example.com")
    office.type("Their role", "officer")
    office.click("Invite")
    anonymous().send(Server.reset.set_password(mailed_code("ann", since), "a-password"))

    ann = signed_in("ann")
    expect ann.send(Server.people.list()).size == 2
    office.click("Make ann@example.com warden")
    expect ann.send(Server.people.list()) fails e and e.kind is :forbidden
    office.click("Disable ann@example.com")
    expect ann.send(Server.people.list()) fails e and e.kind is :signed_out
  })
}

test "officers can't give a role, or change their equals or an admin" with scenarios {
  play(() => {
    (ann, _) = (invited("ann", :officer), invited("bo", :officer))
    inviting = Server.people.invite("cy", "cy@example.com", :officer)
    expect ann.send(inviting) fails e and e.kind is :forbidden
    for person in ann.send(Server.people.list()) {
      expect ann.send(Server.people.set_disabled(person.id, true)) fails e and e.kind is :forbidden
    }
  })
}

test "an admin can disable another, even the first, but not themselves" with scenarios {
  play(() => {
    (ann, first) = (invited("ann", :admin), signed_in("admin"))
    ann_id = account_id(ann, "ann")
    ann.send(Server.people.set_disabled(account_id(ann, "admin"), true))
    expect first.send(Server.people.list()) fails e and e.kind is :signed_out
    expect ann.send(Server.people.set_disabled(ann_id, true)) fails e and e.kind is :forbidden
  })
}

test "an admin enables someone again, and deletes an invitation, which ends its link"
    with scenarios, test_tabs {
  play(() => {
    (admin, since) = (signed_in("admin"), checkpoint())
    _ = invited("ann", :officer)
    admin.send(Server.people.set_disabled(account_id(admin, "ann"), true))
    admin.send(Server.people.invite("bo", "bo@example.com", :warden))
    code = mailed_code("bo", since)
    tab = admin.open_tab("/people")
    tab.click("Enable ann@example.com")
    tab.click("Delete bo@example.com")
    expect signed_in("ann").send(Server.people.list()).map(it => it.name) == ["Admin", "ann"]
    expect anonymous().send(Server.reset.set_password(code, "a-password")) fails _
  })
}
