import test_tabs
import server/scenarios { anonymous, checkpoint, stored_rows }
import ./account
import ./helpers { id_of, invited, mailed_code, signed_in }
import ./main { play }
import ./people
import ./reset

test "a lead invites a maintainer, demotes them, and disables them" with scenarios, test_tabs {
  play(() => {
    (office, since) = (signed_in("admin").open_tab("/account"), checkpoint())
    office.click("People")
    office.type("Their name", "ann")
    office.type("Their email", "ann@example.com")
    office.type("Their role", "Maintainer")
    office.click("Invite")
    anonymous().send(Server.reset.set_password(mailed_code("ann", since), "a-password"))

    ann = signed_in("ann")
    expect ann.send(Server.account.me()).role is :maintainer
    office.click("Change ann@example.com")
    office.click("Make contributor")
    expect ann.send(Server.account.me()).role is :contributor
    office.click("Change ann@example.com")
    office.click("Disable")
    expect ann.send(Server.people.list()) fails e and e.kind is :signed_out
    office.click("Change ann@example.com")
    office.click("Enable")
    expect signed_in("ann").send(Server.account.me()).name == "ann"
    expect not office.is_visible("Change admin@example.com")
  })
}

test "a withdrawn invitation can't be used, and leaves no name behind" with scenarios, test_tabs {
  play(() => {
    (admin, since) = (signed_in("admin"), checkpoint())
    admin.send(Server.people.invite("ann", "ann@example.com", :lead))
    (code, office) = (mailed_code("ann", since), admin.open_tab("/people"))
    office.click("Change ann@example.com")
    office.click("Withdraw invitation")
    expect not office.is_visible("ann@example.com") and stored_rows("names").size == 1
    expect anonymous().send(Server.reset.set_password(code, "a-password")) fails _
  })
}

test "a maintainer can't list, invite, promote or disable anyone" with scenarios {
  play(() => {
    ((mia, _), (_, ann_id)) = (invited("mia", :maintainer), invited("ann"))
    expect mia.send(Server.people.list()) fails e and e.kind is :forbidden
    for call in [
      Server.people.invite("cy", "cy@example.com", :contributor),
      Server.people.set_role(ann_id, :maintainer),
      Server.people.set_disabled(ann_id, true),
    ] {
      expect mia.send(call) fails e and e.kind is :forbidden
    }
  })
}

test "a lead can disable another, even the first, but not themselves" with scenarios {
  play(() => {
    ((ann, ann_id), first) = (invited("ann", :lead), signed_in("admin"))
    ann.send(Server.people.set_disabled(id_of(ann, "admin"), true))
    expect first.send(Server.people.list()) fails e and e.kind is :signed_out
    expect ann.send(Server.people.set_disabled(ann_id, true)) fails e and e.kind is :forbidden
  })
}
