import test_tabs { css }
import server/scenarios { anonymous, checkpoint }
import ./helpers { id_of, invited, mailed_code, signed_in }
import ./main { play }
import ./reset
import ./roles { Role }

test "a head invites another, makes them a student, and disables them" with scenarios, test_tabs {
  play(() => {
    (office, since) = (signed_in("head").open_tab("/"), checkpoint())
    office.click("People")
    office.click("Invite someone")
    office.type("Their name", "ann")
    office.type("Their email", "ann@example.com")
    office.type("Their role", "head")
    office.click("Send invitation")
    expect office.texts(css("tbody .status")) == ["Invited", "Active"]
    anonymous().send(Server.reset.set_password(mailed_code("ann", since), "a-password"))

    ann = signed_in("ann")
    expect ann.send(Server.people.list()).size == 2
    office.click("Change ann")
    office.click("Make a student")
    expect ann.send(Server.people.list()) fails e and e.kind is :forbidden
    office.click("Change ann")
    office.click("Disable account")
    expect ann.send(Server.people.list()) fails e and e.kind is :signed_out
  })
}

test "a student can't invite anyone, give a role or disable the head" with scenarios {
  play(() => {
    ((ann, ann_id), head_id) = (invited("ann"), id_of(signed_in("head"), "head"))
    inviting = Server.people.invite("cy", "cy@example.com", :student)
    expect ann.send(inviting) fails e and e.kind is :forbidden
    expect ann.send(Server.people.set_role(ann_id, :head)) fails e and e.kind is :forbidden
    expect ann.send(Server.people.set_disabled(head_id, true)) fails e and e.kind is :forbidden
  })
}

test "a head can disable another, even the first, but not themselves" with scenarios {
  play(() => {
    ((ann, ann_id), first) = (invited("ann", :head), signed_in("head"))
    ann.send(Server.people.set_disabled(id_of(ann, "head"), true))
    expect first.send(Server.people.list()) fails e and e.kind is :signed_out
    expect ann.send(Server.people.set_disabled(ann_id, true)) fails e and e.kind is :forbidden
  })
}

test "nobody can be given a role unless they're a member, or give themselves one" with scenarios {
  play(() => {
    (head, role) = (signed_in("head"), each(Role.student, Role.head))
    expect head.send(Server.people.set_role("nobody", role)) fails e and e.kind is :not_found
    expect head.send(Server.people.set_role(id_of(head, "head"), role)) fails e
      and e.kind is :forbidden
  })
}
