import test_tabs { css }
import server/scenarios { anonymous, checkpoint }
import ./helpers { Lab, id_of, invited, mailed_code, signed_in, table_rows, tally_card }
import ./main { play }
import ./reset
import ./roles { Role }
import ./roster

test "a head invites another, makes them a student, and disables them" with scenarios, test_tabs {
  play(() => {
    (office, since) = (signed_in("head").open_tab("/"), checkpoint())
    office.click("People")
    office.click("Invite someone")
    office.type("Their name", "ann")
    office.type("Their email", "ann@example.com")
    office.type("Their role", "head")
    office.click("Send invitation")
    expect office.texts(css("tbody .status")) == ["Invited", "Active"]
    anonymous().send(Server.reset.set_password(mailed_code("ann", since), "a-password"))

    ann = signed_in("ann")
    expect ann.send(Server.people.list()).size == 2
    office.click("Change ann")
    office.click("Make a student")
    expect ann.send(Server.people.list()) fails e and e.kind is :forbidden
    office.click("Change ann")
    office.click("Disable account")
    expect ann.send(Server.people.list()) fails e and e.kind is :signed_out
  })
}

test "a student can't invite anyone, give a role or disable the head" with scenarios {
  play(() => {
    ((ann, ann_id), head_id) = (invited("ann"), id_of(signed_in("head"), "head"))
    inviting = Server.people.invite("cy", "cy@example.com", :student)
    expect ann.send(inviting) fails e and e.kind is :forbidden
    expect ann.send(Server.people.set_role(ann_id, :head)) fails e and e.kind is :forbidden
    expect ann.send(Server.people.set_disabled(head_id, true)) fails e and e.kind is :forbidden
  })
}

test "a head can disable another, even the first, but not themselves" with scenarios {
  play(() => {
    ((ann, ann_id), first) = (invited("ann", :head), signed_in("head"))
    ann.send(Server.people.set_disabled(id_of(ann, "head"), true))
    expect first.send(Server.people.list()) fails e and e.kind is :signed_out
    expect ann.send(Server.people.set_disabled(ann_id, true)) fails e and e.kind is :forbidden
  })
}

test "a student who has been a head sits out the meeting whose key they could read"
    with scenarios, test_tabs {
  play(() => {
    lab = Lab()
    vortices = lab.add_vortices(:first_round)
    vortices.answer(lab.cy, :first, "???")
    lab.head.send(Server.people.set_role(lab.cy_id, :head))
    expect lab.head.send(Server.people.invite("cy", "cy@example.com", :student)) fails _
    lab.head.send(Server.people.set_role(lab.cy_id, :student))
    lab.head.send(Server.people.set_role(lab.ann_id, :student))  // She already is one.

    vortices.move_on_to(:second_round)
    vortices.answer(lab.ann, :second, "123")
    expect vortices.answer(lab.cy, :second, "123") fails e and e.kind is :forbidden
    expect lab.cy.open_tab(vortices.address).screen().contains("so you're sitting it out.")
    expect lab.cy.open_tab("/").is_visible("You have nothing to answer for now")
    expect lab.head.send(Server.roster.progress(vortices.id)).map(row => row.name).sorted()
      == ["ann", "bo"]
  })
}

test "a presenter who sits out still has their talk scored" with scenarios, test_tabs {
  play(() => {
    lab = Lab()
    vortices = lab.add_vortices(:first_round)
    for role in [Role.head, Role.student] {
      lab.head.send(Server.people.set_role(lab.ann_id, role))
    }

    expect lab.ann.open_tab(vortices.address)
      .is_visible("You could read this meeting's key as a head, so you're sitting it out.")
    expect table_rows(lab.head.open_tab(vortices.address)) == ["bo | 0 of 2", "cy | 0 of 3"]

    vortices.answer(lab.bo, :first, "2")
    vortices.answer(lab.cy, :first, "1")
    vortices.move_on_to(:second_round)
    for student in [copy lab.bo, copy lab.cy] { vortices.answer(student, :second, "1") }
    vortices.move_on_to(:closed)
    tab = lab.ann.open_tab(vortices.address)
    expect tally_card(tab) == "+50, 1 of 2 right, 2 of 2 right, 1, 0, 1, 0"
    tab.click("As a listener")
    expect tab.screen().contains("None of your answers count") and tally_card(tab) == ""
  })
}

test "a former head sits out a draft too, but not a meeting that's written later" with scenarios {
  play(() => {
    (lab, (di, di_id)) = (Lab(), invited("di", :head))
    vortices = lab.add_vortices(:draft)
    lab.head.send(Server.people.set_role(di_id, :student))
    vortices.move_on_to(:first_round)
    expect vortices.answer(di, :first, "123") fails e and e.kind is :forbidden
    lab.add_answered_pinning().answer(di, :second, "11")
  })
}

test "an invited head who is invited again as a student sits out too" with scenarios {
  play(() => {
    lab = Lab()
    vortices = lab.add_vortices(:first_round)
    lab.head.send(Server.people.invite("di", "di@example.com", :head))
    lab.head.send(Server.people.invite("ed", "ed@example.com", :student))
    expect vortices.answer(invited("di").0, :first, "123") fails e and e.kind is :forbidden
    expect vortices.answer(invited("ed").0, :first, "123") succeeds
  })
}

test "nobody can be given a role unless they're a member, or give themselves one" with scenarios {
  play(() => {
    (head, role) = (signed_in("head"), each(Role.student, Role.head))
    expect head.send(Server.people.set_role("nobody", role)) fails e and e.kind is :not_found
    expect head.send(Server.people.set_role(id_of(head, "head"), role)) fails e
      and e.kind is :forbidden
  })
}
