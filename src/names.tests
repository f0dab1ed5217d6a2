import calls { Edit }
import tasks
import test_tabs { css }
import server/scenarios { TestClient, anonymous, checkpoint, start, start_build, wait }
import ./account { UserName }
import ./helpers { Lab, id_of, invited, mailed_code, signed_in }
import ./main { play }
import ./people
import ./reset
import ./roles { Role }

with scenarios, test_tabs

const taken = "Someone in the lab already has that name."

fn name_of(person: TestClient) -> UserName { person.send(Server.account.me()).name }

fn rename(person: TestClient, name: UserName) {
  _ = person.send(Server.account.rename(Edit.of(name_of(person), name)))
  expect name_of(person) == name
}

test "a change of name is refused if someone else has it" {
  play(() => {
    (ann, bob) = (invited("ann").0, invited("bob").0)
    rename(ann, "Ann Lee")
    rename(bob, "Bob")
    tab = bob.open_tab("/account")
    tab.type("Name", " ann  LEE ")
    tab.click("Save name")
    expect tab.is_visible(taken) and name_of(bob) == "Bob"
    rename(bob, "Ann Li")
    rename(ann, "Ann Lee")
    rename(ann, "ANN LEE")

    rename(ann, "Émile")
    expect rename(bob, "émile") fails e and e.message == taken
    expect rename(signed_in("head"), "émile") fails e and e.message == taken
    rename(bob, "Emile")
    rename(bob, "Ann Lee")
  })
}

test "a name is held by a head or a student, whether active, invited or disabled" {
  play(() => {
    (head, bo, role) = (signed_in("head"), invited("bo").0, each(Role.student, Role.head))
    _ = invited("active", role)
    head.send(Server.people.invite("invited", "invited@example.com", role))
    head.send(Server.people.set_disabled(invited("disabled", role).1, true))
    wanted: [UserName] = ["Active", "Invited", "Disabled"]
    for name in wanted {
      expect rename(bo, name) fails e and e.message == taken
      expect head.send(Server.people.invite(name, "new@example.com", :student)) fails e
        and e.message == taken
    }
  })
}

test "a refused invitation adds nobody and sends no mail, and a withdrawn one frees its name" {
  play(() => {
    head = signed_in("head")
    head.send(Server.people.invite("Cy", "cy@example.com", :student))
    (tab, since) = (head.open_tab("/people"), checkpoint())
    tab.click("Invite someone")
    tab.type("Their name", "cy")
    tab.type("Their email", "other@example.com")
    tab.click("Send invitation")
    wait(1m)
    expect tab.has_text(css("dialog"), taken) and head.send(Server.people.list()).size == 2
    expect since.outgoing_calls("MAIL other@example.com").is_empty()

    head.send(Server.people.invite("Cy", "cy@example.com", :student))
    head.send(Server.people.withdraw(id_of(head, "cy")))
    tab.click("Send invitation")
    anonymous().send(Server.reset.set_password(mailed_code("other", since), "a-password"))
    expect name_of(signed_in("other")) == "cy"
  })
}

test "a second invitation that's refused leaves the first as it was" {
  play(() => {
    (head, since) = (signed_in("head"), checkpoint())
    head.send(Server.people.invite("Cy", "cy@example.com", :student))
    code = mailed_code("cy", since)
    expect head.send(Server.people.invite("Head of the lab", "cy@example.com", :head)) fails e
      and e.message == taken
    anonymous().send(Server.reset.set_password(code, "a-password"))
    expect signed_in("cy").send(Server.account.me()) == account.Me { name: "Cy", role: :student }
  })
}

test "when several people ask for a name at once, just one gets it" {
  play(() => {
    (head, ann, bo) = (signed_in("head"), invited("ann").0, invited("bo").0)
    requests = [
      ann.new_call(Server.account.rename(Edit.of(name_of(ann), "Lev"))),
      bo.new_call(Server.account.rename(Edit.of(name_of(bo), "LEV"))),
      head.new_call(Server.people.invite("lev", "cy@example.com", :student)),
      head.new_call(Server.people.invite("Lev", "di@example.com", :student)),
    ]

    first = each(0..4)
    statuses = tasks.map_index(4, i => requests[(first + i) % 4].send().status())
    expect statuses.sorted() == [200, 400, 400, 400]
    expect head.send(Server.people.list()).count(it => it.name.lower_ascii() == "lev") == 1
  })
}

test "a head who is added at a start isn't refused for their name" {
  play(() => {
    start(["ADMIN_EMAIL=second@example.com"])
    expect signed_in("second").send(Server.people.list()).map(it => it.name)
      == ["Head of the lab", "Head of the lab"]
  })
}

// Older data can have two students with one name. The only way to get that now is to add each as a
// head at a start.
test "names that already clash stay until they're changed, and block nothing else" {
  play(() => {
    rename(signed_in("head"), "Prof. Onnes")
    for address in ["wei1", "wei2"] {
      start(["ADMIN_EMAIL={address}@example.com"])
      head = signed_in("head")
      head.send(Server.people.set_role(id_of(head, address), :student))
    }

    start_build(1, [])
    (lab, wei) = (Lab(), signed_in("wei1"))
    vortices = lab.add_vortices(:first_round)
    vortices.answer(wei, :first, "123")
    vortices.answer(signed_in("wei2"), :first, "123")
    tab = lab.head.open_tab("{vortices.address}/edit")
    tab.click("Edit Theory")
    expect tab.texts(css("option")).filter(text => text.contains("wei")).sorted()
      == ["Head of the lab (wei1@example.com)", "Head of the lab (wei2@example.com)"]

    vortices.move_on_to(:closed)
    rename(wei, "Head of the lab")
    rename(wei, "HEAD of the lab")
    rename(wei, "Wei Z")
    expect rename(wei, "Head of the lab") fails e and e.message == taken
  })
}
