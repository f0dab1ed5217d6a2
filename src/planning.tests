import test_tabs { css }
import server/scenarios
import ./account { joined, signed_in }
import ./main { play }
import ./meetings { details_of }

test "a head starts a meeting, mends its link, moves it and deletes it" with scenarios, test_tabs {
  play(() => {
    tab = signed_in("head").open_tab("/")
    tab.click("New meeting")
    tab.type("Paper's title", "Vortices")
    tab.type("Link to the paper", "javascript:alert(1)")
    tab.type("Day", "2027-03-04")
    tab.type("Time", "16:00")
    tab.click("Start the draft")
    expect tab.has_text(css("dialog"), "Enter a link that starts with https://")
    tab.type("Link to the paper", "https://arxiv.example/abs/1")
    tab.click("Start the draft")
    expect tab.attribute("Read the paper", "href") == "https://arxiv.example/abs/1"

    tab.click("Edit details")
    tab.type("Day", "2027-03-11")
    tab.type("Room", "B12")
    tab.click("Save")
    expect tab.texts(css(".facts span")) == ["Mar 11, 2027, 4:00 PM", "B12"]

    tab.click("Delete meeting")
    tab.click("Delete")
    expect tab.address() == "/" and signed_in("head").send(Server.meetings.list()).is_empty()
  })
}

test "a head's screen that's out of date doesn't undo another's edit" with scenarios {
  play(() => {
    (head, first) = (signed_in("head"), details_of("Vortices"))
    id = head.send(Server.planning.add(first))
    _ = head.send(Server.planning.set_details(id, Edit.of(first, details_of("Pinning"))))
    late = Server.planning.set_details(id, Edit.of(first, details_of("Flux")))
    expect head.send(late) fails e and e.code == "changed_elsewhere"
    expect head.send(Server.planning.delete(Seen.of(Summary { id, title: "Vortices" }))) fails e
      and e.code == "changed_elsewhere"
  })
}

test "a student can't add, edit or delete a meeting" with test_tabs, scenarios {
  play(() => {
    (ann, details) = (joined("ann"), details_of("Vortices"))
    id = signed_in("head").send(Server.planning.add(details))
    renaming = Server.planning.set_details(id, Edit.of(details, details_of("Mine")))
    deleting = Server.planning.delete(Seen.of(Summary { id, title: "Vortices" }))
    expect ann.send(Server.planning.add(details)) fails e and e.kind is :forbidden
    expect ann.send(renaming) fails e and e.kind is :forbidden
    expect ann.send(deleting) fails e and e.kind is :forbidden
    expect not ann.open_tab("/").is_visible("New meeting")
  })
}
