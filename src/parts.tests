import test_tabs { css }
import server/scenarios { TestClient }
import ./helpers { Lab, details_of, entry_of, id_of, invited, outline_of, signed_in }
import ./main { play }
import ./meetings
import ./people
import ./planning

fn titles(head: TestClient, id: Str) -> List<Text> {
  head.send(Server.meetings.agenda(id)).talks.map(talk => talk.part.outline.title)
}

test "a head adds parts, assigns one, reorders them and removes one" with scenarios, test_tabs {
  play(() => {
    (head, (_, ann_id)) = (signed_in("head"), invited("ann"))
    id = head.send(Server.planning.add(details_of("Vortices")))
    tab = head.open_tab("/meetings/{id}/edit")
    for title in ["Theory", "Method", "Data"] {
      tab.click("Add a part")
      tab.type("Part's title", title)
      tab.click("Add part")
    }

    tab.click("Edit Method")
    expect tab.texts(css("option")) == ["Nobody yet", "ann (ann@example.com)"]
    tab.type("Presenter", ann_id)
    tab.click("Save")
    expect head.send(Server.meetings.agenda(id)).talks.map(talk => talk.presenter)
      == [none, "ann", none]

    tab.focus("Move Theory")
    for key in ["space", "arrowdown", "space"] { tab.press(key) }
    expect titles(head, id) == ["Method", "Theory", "Data"]

    tab.click("Remove Theory")
    tab.click("Remove")
    expect tab.texts(css(".part h3")) == ["Method", "Data"]
  })
}

test "a part goes only to a student who is still in the lab" with scenarios {
  play(() => {
    (head, (_, gone_id)) = (signed_in("head"), invited("gone"))
    head.send(Server.people.set_disabled(gone_id, true))
    id = head.send(Server.planning.add(details_of("Vortices")))
    unassigned = outline_of("Theory", none)
    part_id = head.send(Server.parts.add(id, unassigned))
    for presenter_id in [gone_id, id_of(head, "head"), "nobody"] {
      outline = outline_of("Theory", presenter_id)
      expect head.send(Server.parts.add(id, outline)) fails e and e.kind is :invalid
      expect head.send(Server.parts.change(id, part_id, Edit.of(unassigned, outline))) fails e
        and e.kind is :invalid
    }
  })
}

test "a move next to a part that has gone is refused, and loses nothing" with scenarios {
  play(() => {
    head = signed_in("head")
    id = head.send(Server.planning.add(details_of("Vortices")))
    ids = ["A", "B"].map(title => head.send(Server.parts.add(id, outline_of(title, none))))
    expect head.send(Server.parts.move(id, ids[0], "gone")) fails e and e.kind is :not_found
    head.send(Server.parts.move(id, ids[0], none))
    expect titles(head, id) == ["B", "A"]
  })
}

test "an invitation isn't withdrawn from someone who has a part" with scenarios {
  play(() => {
    head = signed_in("head")
    head.send(Server.people.invite("ann", "ann@example.com", :student))
    (id, ann_id) = (head.send(Server.planning.add(details_of("Vortices"))), id_of(head, "ann"))
    _ = head.send(Server.parts.add(id, outline_of("Theory", ann_id)))
    expect head.send(Server.people.withdraw(ann_id)) fails e and e.message.contains("Vortices")
  })
}

test "removing a part doesn't take a question that another head has just written"
    with scenarios, test_tabs {
  play(() => {
    (lab, (other, _)) = (Lab(), invited("di", :head))
    vortices = lab.add_vortices(:draft)
    tab = lab.head.open_tab("{vortices.address}/edit")
    tab.click("Remove Theory")
    _ = other.send(Server.questions.add(vortices.id, vortices.part_id("Theory"), entry_of("Q4", 1)))
    tab.click("Remove")
    expect other.send(Server.questions.list(vortices.id)).size == 4
  })
}
