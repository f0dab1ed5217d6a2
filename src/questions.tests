import test_tabs { css }
import server/scenarios { TestClient }
import ./helpers { details_of, entry_of, invited, outline_of, seen_before_removing, signed_in }
import ./main { play }
import ./parts
import ./planning

// Returns the ids of a new meeting and of its one part.
fn start_draft(head: TestClient) -> (Text, Text) {
  id = head.send(Server.planning.add(details_of("Vortices")))
  (id, head.send(Server.parts.add(id, outline_of("Theory", none))))
}

test "a head writes a question, and has to mark its right answer" with scenarios, test_tabs {
  play(() => {
    head = signed_in("head")
    tab = head.open_tab("/meetings/{start_draft(head).0}/edit")
    tab.click("Add a question on Theory")
    tab.type("Question", "Flux quantum?")
    tab.click("Add a choice")
    for (field, text) in [("A", "h/e"), ("B", "e/h"), ("C", "h/2e"), ("D", "2h/e")] {
      tab.type("Choice {field}", text)
    }

    tab.click("Add question")
    expect tab.count(css(".question")) == 0 and tab.value("Choice C") == "h/2e"
    tab.click("C is right")
    tab.click("Add question")
    expect tab.texts(css(".right span")) == ["C", "h/2e"]

    // The same choice stays right when an earlier one goes.
    tab.click("Edit Flux quantum?")
    tab.click("Remove choice A")
    tab.click("Save")
    expect tab.texts(css(".right span")) == ["B", "h/2e"]

    tab.click("Edit Flux quantum?")
    tab.click("Remove choice B")
    tab.click("Save")
    expect tab.has_text(css("form"), "Mark the right answer.")
    tab.click("Cancel")

    tab.click("Remove Flux quantum?")
    tab.click("Remove")
    expect tab.count(css(".question")) == 0
  })
}

test "a part's questions go with it, and no more can be added to it" with scenarios {
  play(() => {
    head = signed_in("head")
    (id, theory) = start_draft(head)
    method = head.send(Server.parts.add(id, outline_of("Method", none)))
    _ = head.send(Server.questions.add(id, theory, entry_of("Why?", 1)))
    kept = head.send(Server.questions.add(id, method, entry_of("How?", 2)))
    head.send(Server.parts.remove(id, seen_before_removing(head, id, 0)))
    expect head.send(Server.questions.list(id)).map(written => written.id) == [kept]
    expect head.send(Server.questions.add(id, theory, entry_of("Why?", 1))) fails e
      and e.kind is :not_found
  })
}

test "a student can't read the key or write a question" with scenarios {
  play(() => {
    (ann, (id, part_id)) = (invited("ann").0, start_draft(signed_in("head")))
    expect ann.send(Server.questions.list(id)) fails e and e.kind is :forbidden
    expect ann.send(Server.questions.add(id, part_id, entry_of("Why?", 1))) fails e
      and e.kind is :forbidden
  })
}
