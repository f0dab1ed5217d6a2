import test_tabs { css }
import server/scenarios { anonymous, becomes_true }
import ./helpers { Lab, details_of, signed_in }
import ./main { play }
import ./planning

test "meetings are listed by their day, and not as they were added" with scenarios, test_tabs {
  play(() => {
    head = signed_in("head")
    _ = head.send(Server.planning.add(details_of("Pinning", day: "2027-03-11")))
    _ = head.send(Server.planning.add(details_of("Vortices", day: "2027-03-04")))
    expect head.open_tab("/").texts(css(".coming h3")) == ["Vortices", "Pinning"]
  })
}

test "a visitor can't list the meetings" with scenarios {
  play(() => {
    expect anonymous().send(Server.meetings.list()) fails e and e.kind is :signed_out
  })
}

test "the first screen tells a student what's left to answer, and what they present"
    with scenarios, test_tabs {
  play(() => {
    lab = Lab()
    vortices = lab.add_vortices(:first_round)
    vortices.answer(lab.ann, :first, "12-")
    tab = lab.ann.open_tab("/")
    expect tab.texts(css(".to-do, .mine"))
      == ["You've answered 0 of 1 on the others' parts", "You present “Theory”"]
    expect tab.is_visible("Answer the questions")
      and not lab.cy.open_tab("/").screen().contains("You present")
    expect lab.head.open_tab("/").texts(css(".to-do")) == ["2 parts, 3 questions"]

    vortices.move_on_to(:talks)
    expect becomes_true(15s, () => tab.is_visible("You have nothing to answer for now"))
    vortices.move_on_to(:second_round)
    expect becomes_true(15s, () => tab.is_visible("You've answered 0 of 1 on the others' parts"))
    vortices.answer(lab.ann, :second, "123")
    expect becomes_true(15s, () => not tab.is_visible("Answer the questions"))
    vortices.move_on_to(:closed)
    expect becomes_true(
      15s,
      () => tab.texts(css(".past small")) == ["Mar 4, 2027 · You presented “Theory”"],
    )
    expect tab.screen().contains("Nothing is planned.")
  })
}

test "a presenter who has answered on the others' parts isn't asked for more"
    with scenarios, test_tabs {
  play(() => {
    lab = Lab()
    vortices = lab.add_vortices(:first_round)
    vortices.answer(lab.ann, :first, "--3")
    _ = lab.add_answered_pinning()  // at which she presents every part
    tab = lab.ann.open_tab("/")
    expect not tab.is_visible("Answer the questions")
    expect tab.texts(css(".to-do"))
      == ["You've answered 1 of 1 on the others' parts", "You have nothing to answer for now"]
  })
}
