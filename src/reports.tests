// The figures here are worked out from the answers of `Lab.add_played_vortices`.
import calls { Edit }
import test_tabs { css }
import server/scenarios
import ./helpers { Lab, invited, outline_of, tally_card }
import ./main { play }
import ./parts
import ./results

with scenarios, test_tabs

test "a presenter sees what became of their listeners' answers, and what to explain better" {
  play(() => {
    lab = Lab()
    vortices = lab.add_played_vortices()
    tab = lab.ann.open_tab(vortices.address)
    expect tally_card(tab) == "+33, 2 of 6 right, 4 of 6 right, 3, 1, 1, 1"
    expect tab.screen().contains("From 3 listeners who answered in both rounds.")
    expect tab.texts(css(".question .change")) == [
      "2 wrong → right", "1 stayed right", "1 wrong → right", "1 right → wrong", "1 stayed wrong",
    ]

    // Before and after, for A, B, C and "I don't know" on Q1, and then on Q2.
    expect tab.texts(css(".bar .number")).join("")
      == "13" + "10" + "00" + "10" + "10" + "11" + "02" + "10"
    expect tab.attribute(
      css(".question:last-child .votes > :nth-child(4) .bar:last-child .track > *"),
      "style",
    ) == "width: 66%;"
    expect tab.texts(css(".advice li > *")) == [
      "Q2",
      "2 of 3 had it wrong afterward, including 1 who had it right before. They answered “Three”.",
    ]

    tab.click("As a listener")
    expect tally_card(tab) == "+100, 0 of 1 right, 1 of 1 right, 1, 0, 0, 0"
  })
}

test "each ribbon runs from its answers' place before the talk to their place after it" {
  play(() => {
    lab = Lab()
    vortices = lab.add_played_vortices()
    tab = lab.ann.open_tab(vortices.address)

    // Each of the six answers is 20 high, and the wrong ones begin 16 under the right ones.
    ribbons: [(Str, Str)] = [
      ("stayed_right", "M8 0 C140 0 140 0 272 0 v20 "),
      ("lost", "M8 20 C140 20 140 96 272 96 v20 "),
      ("gained", "M8 56 C140 56 140 20 272 20 v60 "),
      ("stayed_wrong", "M8 116 C140 116 140 116 272 116 v20 "),
    ]
    for (change, start) in ribbons {
      expect (tab.attribute(css("path.{change}"), "d") else "").starts_with(start)
    }

    expect tab.attribute(css(".post-right[x='0']"), "height") == "40"
    expect tab.attribute(css(".post-right[x='272']"), "height") == "80"
  })
}

test "a student is sent the result of their own parts, and of no other" {
  play(() => {
    lab = Lab()
    vortices = lab.add_played_vortices()
    bos = lab.bo.send(Server.results.mine(vortices.id)).presented
    expect bos.map(report => (report.part_id, report.tally))
      == [(vortices.part_id("Method"), Tally { gained: 1, stayed_right: 1 })]
    expect lab.cy.send(Server.results.mine(vortices.id)).presented.is_empty()
    expect lab.bo.open_tab(vortices.address)
      .is_visible("Every answer that counts was right afterward.")
  })
}

test "a talk that only its presenter answered on has no result, rather than a zero" {
  play(() => {
    lab = Lab()
    vortices = lab.add_vortices(:first_round)
    vortices.answer(lab.ann, :first, "???")
    vortices.move_on_to(:second_round)
    vortices.answer(lab.ann, :second, "123")
    vortices.move_on_to(:closed)
    tab = lab.ann.open_tab(vortices.address)
    expect tab.screen().contains("This talk has no result") and tally_card(tab) == ""
  })
}

test "a stand-in's answers stop counting, and the first presenter's start to" {
  play(() => {
    lab = Lab()
    vortices = lab.add_vortices(:first_round)
    vortices.answer(lab.ann, :first, "12-")
    vortices.answer(lab.cy, :first, "??-")
    vortices.move_on_to(:second_round)
    vortices.answer(lab.ann, :second, "2?-")
    vortices.answer(lab.cy, :second, "12-")
    swap = Edit.of(outline_of("Theory", lab.ann_id), outline_of("Theory", lab.cy_id))
    _ = lab.head.send(Server.parts.change(vortices.id, vortices.part_id("Theory"), swap))
    vortices.move_on_to(:closed)
    expect tally_card(lab.cy.open_tab(vortices.address))
      == "−100, 2 of 2 right, 0 of 2 right, 0, 2, 0, 0"
    expect lab.ann.send(Server.results.mine(vortices.id)).presented.is_empty()
  })
}

test "a question that misled someone is advised on first, with the commonest wrong answers" {
  play(() => {
    lab = Lab()
    vortices = lab.add_vortices(:first_round)
    vortices.answer(lab.bo, :first, "?2-")
    vortices.answer(lab.cy, :first, "?2-")
    (di, _) = invited("di")
    vortices.answer(di, :first, "?--")
    vortices.move_on_to(:second_round)
    vortices.answer(lab.bo, :second, "21-")
    vortices.answer(lab.cy, :second, "?3-")
    vortices.answer(di, :second, "2--")
    vortices.move_on_to(:closed)
    tab = lab.ann.open_tab(vortices.address)
    expect tab.texts(css(".advice strong")) == ["Q2", "Q1"]
    expect tab.texts(css(".advice p")) == [
      "2 of 2 had it wrong afterward, including 2 who had it right before. The commonest wrong answers were “One” and “Three”.",
      "3 of 3 had it wrong afterward. The commonest wrong answer was “Two”.",
    ]
  })
}
