import test_tabs { css }
import server/scenarios
import ../share/stage { Stage }
import ./helpers { Lab, signed_in, tally_card }
import ./main { play }

with scenarios, test_tabs

test "a listener sees their own gains, and their answers beside the key" {
  play(() => {
    lab = Lab()
    vortices = lab.add_played_vortices()
    tab = lab.cy.open_tab(vortices.address)
    expect tally_card(tab) == "+50, 0 of 2 right, 1 of 2 right, 1, 0, 0, 1"
    expect tab.texts(css(".question-top > :last-child"))
      == ["Wrong → right", "Stayed wrong", "Not counted: skipped a round"]
    expect tab.texts(css(".right .letter")) == ["A", "B", "C"]
    expect tab.texts(css(".choices li:has(.badge) :is(.letter, .badge)")).join(" ")
      == "A You, after ? You, before A You, before C You, after C You, before"
  })
}

test "a presenter's answers on their own part aren't gains as a listener" {
  play(() => {
    lab = Lab()
    vortices = lab.add_played_vortices()
    expect lab.ann.send(Server.results.mine(vortices.id)).gains == Tally { gained: 1 }
    expect lab.bo.send(Server.results.mine(vortices.id)).gains == Tally { gained: 1, lost: 1 }
  })
}

test "someone who missed a round has no gains, and still sees the key" {
  play(() => {
    vortices = Lab().add_played_vortices()
    tab = signed_in(each("early", "late")).open_tab(vortices.address)
    expect tab.screen().contains("None of your answers count") and tally_card(tab) == ""
    expect tab.texts(css(".right .letter")) == ["A", "B", "C"]
  })
}

test "there are no results until the second round closes" {
  play(() => {
    lab = Lab()
    vortices = lab.add_vortices(each(Stage.first_round, Stage.talks, Stage.second_round))
    expect lab.ann.send(Server.results.mine(vortices.id)) fails e
      and e.message == "Results come out when the second round closes."
  })
}
