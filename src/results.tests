import test_tabs { BrowserTab, css }
import server/scenarios { becomes_true }
import ../share/stage { Stage }
import ./account { signed_in }
import ./helpers { Lab }
import ./main { play }
import ./people { invited }

with scenarios, test_tabs

// The right answers are 1, 2 and 3. Ann presents the first two questions, and Bo the third.
//
//           First   Second   Q1             Q2             Q3
//   ann     2 1 ?   1 2 3    (her own)      (her own)      gained
//   bo      2 2 3   1 3 1    gained         lost           (his own)
//   cy      ? 1 3   1 3 -    gained         stayed wrong   (skipped)
//   di      1 ? 3   1 2 3    stayed right   gained         stayed right
//   early   1 1 1   - - -
//   late    - - -   2 1 3
pub fn played_lab() -> Lab {
  lab = Lab(:first_round)
  ((di, _), (early, _), (late, _)) = (invited("di"), invited("early"), invited("late"))
  students = [copy lab.ann, copy lab.bo, copy lab.cy, di, early, late]
  for i, picks in ["21?", "223", "?13", "1?3", "111", "---"] {
    lab.answer(students[i], :first, picks)
  }

  lab.move_on_to(:second_round)
  for i, picks in ["123", "131", "13-", "123", "---", "213"] {
    lab.answer(students[i], :second, picks)
  }

  lab.move_on_to(:closed)
  lab
}

// The score, the two ends of the drawing, and the counts of gained, lost, stayed right and stayed
// wrong.
pub fn tally_card(tab: BrowserTab) -> Text {
  tab.texts(css(".tally .score, .tally figcaption strong, .tally dd")).join(", ")
}

test "a listener sees their own gains, and their answers beside the key" {
  play(() => {
    lab = played_lab()
    tab = lab.cy.open_tab(lab.address)
    expect tally_card(tab) == "+50, 0 of 2 right, 1 of 2 right, 1, 0, 0, 1"
    expect tab.texts(css(".question-top > :last-child"))
      == ["Wrong → right", "Stayed wrong", "Not counted: skipped a round"]
    expect tab.texts(css(".right .letter")) == ["A", "B", "C"]
    expect tab.texts(css(".choices li:has(.badge) :is(.letter, .badge)")).join(" ")
      == "A You, after ? You, before A You, before C You, after C You, before"
  })
}

test "a presenter's answers on their own part aren't gains as a listener" {
  play(() => {
    lab = played_lab()
    expect lab.ann.send(Server.results.mine(lab.id)).gains == Tally { gained: 1 }
    expect lab.bo.send(Server.results.mine(lab.id)).gains == Tally { gained: 1, lost: 1 }
  })
}

test "someone who missed a round has no gains, and still sees the key" {
  play(() => {
    lab = played_lab()
    tab = signed_in(each("early", "late")).open_tab(lab.address)
    expect tab.screen().contains("None of your answers count") and tally_card(tab) == ""
    expect tab.texts(css(".right .letter")) == ["A", "B", "C"]
  })
}

test "there are no results until the second round closes" {
  play(() => {
    lab = Lab(each(Stage.first_round, Stage.talks, Stage.second_round))
    expect lab.ann.send(Server.results.mine(lab.id)) fails e
      and e.message == "Results come out when the second round closes."
  })
}

test "results follow a correction to the key" {
  play(() => {
    lab = played_lab()
    (office, desk) = (lab.head.open_tab("{lab.address}/edit"), lab.cy.open_tab(lab.address))
    office.click("Edit Q2")
    office.click("C is right")
    office.click("Save")
    expect becomes_true(
      15s,
      () => tally_card(desk) == "+100, 0 of 2 right, 2 of 2 right, 2, 0, 0, 0",
    )
  })
}
