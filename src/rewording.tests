// What becomes of an answer when a head rewords its question, and what its student is told.
import test_tabs { css }
import server/scenarios { TestClient, becomes_true, kill, start }
import ../share/stage { Round }
import ./answers { Slot }
import ./helpers { Lab, TestMeeting, entry_of, invited, saved_picks }
import ./main { play }
import ./results

with scenarios, test_tabs

test "rewording a question discards its answers, and correcting the key doesn't" {
  play(() => {
    lab = Lab()
    vortices = lab.add_vortices(:first_round)
    vortices.answer(lab.cy, :first, "123")
    vortices.change_question(1, entry_of("Q1, reworded", 1))
    vortices.change_question(2, entry_of("Q2", 3))
    expect saved_picks(vortices, lab.cy, :first) == [none, :choice(2), :choice(3)]
    expect vortices.answer(lab.cy, :first, "1--") fails e
      and e.message.contains("has been reworded")

    tab = lab.cy.open_tab(vortices.address)
    expect tab.is_visible("This has been reworded since you answered it.")
    tab.click(css("[aria-label^=Q1] label", text: "CThree"))
    expect saved_picks(vortices, lab.cy, :first) == [:choice(3), :choice(2), :choice(3)]
  })
}

test "a sheet only says that a question was reworded while it can be answered again" {
  play(() => {
    lab = Lab()
    vortices = lab.add_vortices(:first_round)
    vortices.answer(lab.cy, :first, "12-")
    vortices.change_question(1, entry_of("Q1, mended", 1))
    tab = lab.cy.open_tab(vortices.address)
    shown = css("aside [role=status], .question .warning")
    expect tab.texts(shown)
      == ["1 of 3 answers saved", "This has been reworded since you answered it."]

    vortices.move_on_to(:talks)
    expect becomes_true(15s, () => tab.texts(shown) == ["1 of 3 answers saved"])
    vortices.move_on_to(:second_round)
    expect becomes_true(15s, () => tab.texts(shown) == ["0 of 3 answers saved"])
  })
}

// ## What results say

const reworded = "Not counted: reworded after you answered"
const skipped = "Not counted: skipped a round"
const no_score = "None of your answers count, so you have no score as a listener."
const never_both = "None of your answers count, since you didn't answer any question on another's part in both rounds."

fn answer_new_q1(meeting: TestMeeting, student: TestClient, round: Round, choice: Int) {
  student.send(Server.answers.pick(Slot { ..meeting.slot(round, 1), version: 2 }, :choice(choice)))
}

// What their results as a listener say beside Q1, and then why they have no score, if they haven't.
fn reasons_shown(meeting: TestMeeting, student: TestClient) -> List<Text> {
  tab = student.open_tab(meeting.address)
  if tab.is_visible("As a listener") { tab.click("As a listener") }
  said = tab.texts(css(".question-top > :last-child"))[..1] + tab.texts(css("aside .empty"))
  tab.close()
  said
}

// Nothing new is saved for this, so it's a meeting that an earlier release closed too.
test "a student whose answer was discarded isn't told that they skipped a round" {
  play(() => {
    (lab, di, ed) = (Lab(), invited("di").0, invited("ed").0)
    vortices = lab.add_vortices(:first_round)
    for student in [copy lab.bo, copy lab.cy, copy di] { vortices.answer(student, :first, "2") }
    vortices.change_question(1, entry_of("Q1, mended", 1))
    answer_new_q1(vortices, lab.bo, :first, 2)
    vortices.move_on_to(:second_round)
    for student in [copy lab.bo, copy lab.cy, copy ed] {
      answer_new_q1(vortices, student, :second, 1)
    }

    vortices.move_on_to(:closed)
    kill()
    start([])

    theory = lab.ann.send(Server.results.mine(vortices.id)).presented[0].tally
    expect theory.score() == 100 and theory.total() == 1
    expect reasons_shown(vortices, lab.cy) == [reworded, no_score]
    expect reasons_shown(vortices, di) == [skipped, never_both]
      and reasons_shown(vortices, ed) == [skipped, never_both]
  })
}

// ## Every way of answering

type Circumstance = ordinary | presented | missed | struck

// What's true of someone who answered Q1 before it was reworded, after that, or in the second
// round.
table truth(circumstance: Circumstance, before: Bool, after: Bool, second: Bool) -> List<Text> {
  :presented | _     | _     | _     => ["Not counted: your part", never_both]
  :missed    | _     | _     | _     => ["Not counted: missed this talk", no_score]
  :struck    | _     | _     | _     => ["Not counted: struck", no_score]
  _          | _     | _     | false => [skipped, never_both]
  _          | _     | true  | true  => ["Wrong → right"]
  _          | true  | false | true  => [reworded, no_score]
  _          | false | false | true  => [skipped, never_both]
}

test "the reason that's given for not counting an answer is true" {
  set_time_limit(2m)
  play(() => {
    (lab, circumstance) = (Lab(), Circumstance.all[each(0..4)])
    vortices = lab.add_vortices(:first_round)
    (before, after, second) = (each(true, false), each(true, false), each(true, false))
    if before { vortices.answer(lab.cy, :first, "?") }
    vortices.change_question(1, entry_of("Q1, mended", 1))
    if after { answer_new_q1(vortices, lab.cy, :first, 2) }
    vortices.move_on_to(:second_round)
    if second { answer_new_q1(vortices, lab.cy, :second, 1) }
    match circumstance {
      :ordinary => {}
      :presented => vortices.give_part("Theory", lab.cy_id)
      :missed => vortices.mark_missed("cy", ["Theory"])
      :struck => vortices.strike(1, "Unclear")
    }

    vortices.move_on_to(:closed)
    expect reasons_shown(vortices, lab.cy) == truth(circumstance, before, after, second)
  })
}
