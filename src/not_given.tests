// A talk that's marked "Not given". The figures here are worked out from the answers of
// `Lab.add_answered_vortices`.
import test_tabs { css }
import server/scenarios { becomes_true }
import ../share/question { Solution }
import ../share/stage { Stage }
import ./helpers { Lab, entry_of, scores, sent_to, table_rows }
import ./history
import ./main { play }
import ./meetings
import ./overview
import ./parts
import ./questions { Entry }
import ./results

with scenarios, test_tabs

test "a talk that wasn't given counts for nobody, and is no talk of its presenter's" {
  play(() => {
    lab = Lab()
    vortices = lab.add_answered_vortices()
    vortices.set_given("Method", false)
    vortices.answer(lab.cy, :second, "--2")  // No mark refuses an answer.
    vortices.move_on_to(:closed)
    expect scores(vortices)
      == "Theory 33 of 6, room 33 of 6, ann none, bo 0 of 2, cy 100 of 2, di 0 of 2"
    expect lab.bo.send(Server.results.mine(vortices.id)).presented.is_empty()
    expect lab.bo.send(Server.history.mine()).map(row => row.presenting) == [none]
    expect lab.bo.send(Server.meetings.list())[0].my_parts.is_empty()
    expect lab.head.send(Server.history.of_lab()).presenters.map(it => it.name) == ["ann"]
  })
}

test "no student is sent the key of a talk that wasn't given, and no change to it is a correction" {
  play(() => {
    lab = Lab()
    vortices = lab.add_answered_vortices()
    vortices.set_given("Method", false)
    vortices.move_on_to(:closed)
    students = [copy lab.ann, copy lab.bo, copy lab.cy]
    before = sent_to(vortices, students)
    solution = Solution { choice_id: 2, explanation: "See figure 3." }
    vortices.change_question(3, Entry { ..entry_of("Q3", 2), solution })
    vortices.strike(3, "B is right")
    expect sent_to(vortices, students) == before
    expect lab.cy.send(Server.results.mine(vortices.id)).review.map(it => it.question.id)
      == vortices.question_ids[..2]
    expect lab.head.send(Server.overview.of_meeting(vortices.id)).corrected == 0
    expect lab.head.send(Server.history.of_lab()).corrected.is_empty()
  })
}

test "only a head marks a talk “Not given” or takes that back, from opening until closing" {
  play(() => {
    (lab, is_given) = (Lab(), each(false, true))
    vortices = lab.add_vortices(Stage.all[each(0..5)])
    marking = Server.parts.set_given(vortices.id, vortices.part_id("Method"), is_given)
    expect lab.bo.post_call(marking).status() == 403

    is_under_way = vortices.stage() is :talks | :second_round
    expect lab.head.post_call(marking).status() == if is_under_way { 200 } else { 400 }
    if is_under_way { vortices.give_part("Method", lab.cy_id) }
    expect lab.head.send(Server.meetings.agenda(vortices.id)).talks.map(talk => talk.part.is_given)
      == [true, is_given or not is_under_way]
  })
}

const running_order = ".running-order :is(strong, .badge)"

test "a talk that's marked “Not given” leaves the second round, until that's taken back" {
  play(() => {
    lab = Lab()
    vortices = lab.add_answered_vortices()
    (office, desk) = (lab.head.open_tab(vortices.address), lab.ann.open_tab(vortices.address))
    office.click("Mark Method as not given")
    expect becomes_true(15s, () => desk.texts(css(".prompt")) == ["Q1", "Q2"])
    for tab in [copy office, copy desk] {
      expect tab.texts(css(running_order)) == ["Theory", "Method", "Not given"]
    }

    expect desk.texts(css("aside [role=status]")) == ["2 of 2 answers saved"]
    expect table_rows(office)[0] == "ann | 1 of 1 | 0 of 0"
      and office.is_visible("4 of 4 have finished")
    expect lab.ann.open_tab("/").is_visible("You have nothing to answer for now")

    office.click("Mark Method as given")
    expect becomes_true(15s, () => desk.is_visible("3 of 3 answers saved"))
    expect desk.texts(css(running_order)) == ["Theory", "Method"]
  })
}

test "everyone's results say that a talk wasn't given, and neither Progress screen has it" {
  play(() => {
    lab = Lab()
    vortices = lab.add_answered_vortices()
    vortices.set_given("Method", false)
    vortices.move_on_to(:closed)
    for person in [copy lab.ann, copy lab.bo, copy lab.head] {
      expect person.open_tab(vortices.address)
        .is_visible("Not given, and so left out of these results: “Method”.")
    }

    bos = lab.bo.open_tab(vortices.address)
    expect bos.texts(css(".prompt")) == ["Q1", "Q2"] and not bos.is_visible("As a presenter")
    expect lab.bo.open_tab("/progress").is_visible("Your first talk's result will be here.")
    expect table_rows(lab.head.open_tab("/lab"), within: "[aria-label=Presenters]")
      == ["ann | 1 talk | 6 | 17% | 50% | 3 | 1 | +33"]
  })
}
