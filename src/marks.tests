// What holds for all three marks.
import test_tabs { css }
import server/scenarios { becomes_true }
import ../share/question { Solution }
import ../share/stage { Stage }
import ./helpers { Lab, answered_lab, entry_of, scores, sent_to, signed_in, table_rows, unmarked }
import ./history
import ./main { play }
import ./meetings
import ./overview
import ./parts
import ./questions { Entry }
import ./results

with scenarios, test_tabs

test "marks that are set and taken back before closing leave the figures as with none" {
  play(() => {
    lab = answered_lab()
    if each(false, true) {
      for is_set in [true, false] {
        lab.mark_missed("di", [lab.theory, lab.method], is_missed: is_set)
        lab.set_given(lab.theory, not is_set)
        lab.strike(3, if is_set { "Ambiguous" } else { none })
      }
    }

    lab.move_on_to(:closed)
    expect scores(lab) == unmarked
    expect signed_in("di").send(Server.results.mine(lab.id)).corrected == 0
  })
}

// ## A talk that wasn't given

test "a talk that wasn't given counts for nobody, and is no talk of its presenter's" {
  play(() => {
    lab = answered_lab()
    lab.set_given(lab.method, false)
    lab.answer(lab.cy, :second, "--2")  // No mark refuses an answer.
    lab.move_on_to(:closed)
    expect scores(lab)
      == "Theory 33 of 6, room 33 of 6, ann none, bo 0 of 2, cy 100 of 2, di 0 of 2"
    expect lab.bo.send(Server.results.mine(lab.id)).presented.is_empty()
    expect lab.bo.send(Server.history.mine()).map(row => row.presenting) == [none]
    expect lab.bo.send(Server.meetings.list())[0].my_parts.is_empty()
    expect lab.head.send(Server.history.of_lab()).presenters.map(it => it.name) == ["ann"]
  })
}

test "no student is sent the key of a talk that wasn't given, and no change to it is a correction" {
  play(() => {
    lab = answered_lab()
    lab.set_given(lab.method, false)
    lab.move_on_to(:closed)
    students = [copy lab.ann, copy lab.bo, copy lab.cy]
    before = sent_to(lab, students)
    solution = Solution { choice_id: 2, explanation: "See figure 3." }
    lab.change_question(3, Entry { ..entry_of("Q3", 2), solution })
    lab.strike(3, "B is right")
    expect sent_to(lab, students) == before
    expect lab.cy.send(Server.results.mine(lab.id)).review.map(it => it.question.id)
      == lab.question_ids[..2]
    expect lab.head.send(Server.overview.of_meeting(lab.id)).corrected == 0
    expect lab.head.send(Server.history.of_lab()).corrected.is_empty()
  })
}

test "only a head marks a talk “Not given” or takes that back, from opening until closing" {
  play(() => {
    (lab, is_given) = (Lab(Stage.all[each(0..5)]), each(false, true))
    marking = Server.parts.set_given(lab.id, lab.method, is_given)
    expect lab.bo.post_call(marking).status() == 403

    is_under_way = lab.stage() is :talks | :second_round
    expect lab.head.post_call(marking).status() == if is_under_way { 200 } else { 400 }
    if is_under_way { lab.give_part(1, lab.cy_id) }
    expect lab.head.send(Server.meetings.agenda(lab.id)).talks.map(talk => talk.part.is_given)
      == [true, is_given or not is_under_way]
  })
}

const running_order = ".running-order :is(strong, .badge)"

test "a talk that's marked “Not given” leaves the second round, until that's taken back" {
  play(() => {
    lab = answered_lab()
    (office, desk) = (lab.head.open_tab(lab.address), lab.ann.open_tab(lab.address))
    office.click("Mark Method as not given")
    expect becomes_true(15s, () => desk.texts(css(".prompt")) == ["Q1", "Q2"])
    for tab in [copy office, copy desk] {
      expect tab.texts(css(running_order)) == ["Theory", "Method", "Not given"]
    }

    expect desk.texts(css("aside [role=status]")) == ["2 of 2 answers saved"]
    expect table_rows(office)[0] == "ann | 1 of 1 | 0 of 0"
      and office.is_visible("4 of 4 have finished")
    expect lab.ann.open_tab("/").is_visible("You have nothing to answer for now")

    office.click("Mark Method as given")
    expect becomes_true(15s, () => desk.is_visible("3 of 3 answers saved"))
    expect desk.texts(css(running_order)) == ["Theory", "Method"]
  })
}

test "everyone's results say that a talk wasn't given, and neither Progress screen has it" {
  play(() => {
    lab = answered_lab()
    lab.set_given(lab.method, false)
    lab.move_on_to(:closed)
    for person in [copy lab.ann, copy lab.bo, copy lab.head] {
      expect person.open_tab(lab.address)
        .is_visible("Not given, and so left out of these results: “Method”.")
    }

    bos = lab.bo.open_tab(lab.address)
    expect bos.texts(css(".prompt")) == ["Q1", "Q2"] and not bos.is_visible("As a presenter")
    expect lab.bo.open_tab("/progress").is_visible("Your first talk's result will be here.")
    expect table_rows(lab.head.open_tab("/lab"), within: "[aria-label=Presenters]")
      == ["ann | 1 talk | 6 | 17% | 50% | 3 | 1 | +33"]
  })
}
