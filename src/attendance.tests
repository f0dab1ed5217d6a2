// The figures here are worked out from the answers of `Lab.add_answered_vortices`.
import tasks
import test_tabs { css }
import server/scenarios { becomes_true, kill, start, wait }
import ../share/stage { Stage }
import ../share/tally { Tally }
import ./helpers {
  Lab, TestMeeting, id_of, invited, scores, sent_to, signed_in, table_rows, tally_card,
  without_di_on_theory,
}
import ./history
import ./main { play }
import ./people
import ./results

with scenarios, test_tabs

// Each person who can be marked, with the number of talks that they missed.
fn marks_at(meeting: TestMeeting) -> List<Text> {
  meeting.head.send(Server.attendance.list(meeting.id))
    .map(it => Text("{it.name} {it.missed.size}"))
    .sorted()
}

test "answers on a missed talk don't count, and nobody else is told of the mark" {
  play(() => {
    lab = Lab()
    vortices = lab.add_answered_vortices()
    others = [copy lab.ann, copy lab.bo, copy lab.cy]
    before = sent_to(vortices, others)
    vortices.mark_missed("di", ["Theory"])
    expect sent_to(vortices, others) == before

    vortices.move_on_to(:closed)
    kill()
    start([])
    expect scores(vortices) == without_di_on_theory
    report = lab.ann.send(Server.results.mine(vortices.id)).presented[0]
    expect report.listeners == 2 and report.tally == Tally { gained: 3, lost: 1 }
  })
}

test "someone who missed all the talks has no score, and the meeting isn't in their Progress" {
  play(() => {
    lab = Lab()
    vortices = lab.add_answered_vortices()
    vortices.mark_missed("di", ["Theory", "Method"])
    vortices.move_on_to(:closed)
    expect scores(vortices)
      == "Theory 50 of 4, Method 50 of 2, room 50 of 6, ann 100 of 1, bo 0 of 2, cy 67 of 3, di none"
    expect signed_in("di").send(Server.history.mine()).is_empty()
    expect not lab.head.send(Server.history.of_lab()).listeners.any(it => it.name == "di")
  })
}

test "only a head marks a missed talk or takes that back, from opening until closing" {
  play(() => {
    (lab, is_missed) = (Lab(), each(true, false))
    vortices = lab.add_vortices(Stage.all[each(0..5)])
    marking =
      Server.attendance.set_missed(vortices.id, lab.cy_id, [vortices.part_id("Theory")], is_missed)
    expect lab.cy.post_call(marking).status() == 403
      and marks_at(vortices) == ["ann 0", "bo 0", "cy 0"]

    is_under_way = vortices.stage() is :talks | :second_round
    expect lab.head.post_call(marking).status() == if is_under_way { 200 } else { 400 }
    expect marks_at(vortices) == ["ann 0", "bo 0", "cy {Int(is_under_way and is_missed)}"]
  })
}

test "two heads who mark one student at once keep each other's marks" {
  play(() => {
    lab = Lab()
    vortices = lab.add_vortices(:talks)
    (heads, parts) = (
      [copy lab.head, invited("ed", :head).0],
      [vortices.part_id("Theory"), vortices.part_id("Method")],
    )
    _ = tasks.map_index(2, i => {
      heads[i].post_call(Server.attendance.set_missed(vortices.id, lab.cy_id, [parts[i]], true))
    })

    expect marks_at(vortices) == ["ann 0", "bo 0", "cy 2"]
  })
}

test "someone who has left can be marked if they presented, answered or have a mark" {
  play(() => {
    lab = Lab()
    vortices = lab.add_vortices(:first_round)
    for name in ["di", "ed"] { _ = invited(name) }
    vortices.answer(lab.cy, :first, "1--")
    vortices.move_on_to(:talks)
    vortices.mark_missed("di", ["Theory"])
    for name in ["ann", "cy", "di", "ed"] {
      lab.head.send(Server.people.set_disabled(id_of(lab.head, name), true))
    }

    for name in ["ann", "cy", "di"] { vortices.mark_missed(name, ["Method"]) }
    expect vortices.mark_missed("ed", ["Method"]) fails e and e.kind is :invalid
    part_ids: List<Text> = [vortices.part_id("Theory"), "none"]
    expect lab.head.send(
      Server.attendance.set_missed(vortices.id, lab.bo_id, part_ids, true)
    ) fails e and e.kind is :not_found
    expect marks_at(vortices) == ["ann 1", "bo 0", "cy 1", "di 2"]
  })
}

// ## What the student sees

const missed_theory = "You're marked as having missed “Theory”."

test "a student sees their own mark at once, until it's taken back" {
  play(() => {
    lab = Lab()
    vortices = lab.add_vortices(each(Stage.talks, Stage.second_round))
    (sheet, home) = (lab.cy.open_tab(vortices.address), lab.cy.open_tab("/"))
    bos = lab.bo.open_tab(vortices.address)
    for is_missed in [true, false] {
      vortices.mark_missed("cy", ["Theory"], is_missed: is_missed)
      for tab in [copy sheet, copy home] {
        expect becomes_true(2s, () => tab.screen().contains(missed_theory) == is_missed)
      }

      expect sheet.screen().contains("you needn't give them") == is_missed
      expect not bos.screen().contains("missed")
    }
  })
}

test "a missed talk isn't needed to finish the second round, and can still be answered" {
  play(() => {
    lab = Lab()
    vortices = lab.add_answered_vortices(dis_second: "--1")
    vortices.mark_missed("di", ["Theory"])
    (office, desk) = (lab.head.open_tab(vortices.address), signed_in("di").open_tab("/"))
    expect table_rows(office)[3] == "di | 3 of 3 | 1 of 1"
      and office.is_visible("4 of 4 have finished")
    expect desk.texts(css(".to-do")) == ["You've answered 1 of 1"]

    vortices.answer(signed_in("di"), :second, "2--")
    vortices.mark_missed("di", ["Theory"], is_missed: false)
    expect becomes_true(15s, () => table_rows(office)[3] == "di | 3 of 3 | 2 of 3")
  })
}

test "results say that a missed talk wasn't counted, and still show its key" {
  play(() => {
    lab = Lab()
    vortices = lab.add_answered_vortices()
    vortices.mark_missed("di", ["Theory"])
    vortices.move_on_to(:closed)
    tab = signed_in("di").open_tab(vortices.address)
    expect tally_card(tab) == "+100, 0 of 1 right, 1 of 1 right, 1, 0, 0, 0"
    expect tab.texts(css(".question-top > :last-child"))
      == ["Not counted: missed this talk", "Not counted: missed this talk", "Wrong → right"]
    expect tab.texts(css(".right .letter")) == ["A", "A", "A"]

    anns = lab.ann.open_tab(vortices.address)
    expect tally_card(anns) == "+50, 1 of 4 right, 3 of 4 right, 3, 1, 0, 0"
    expect anns.screen().contains("From 2 listeners")
      and anns.texts(css(".advice strong")) == ["Q2"]
  })
}

// ## Marking

test "a head marks one talk or all of them with one press, once the meeting has opened" {
  play(() => {
    lab = Lab()
    vortices = lab.add_vortices(:first_round)
    tab = lab.head.open_tab(vortices.address)
    expect not tab.is_visible("Mark who missed a talk")
    vortices.move_on_to(each(Stage.talks, Stage.second_round))
    expect becomes_true(15s, () => tab.is_visible("Mark who missed a talk"))

    tab.click("Mark who missed a talk")
    tab.click("bo missed Theory")
    tab.click("cy missed all the talks")
    expect marks_at(vortices) == ["ann 0", "bo 1", "cy 2"]
    expect tab.texts(css(".mark:has(:checked)")) == ["Theory", "All the talks", "Theory", "Method"]
    tab.click("cy missed Method")
    expect marks_at(vortices) == ["ann 0", "bo 1", "cy 1"]
      and not tab.is_checked("cy missed all the talks")
    for _ in 0..2 { tab.click("bo missed all the talks") }
    expect marks_at(vortices) == ["ann 0", "bo 0", "cy 1"]

    tab.click("Done")
    expect tab.count(css(".mark")) == 0
  })
}

test "the last press stands, whatever the network does" {
  play(() => {
    lab = Lab()
    vortices = lab.add_vortices(:talks)
    tab = lab.head.open_tab(vortices.address)
    tab.click("Mark who missed a talk")
    tab.set_network(each(:lost_request(1), :lost_reply(1), :late_request(5s), :repeat(5s)))
    tab.click("cy missed all the talks")
    expect tab.is_checked("cy missed Theory")
    tab.set_network(:ok)
    tab.click("cy missed Theory")
    wait(45s)
    expect marks_at(vortices) == ["ann 0", "bo 0", "cy 1"]
    expect tab.texts(css(".mark:has(:checked)")) == ["Method"]
  })
}
