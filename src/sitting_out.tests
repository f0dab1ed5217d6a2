// Scenes of who sits out. sitting_out_model.tests plays generated histories, and meeting.tests has
// the upgrade of an earlier release's meetings.
import test_tabs
import server/scenarios { kill, start }
import ../share/stage { Stage }
import ./answers
import ./helpers {
  Lab, TestMeeting, entry_of, first_round_roster, invited, scores, signed_in, table_rows,
  tally_card,
}
import ./main { play }
import ./people
import ./results
import ./roles { Role }
import ./roster

with scenarios, test_tabs

// ## Being made a student

test "a student who has been a head sits out the meeting whose key they could read" {
  play(() => {
    lab = Lab()
    vortices = lab.add_vortices(:first_round)
    vortices.answer(lab.cy, :first, "???")
    lab.head.send(Server.people.set_role(lab.cy_id, :head))
    expect lab.head.send(Server.people.invite("cy", "cy@example.com", :student)) fails _
    lab.head.send(Server.people.set_role(lab.cy_id, :student))
    lab.head.send(Server.people.set_role(lab.ann_id, :student))  // She already is one.

    vortices.move_on_to(:second_round)
    vortices.answer(lab.ann, :second, "123")
    expect vortices.answer(lab.cy, :second, "123") fails e and e.kind is :forbidden
    expect lab.cy.open_tab(vortices.address).screen().contains("so you're sitting it out.")
    expect lab.cy.open_tab("/").is_visible("You have nothing to answer for now")
    expect lab.head.send(Server.roster.progress(vortices.id)).map(row => row.name).sorted()
      == ["ann", "bo"]
  })
}

test "a presenter who sits out still has their talk scored" {
  play(() => {
    lab = Lab()
    vortices = lab.add_vortices(:first_round)
    for role in [Role.head, Role.student] {
      lab.head.send(Server.people.set_role(lab.ann_id, role))
    }

    expect lab.ann.open_tab(vortices.address)
      .is_visible("You could read this meeting's key as a head, so you're sitting it out.")
    expect table_rows(lab.head.open_tab(vortices.address)) == ["bo | 0 of 2", "cy | 0 of 3"]

    vortices.answer(lab.bo, :first, "2")
    vortices.answer(lab.cy, :first, "1")
    vortices.move_on_to(:second_round)
    for student in [copy lab.bo, copy lab.cy] { vortices.answer(student, :second, "1") }
    vortices.move_on_to(:closed)
    tab = lab.ann.open_tab(vortices.address)
    expect tally_card(tab) == "+50, 1 of 2 right, 2 of 2 right, 1, 0, 1, 0"
    tab.click("As a listener")
    expect tab.screen().contains("None of your answers count") and tally_card(tab) == ""
  })
}

test "a former head sits out a draft too, but not a meeting that's written later" {
  play(() => {
    (lab, (di, di_id)) = (Lab(), invited("di", :head))
    vortices = lab.add_vortices(:draft)
    lab.head.send(Server.people.set_role(di_id, :student))
    vortices.move_on_to(:first_round)
    expect vortices.answer(di, :first, "123") fails e and e.kind is :forbidden
    lab.add_answered_pinning().answer(di, :second, "11")
  })
}

test "an invited head who is invited again as a student sits out too" {
  play(() => {
    lab = Lab()
    vortices = lab.add_vortices(:first_round)
    lab.head.send(Server.people.invite("di", "di@example.com", :head))
    lab.head.send(Server.people.invite("ed", "ed@example.com", :student))
    expect vortices.answer(invited("di").0, :first, "123") fails e and e.kind is :forbidden
    expect vortices.answer(invited("ed").0, :first, "123") succeeds
  })
}

// ## A talk that's carried over

test "a former head who could read a talk's key sits out the meeting that it's carried to" {
  play(() => {
    ((ed, ed_id), (flo, flo_id)) = (invited("ed", :head), invited("flo", :head))
    signed_in("head").send(Server.people.set_role(flo_id, :student))  // before Vortices is written
    lab = Lab()
    vortices = lab.add_answered_vortices()
    vortices.set_given("Method", false)
    vortices.move_on_to(each(Stage.second_round, Stage.closed))
    lab.head.send(Server.people.set_role(ed_id, :student))
    vortices.move_on_to(:closed)
    own_results = ed.send(Server.results.mine(vortices.id))

    var pinning = lab.add_draft("Pinning")
    pinning.move_on_to(:first_round)
    pinning.answer(ed, :first, "1")
    vortices.carry_over("Method", edit pinning)
    expect pinning.answer(ed, :first, "-1") fails e and e.kind is :forbidden
    expect pinning.answer(flo, :first, "11") succeeds
    expect ed.send(Server.answers.mine(pinning.id)).first.by_question.size == 1
    expect ed.send(Server.results.mine(vortices.id)) == own_results
    expect scores(vortices).starts_with("Theory 33 of 6, room 33 of 6")
  })
}

test "a former head who left before a talk was written doesn't sit out where it's carried" {
  play(() => {
    (ed, ed_id) = invited("ed", :head)
    lab = Lab()
    var vortices = lab.add_meeting("Vortices")
    lab.head.send(Server.people.set_role(ed_id, :student))
    vortices.add_part("Method", lab.bo_id, [entry_of("Q3", 1)])
    close_without(vortices, ["Method"])

    var pinning = lab.add_draft("Pinning")
    pinning.move_on_to(:first_round)
    for student in [copy ed, copy lab.ann] { pinning.answer(student, :first, "2") }
    vortices.carry_over("Method", edit pinning)
    expect first_round_roster(pinning).has("ed 1 of 2")
    pinning.answer(ed, :first, "-1")
    pinning.move_on_to(:second_round)
    pinning.answer(ed, :second, "3")
    pinning.answer(lab.ann, :second, "2")
    pinning.move_on_to(:closed)
    cys = lab.cy.send(Server.results.mine(pinning.id)).presented[0].tally
    expect cys.score() == 50 and cys.total() == 2
  })
}

test "sitting out follows the talk whose key was read, and not the others at its meeting" {
  play(() => {
    ((ed, ed_id), lab, is_restarted) = (invited("ed", :head), Lab(), each(false, true))
    vortices = lab.add_answered_vortices()
    vortices.set_given("Method", false)
    vortices.move_on_to(:closed)
    lab.head.send(Server.people.set_role(ed_id, :student))
    var pinning = lab.add_draft("Pinning")
    var flux = lab.add_draft("Flux"), creep = lab.add_draft("Creep")

    carry_and_publish(vortices, "Method", edit pinning, is_restarted)
    expect pinning.answer(ed, :first, "?") fails e and e.kind is :forbidden
    close_without(pinning, ["Samples", "Method"])
    carry_and_publish(pinning, "Samples", edit flux, is_restarted)
    expect flux.answer(ed, :first, "?") succeeds
    carry_and_publish(pinning, "Method", edit creep, is_restarted)
    expect creep.answer(ed, :first, "?") fails e and e.kind is :forbidden
  })
}

fn carry_and_publish(from: TestMeeting, title: Str, edit to: TestMeeting, is_restarted: Bool) {
  if is_restarted {
    kill()
    start([])
  }

  from.carry_over(title, edit to)
  to.move_on_to(:first_round)
}

fn close_without(meeting: TestMeeting, titles: [Str]) {
  meeting.move_on_to(:talks)
  for title in titles { meeting.set_given(title, false) }
  meeting.move_on_to(:closed)
}
