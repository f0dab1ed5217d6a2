// What stops a meeting from opening, and the question that a head is asked before it does.
import calls { Seen }
import tasks
import test_tabs { css }
import server/scenarios { becomes_true, wait }
import ../share/question { Choice, Solution }
import ../share/stage { Stage }
import ./carrying
import ./helpers {
  Lab, TestMeeting, entry_of, id_of, invited, outline_of, say_yes_despite, seen_before_opening,
  seen_before_removing, signed_in,
}
import ./main { play }
import ./overview
import ./parts
import ./people
import ./planning
import ./questions { Entry }

with scenarios, test_tabs

// ## Presenters who are no longer students

const theory_gap = "Give “Theory” to a student who is still in the lab."

fn disable_or_promote(lab: Lab, id: Text) {
  if each(false, true) {
    lab.head.send(Server.people.set_disabled(id, true))
  } else {
    lab.head.send(Server.people.set_role(id, :head))
  }
}

test "a meeting isn't published or opened while a presenter is disabled or a head" {
  play(() => {
    (stage, button) = each((Stage.draft, "Publish"), (Stage.first_round, "Open the meeting"))
    lab = Lab()
    vortices = lab.add_vortices(stage)
    (tab, editor) =
      (lab.head.open_tab(vortices.address), lab.head.open_tab("{vortices.address}/edit"))
    disable_or_promote(lab, lab.ann_id)
    expect vortices.move_on_to(:talks) fails e and e.message == theory_gap
    wait(15s)
    expect tab.is_visible("Still to do: {theory_gap}") and tab.is_disabled(button)
    expect editor.is_visible("Still to do: {theory_gap}") and vortices.stage() == stage
    if stage is :draft { expect editor.is_disabled(button) }

    vortices.give_part("Theory", lab.cy_id)
    expect becomes_true(15s, () => not tab.screen().contains("Still to do"))
    tab.click(button)
    tab.click("Yes, go on")
    expect vortices.stage() == stage.next()
  })
}

test "answering goes on while presenters are disabled, and it opens once they're enabled" {
  play(() => {
    lab = Lab()
    vortices = lab.add_vortices(:first_round)
    ids = [lab.ann_id, lab.bo_id]
    for id in ids { lab.head.send(Server.people.set_disabled(id, true)) }
    expect vortices.move_on_to(:talks) fails e
      and e.message == "{theory_gap} Give “Method” to a student who is still in the lab."
    vortices.answer(lab.cy, :first, "123")
    for id in ids { lab.head.send(Server.people.set_disabled(id, false)) }
    vortices.move_on_to(:talks)
  })
}

test "a former head may present, and so may a student who is only invited" {
  play(() => {
    lab = Lab()
    vortices = lab.add_vortices(:draft)
    lab.head.send(Server.people.set_role(lab.ann_id, :head))
    lab.head.send(Server.people.set_role(lab.ann_id, :student))
    lab.head.send(Server.people.invite("di", "di@example.com", :student))
    vortices.give_part("Method", id_of(lab.head, "di"))
    expect vortices.move_on_to(:talks) succeeds
  })
}

test "a meeting that has opened goes on to its close without its presenter" {
  play(() => {
    lab = Lab()
    vortices = lab.add_vortices(:first_round)
    vortices.answer(lab.cy, :first, "2--")
    vortices.move_on_to(:talks)
    disable_or_promote(lab, lab.ann_id)
    expect lab.head.send(Server.planning.presenter_gaps(vortices.id)).is_empty()
    vortices.move_on_to(:second_round)
    vortices.answer(lab.cy, :second, "1--")
    vortices.move_on_to(:closed)
    expect lab.head.send(Server.overview.of_meeting(vortices.id)).reports[0].tally.score() == 100
  })
}

// ## What may happen while a head is being asked

// Before each of these, Ann and Bo have finished, and Cy has only left Q3, which is on Bo's Method.
table Meanwhile   | stops: Bool | unfinished: Str {
  add_question    | true        | "bo and cy"
  add_part        | true        | "ann, bo, and cy"
  remove_question | true        | "cy"
  remove_part     | true        | "cy"
  swap_question   | true        | "ann and cy"
  reword_prompt   | true        | "bo and cy"
  reword_choice   | true        | "bo and cy"
  reword_and_undo | true        | "bo and cy"
  correct_key     | false       | ""
  explain         | false       | ""
  new_answer      | false       | ""
  change_answer   | false       | ""
  reorder_talks   | false       | ""
  new_presenter   | false       | ""
}

fn remove_question(meeting: TestMeeting, number: Int) {
  written = meeting.head.send(Server.questions.list(meeting.id))[number - 1]
  meeting.head.send(Server.questions.remove(meeting.id, Seen.of(written)))
}

fn make_change(lab: Lab, edit vortices: TestMeeting, change: Meanwhile) {
  var q1 = entry_of("Q1", 1)
  match change {
    :add_question => _ = vortices.add_question("Theory", entry_of("Q3", 3))
    :add_part => vortices.add_part("Data", lab.cy_id, [entry_of("Q3", 3)])
    :remove_question => remove_question(vortices, 2)
    :remove_part => lab.head.send(
      Server.parts.remove(vortices.id, seen_before_removing(lab.head, vortices.id, 0))
    )
    :swap_question => {
      remove_question(vortices, 3)
      _ = vortices.add_question("Method", entry_of("Q3", 3))
    }
    :reword_prompt => vortices.change_question(1, entry_of("Q1, mended", 1))
    :reword_choice => {
      q1.wording.choices = q1.wording.choices.map(it => Choice { ..it, text: "{it.text}!" })
      vortices.change_question(1, q1)
    }
    :reword_and_undo => {
      vortices.change_question(1, entry_of("Q1, mended", 1))
      vortices.change_question(1, q1)
    }
    :correct_key => vortices.change_question(1, entry_of("Q1", 2))
    :explain => vortices.change_question(1, Entry {
      ..q1,
      solution: Solution { choice_id: 1, explanation: "Fig. 3" },
    })
    :new_answer => vortices.answer(lab.cy, :first, "--3")
    :change_answer => vortices.answer(lab.cy, :first, "?")
    :reorder_talks =>
      lab.head.send(Server.parts.move(vortices.id, vortices.part_id("Theory"), none))
    :new_presenter => vortices.give_part("Method", lab.cy_id)
  }
}

test "an opening is stopped once, just when the questions aren't those that the head was asked about" {
  set_time_limit(5m)
  play(() => {
    lab = Lab()
    var vortices = lab.add_vortices(:first_round)
    for student in [copy lab.ann, copy lab.bo] { vortices.answer(student, :first, "123") }
    vortices.answer(lab.cy, :first, "12-")
    tab = invited("di", :head).0.open_tab(vortices.address)
    tab.click("Open the meeting")

    change = each(Meanwhile.all)
    say_yes_despite(tab, "Yes, go on", () => make_change(lab, edit vortices, change))
    expect (vortices.stage() is :first_round) == change.stops
    if change.stops {
      expect tab.has_text(css("dialog"), "The questions have changed")
      expect tab.has_text(css("dialog"), "Not finished: {change.unfinished}.")
      tab.click("Yes, go on")
    }

    expect vortices.stage() is :talks and tab.count(css("dialog")) == 0
  })
}

test "an opening is stopped once if a talk was carried in while the head was being asked" {
  play(() => {
    lab = Lab()
    vortices = lab.add_answered_vortices()
    vortices.set_given("Method", false)
    vortices.move_on_to(:closed)
    pinning = lab.add_draft("Pinning")
    pinning.move_on_to(:first_round)
    for name in ["ann", "bo", "cy", "di"] { pinning.answer(signed_in(name), :first, "1") }

    tab = lab.head.open_tab(pinning.address)
    tab.click("Open the meeting")
    expect not tab.has_text(css("dialog"), "Not finished")
    ed = invited("ed", :head).0
    carrying = Server.carrying.carry_over(vortices.id, vortices.part_id("Method"), pinning.id)
    say_yes_despite(tab, "Yes, go on", () => ed.send(carrying))
    expect pinning.stage() is :first_round
    expect tab.has_text(css("dialog"), "The questions have changed")
    expect tab.has_text(css("dialog"), "Not finished: ann, cy, and di.")
    tab.click("Yes, go on")
    expect pinning.stage() is :talks and tab.count(css("dialog")) == 0
  })
}

test "a part that's added with no presenter first stops the opening, and then refuses it" {
  play(() => {
    lab = Lab()
    vortices = lab.add_vortices(:first_round)
    tab = invited("di", :head).0.open_tab(vortices.address)
    tab.click("Open the meeting")
    say_yes_despite(tab, "Yes, go on", () => {
      part_id = lab.head.send(Server.parts.add(vortices.id, outline_of("Data", none)))
      _ = lab.head.send(Server.questions.add(vortices.id, part_id, entry_of("Q4", 1)))
    })

    expect tab.has_text(css("dialog"), "The questions have changed since you were asked.")
    tab.click("Yes, go on")
    expect tab.has_text(css("dialog"), "Choose a presenter for “Data”.")
    expect vortices.stage() is :first_round
  })
}

test "of a new question and an opening at once, just one succeeds" {
  play(() => {
    (lab, di) = (Lab(), invited("di", :head).0)
    vortices = lab.add_vortices(:first_round)
    opening = Server.planning.open(vortices.id, seen_before_opening(di, vortices.id))
    adding = Server.questions.add(vortices.id, vortices.part_id("Theory"), entry_of("Q4", 1))
    simulate(only: [], () => {
      statuses = tasks.map_index(2, i => {
        if i == 0 { di.post_call(opening).status() } else { lab.head.post_call(adding).status() }
      })

      expect statuses.sorted() == [200, 400]
        and (vortices.stage() is :talks) == (statuses[0] == 200)
    })
  })
}

test "a head whose meeting another has just opened doesn't move it on again" {
  play(() => {
    vortices = Lab().add_vortices(:first_round)
    tab = invited("di", :head).0.open_tab(vortices.address)
    tab.click("Open the meeting")
    say_yes_despite(tab, "Yes, go on", () => vortices.move_on_to(:talks))
    expect vortices.stage() is :talks and tab.count(css("dialog")) == 0
  })
}
