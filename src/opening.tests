// What another head or a student may do while a head is being asked "Open the meeting?".
import calls { Seen }
import tasks
import test_tabs { css }
import server/scenarios
import ../share/question { Choice, Solution }
import ./helpers { Lab, TestMeeting, entry_of, invited, say_yes_despite, seen_asked, seen_part }
import ./main { play }
import ./parts
import ./planning
import ./questions { Entry }

with scenarios, test_tabs

// Before each of these, Ann and Bo have finished, and Cy has only left Q3, which is on Bo's Method.
table Meanwhile   | stops: Bool | unfinished: Str {
  add_question    | true        | "bo and cy"
  add_part        | true        | "ann, bo, and cy"
  remove_question | true        | "cy"
  remove_part     | true        | "cy"
  swap_question   | true        | "ann and cy"
  reword_prompt   | true        | "bo and cy"
  reword_choice   | true        | "bo and cy"
  reword_and_undo | true        | "bo and cy"
  correct_key     | false       | ""
  explain         | false       | ""
  new_answer      | false       | ""
  change_answer   | false       | ""
  reorder_talks   | false       | ""
  new_presenter   | false       | ""
}

fn remove_question(meeting: TestMeeting, number: Int) {
  written = meeting.head.send(Server.questions.list(meeting.id))[number - 1]
  meeting.head.send(Server.questions.remove(meeting.id, Seen.of(written)))
}

fn make_change(lab: Lab, edit vortices: TestMeeting, change: Meanwhile) {
  var q1 = entry_of("Q1", 1)
  match change {
    :add_question => _ = vortices.add_question("Theory", entry_of("Q3", 3))
    :add_part => vortices.add_part("Data", lab.cy_id, [entry_of("Q3", 3)])
    :remove_question => remove_question(vortices, 2)
    :remove_part =>
      lab.head.send(Server.parts.remove(vortices.id, seen_part(lab.head, vortices.id, 0)))
    :swap_question => {
      remove_question(vortices, 3)
      _ = vortices.add_question("Method", entry_of("Q3", 3))
    }
    :reword_prompt => vortices.change_question(1, entry_of("Q1, mended", 1))
    :reword_choice => {
      q1.wording.choices = q1.wording.choices.map(it => Choice { ..it, text: "{it.text}!" })
      vortices.change_question(1, q1)
    }
    :reword_and_undo => {
      vortices.change_question(1, entry_of("Q1, mended", 1))
      vortices.change_question(1, q1)
    }
    :correct_key => vortices.change_question(1, entry_of("Q1", 2))
    :explain => vortices.change_question(1, Entry {
      ..q1,
      solution: Solution { choice_id: 1, explanation: "Fig. 3" },
    })
    :new_answer => vortices.answer(lab.cy, :first, "--3")
    :change_answer => vortices.answer(lab.cy, :first, "?")
    :reorder_talks =>
      lab.head.send(Server.parts.move(vortices.id, vortices.part_id("Theory"), none))
    :new_presenter => vortices.give_part("Method", lab.cy_id)
  }
}

test "an opening is stopped once, just when the questions aren't those that the head was asked about" {
  set_time_limit(5m)
  play(() => {
    lab = Lab()
    var vortices = lab.add_vortices(:first_round)
    for student in [copy lab.ann, copy lab.bo] { vortices.answer(student, :first, "123") }
    vortices.answer(lab.cy, :first, "12-")
    tab = invited("di", :head).0.open_tab(vortices.address)
    tab.click("Open the meeting")

    change = each(Meanwhile.all)
    say_yes_despite(tab, "Yes, go on", () => make_change(lab, edit vortices, change))
    expect (vortices.stage() is :first_round) == change.stops
    if change.stops {
      expect tab.has_text(css("dialog"), "The questions have changed")
      expect tab.has_text(css("dialog"), "Not finished: {change.unfinished}.")
      tab.click("Yes, go on")
    }

    expect vortices.stage() is :talks and tab.count(css("dialog")) == 0
  })
}

test "of a new question and an opening at once, just one succeeds" {
  play(() => {
    (lab, di) = (Lab(), invited("di", :head).0)
    vortices = lab.add_vortices(:first_round)
    opening = Server.planning.open(vortices.id, seen_asked(di, vortices.id))
    adding = Server.questions.add(vortices.id, vortices.part_id("Theory"), entry_of("Q4", 1))
    simulate(only: [], () => {
      statuses = tasks.map_index(2, i => {
        if i == 0 { di.post_call(opening).status() } else { lab.head.post_call(adding).status() }
      })

      expect statuses.sorted() == [200, 400]
        and (vortices.stage() is :talks) == (statuses[0] == 200)
    })
  })
}

test "a head whose meeting another has just opened doesn't move it on again" {
  play(() => {
    vortices = Lab().add_vortices(:first_round)
    tab = invited("di", :head).0.open_tab(vortices.address)
    tab.click("Open the meeting")
    say_yes_despite(tab, "Yes, go on", () => vortices.move_on_to(:talks))
    expect vortices.stage() is :talks and tab.count(css("dialog")) == 0
  })
}
