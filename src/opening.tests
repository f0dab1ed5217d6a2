// What another head or a student may do while a head is being asked "Open the meeting?".
import calls { Seen }
import tasks
import test_tabs { css }
import server/scenarios { wait }
import ../share/question { Choice, Solution }
import ./helpers { Lab, entry_of, invited, outline_of, seen_asked, seen_part }
import ./main { play }
import ./parts
import ./planning
import ./questions { Entry }

with scenarios, test_tabs

// Before each of these, Ann and Bo have finished, and Cy has only left Q3, which is on Bo's Method.
table Meanwhile   | stops: Bool | unfinished: Str {
  add_question    | true        | "bo and cy"
  add_part        | true        | "ann, bo, and cy"
  remove_question | true        | "cy"
  remove_part     | true        | "cy"
  swap_question   | true        | "ann and cy"
  reword_prompt   | true        | "bo and cy"
  reword_choice   | true        | "bo and cy"
  reword_and_undo | true        | "bo and cy"
  correct_key     | false       | ""
  explain         | false       | ""
  new_answer      | false       | ""
  change_answer   | false       | ""
  reorder_talks   | false       | ""
  new_presenter   | false       | ""
}

fn add_question(lab: Lab, part_id: Text) {
  _ = lab.head.send(Server.questions.add(lab.id, part_id, entry_of("Q3", 3)))
}

fn remove_question(lab: Lab, number: Int) {
  written = lab.head.send(Server.questions.list(lab.id))[number - 1]
  lab.head.send(Server.questions.remove(lab.id, Seen.of(written)))
}

fn make_change(lab: Lab, change: Meanwhile) {
  var q1 = entry_of("Q1", 1)
  match change {
    :add_question => add_question(lab, lab.theory)
    :add_part =>
      add_question(lab, lab.head.send(Server.parts.add(lab.id, outline_of("Data", lab.cy_id))))
    :remove_question => remove_question(lab, 2)
    :remove_part => lab.head.send(Server.parts.remove(lab.id, seen_part(lab.head, lab.id, 0)))
    :swap_question => {
      remove_question(lab, 3)
      add_question(lab, lab.method)
    }
    :reword_prompt => lab.change_question(1, entry_of("Q1, mended", 1))
    :reword_choice => {
      q1.wording.choices = q1.wording.choices.map(it => Choice { ..it, text: "{it.text}!" })
      lab.change_question(1, q1)
    }
    :reword_and_undo => {
      lab.change_question(1, entry_of("Q1, mended", 1))
      lab.change_question(1, q1)
    }
    :correct_key => lab.change_question(1, entry_of("Q1", 2))
    :explain => lab.change_question(1, Entry {
      ..q1,
      solution: Solution { choice_id: 1, explanation: "Fig. 3" },
    })
    :new_answer => lab.answer(lab.cy, :first, "--3")
    :change_answer => lab.answer(lab.cy, :first, "?")
    :reorder_talks => lab.head.send(Server.parts.move(lab.id, lab.theory, none))
    :new_presenter => lab.give_part(1, lab.cy_id)
  }
}

// The change comes too late for the page to hear of it, or in time, or while the yes is on its way.
type Timing = unheard | heard | on_its_way

test "an opening is stopped once, just when the questions aren't those that the head was asked about" {
  set_time_limit(5m)
  play(() => {
    lab = Lab(:first_round)
    for student in [copy lab.ann, copy lab.bo] { lab.answer(student, :first, "123") }
    lab.answer(lab.cy, :first, "12-")
    tab = invited("di", :head).0.open_tab(lab.address)
    tab.click("Open the meeting")

    (change, timing) = (each(Meanwhile.all), each(Timing.all))
    if timing is :on_its_way {
      tab.set_network(:late_request(1s))
      tab.click("Yes, go on")
    }

    make_change(lab, change)
    if timing is not :unheard { wait(15s) }
    if timing is not :on_its_way { tab.click("Yes, go on") }
    expect (lab.stage() is :first_round) == change.stops
    if change.stops {
      expect tab.has_text(css("dialog"), "The questions have changed")
      expect tab.has_text(css("dialog"), "Not finished: {change.unfinished}.")
      tab.click("Yes, go on")
    }

    expect lab.stage() is :talks and tab.count(css("dialog")) == 0
  })
}

test "of a new question and an opening at once, just one succeeds" {
  play(() => {
    (lab, di) = (Lab(:first_round), invited("di", :head).0)
    opening = Server.planning.open(lab.id, seen_asked(di, lab.id))
    adding = Server.questions.add(lab.id, lab.theory, entry_of("Q4", 1))
    simulate(only: [], () => {
      statuses = tasks.map_index(2, i => {
        if i == 0 { di.post_call(opening).status() } else { lab.head.post_call(adding).status() }
      })

      expect statuses.sorted() == [200, 400] and (lab.stage() is :talks) == (statuses[0] == 200)
    })
  })
}

test "a head whose meeting another has just opened doesn't move it on again" {
  play(() => {
    lab = Lab(:first_round)
    tab = invited("di", :head).0.open_tab(lab.address)
    tab.click("Open the meeting")
    lab.move_on_to(:talks)
    wait(each(0s, 15s))
    tab.click("Yes, go on")
    expect lab.stage() is :talks and tab.count(css("dialog")) == 0
  })
}
