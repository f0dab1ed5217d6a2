import calls { Edit }
import tasks
import test_tabs { BrowserTab, css }
import server/scenarios { TestClient, becomes_true, kill, start, wait }
import ../share/question { Solution }
import ../share/stage { Stage }
import ./answers
import ./helpers {
  Lab, TestMeeting, entry_of, first_round_roster, id_of, invited, outline_of, scores,
  seen_before_deleting, seen_before_removing, sent_to, signed_in, unmarked,
}
import ./history
import ./main { play }
import ./meetings
import ./parts
import ./people
import ./planning
import ./questions { Entry }
import ./results

with scenarios, test_tabs

fn q3(right: Int = 1) -> Entry {
  Entry { ..entry_of("Q3", right), solution: Solution { choice_id: right, explanation: "Fig. 3" } }
}

// The answers are those of `Lab.add_answered_vortices`. Theory has +33, and Bo's Method wasn't
// given.
fn add_vortices_without_method(lab: Lab, stage: Stage = :closed) -> TestMeeting {
  vortices = lab.add_answered_vortices()
  outline = outline_of("Method", lab.bo_id)
  paging = Edit.of(outline, Outline { ..outline, pages: "pp. 4–6" })
  _ = lab.head.send(Server.parts.change(vortices.id, vortices.part_id("Method"), paging))
  vortices.change_question(3, q3())
  vortices.set_given("Method", false)
  vortices.move_on_to(stage)
  vortices
}

fn talks(meeting: TestMeeting) -> List<Text> {
  meeting.head.send(Server.meetings.agenda(meeting.id)).talks.map(talk => {
    (outline, prompts) = (talk.part.outline, talk.questions.map(it => it.wording.prompt))
    "{outline.title} | {outline.pages} | {talk.presenter else "nobody"} | {prompts.join(" ")}"
  })
}

const samples_only: List<Text> = ["Samples |  | cy | Q4"]
const with_method: List<Text> = ["Samples |  | cy | Q4", "Method | pp. 4–6 | bo | Q3"]

fn entries(meeting: TestMeeting) -> List<Entry> {
  meeting.head.send(Server.questions.list(meeting.id)).map(written => written.entry)
}

fn status_of_carrying(person: TestClient, from: TestMeeting, title: Str, to: TestMeeting) -> Int {
  person.post_call(Server.carrying.carry_over(from.id, from.part_id(title), to.id)).status()
}

fn everyone(lab: Lab) -> List<TestClient> {
  [copy lab.ann, copy lab.bo, copy lab.cy, signed_in("di")]
}

test "a draft gets a copy as its last part, and nothing that a student is sent changes" {
  play(() => {
    lab = Lab()
    vortices = add_vortices_without_method(lab)
    var pinning = lab.add_draft("Pinning")
    before = [copy vortices, copy pinning].map(meeting => sent_to(meeting, everyone(lab)))
    vortices.carry_over("Method", edit pinning)
    expect talks(pinning) == with_method and entries(pinning) == [entry_of("Q4", 3), q3()]
    expect [copy vortices, copy pinning].map(meeting => sent_to(meeting, everyone(lab))) == before
  })
}

test "a copy has just its own talk's questions, in order, even before the first meeting closes" {
  play(() => {
    lab = Lab()
    vortices = lab.add_vortices(:first_round)
    vortices.change_question(1, entry_of("Q1, reworded", 3))
    _ = vortices.add_question("Theory", entry_of("Q0", 1))
    vortices.move_on_to(each(Stage.talks, Stage.second_round))
    vortices.set_given("Theory", false)
    var pinning = lab.add_draft("Pinning")
    vortices.carry_over("Theory", edit pinning)
    expect talks(pinning)[1] == "Theory |  | ann | Q1, reworded Q2 Q0"
    expect entries(pinning)[1..]
      == [entry_of("Q1, reworded", 3), entry_of("Q2", 2), entry_of("Q0", 1)]
  })
}

test "a copy starts blank, and is scored in its own meeting alone" {
  play(() => {
    lab = Lab()
    vortices = add_vortices_without_method(lab)
    var pinning = lab.add_draft("Pinning"), students = everyone(lab)
    vortices.carry_over("Method", edit pinning)
    pinning.move_on_to(:first_round)
    for student in students {
      expect student.send(Server.answers.mine(pinning.id)).first.by_question.is_empty()
    }

    for student in students[..3] { pinning.answer(student, :first, "-2") }
    pinning.move_on_to(:second_round)
    for student in students { pinning.answer(student, :second, "-1") }
    pinning.move_on_to(:closed)

    expect scores(pinning).contains("Method 100 of 2")
    expect lab.cy.send(Server.results.mine(pinning.id)).review[1].solution == q3().solution
    presenters = lab.head.send(Server.history.of_lab()).presenters
    expect presenters.filter(it => it.name == "bo").map(it => it.times) == [1]
    expect scores(vortices).starts_with("Theory 33 of 6, room 33 of 6")
    expect lab.cy.open_tab(vortices.address)
      .is_visible("Not given, and so left out of these results: “Method”.")
  })
}

test "a meeting in its first round asks the copy's questions too, and keeps its answers" {
  play(() => {
    lab = Lab()
    vortices = add_vortices_without_method(lab)
    var pinning = lab.add_draft("Pinning"), di = signed_in("di")
    pinning.move_on_to(:first_round)
    for student in [copy lab.bo, copy di] { pinning.answer(student, :first, "2") }
    expect first_round_roster(pinning) == ["ann 0 of 1", "bo 1 of 1", "cy 0 of 0", "di 1 of 1"]

    vortices.carry_over("Method", edit pinning)
    expect first_round_roster(pinning) == ["ann 0 of 2", "bo 1 of 1", "cy 0 of 1", "di 1 of 2"]
    for student in [copy lab.bo, copy di] {
      picks = student.send(Server.answers.mine(pinning.id)).first.by_question
      expect picks.size == 1 and picks.get(pinning.question_ids[0]) == :choice(2)
    }
  })
}

test "a copy has the key as it is now, with no marks or corrections, and is edited apart" {
  play(() => {
    lab = Lab()
    vortices = add_vortices_without_method(lab, :second_round)
    vortices.mark_missed("di", ["Method"])
    vortices.move_on_to(:closed)
    vortices.change_question(3, q3(2))
    vortices.strike(3, "Unclear")

    var pinning = lab.add_draft("Pinning")
    vortices.carry_over("Method", edit pinning)
    copied = lab.head.send(Server.questions.list(pinning.id))[1]
    expect copied.entry == q3(2) and copied.struck_for is none

    pinning.change_question(2, entry_of("Q3, reworded", 2))
    expect entries(vortices)[2] == q3(2)
    vortices.change_question(3, q3(1))
    expect entries(pinning)[1] == entry_of("Q3, reworded", 2)

    pinning.move_on_to(:closed)
    di = signed_in("di")
    expect di.send(Server.meetings.agenda(pinning.id)).talks
      .all(it => it.part.is_given and not it.is_missed)
    results = di.send(Server.results.mine(pinning.id))
    expect results.corrected == 0
    expect results.review.map(it => (it.corrected_from, it.strike)) == [(none, none), (none, none)]
  })
}

test "a copy has no presenter if theirs can no longer be given a part" {
  play(() => {
    lab = Lab()
    vortices = add_vortices_without_method(lab)
    if each(true, false) {
      lab.head.send(Server.people.set_disabled(lab.bo_id, true))
    } else {
      lab.head.send(Server.people.set_role(lab.bo_id, :head))
    }

    var pinning = lab.add_draft("Pinning")
    vortices.carry_over("Method", edit pinning)
    expect talks(pinning)[1] == "Method | pp. 4–6 | nobody | Q3"
    expect lab.head.open_tab("{pinning.address}/edit")
      .is_visible("Still to do: Choose a presenter for “Method”.")
    expect pinning.move_on_to(:first_round) fails e and e.kind is :invalid
    pinning.give_part("Method", id_of(lab.head, "di"))
    expect pinning.move_on_to(:first_round) succeeds
  })
}

test "only a head carries over, only a talk that wasn't given, and only to an unopened meeting" {
  play(() => {
    lab = Lab()
    vortices = add_vortices_without_method(lab)
    (pinning, opened, deleted) =
      (lab.add_draft("Pinning"), lab.add_draft("Opened"), lab.add_draft("Deleted"))
    opened.move_on_to(Stage.all[each(2..5)])
    lab.head.send(Server.planning.delete(seen_before_deleting(lab.head, deleted.id)))
    remaining = [copy vortices, copy pinning, copy opened]
    before = remaining.map(meeting => sent_to(meeting, [copy lab.head]))

    expect status_of_carrying(lab.bo, vortices, "Method", pinning) == 403
    expect status_of_carrying(lab.head, vortices, "Theory", pinning) == 400
    not_its_own = Server.carrying.carry_over(vortices.id, pinning.part_id("Samples"), pinning.id)
    expect lab.head.post_call(not_its_own).status() == 404
    expect status_of_carrying(lab.head, vortices, "Method", opened) == 400
    expect status_of_carrying(lab.head, vortices, "Method", vortices) == 400
    expect status_of_carrying(lab.head, vortices, "Method", deleted) == 404
    expect remaining.map(meeting => sent_to(meeting, [copy lab.head])) == before
  })
}

test "answers to a copy that was removed don't come back with the next" {
  play(() => {
    lab = Lab()
    vortices = add_vortices_without_method(lab)
    var pinning = lab.add_draft("Pinning")
    vortices.carry_over("Method", edit pinning)
    pinning.move_on_to(:first_round)
    pinning.answer(lab.ann, :first, "12")
    lab.head.send(Server.parts.remove(pinning.id, seen_before_removing(lab.head, pinning.id, 1)))
    expect talks(pinning) == samples_only
    vortices.carry_over("Method", edit pinning)
    expect talks(pinning) == with_method and first_round_roster(pinning)[0] == "ann 1 of 2"
  })
}

test "a copy arrives whole or not at all, even if the server crashes or its disk fails" {
  set_time_limit(2m)
  play(() => {
    lab = Lab()
    vortices = lab.add_vortices(:talks)
    vortices.set_given("Theory", false)
    pinning = lab.add_draft("Pinning")
    carrying = Server.carrying.carry_over(vortices.id, vortices.part_id("Theory"), pinning.id)
    reply = simulate(() => lab.head.post_call(carrying))
    if reply.end is :status(200) or talks(pinning) != samples_only {
      expect talks(pinning) == samples_only + ["Theory |  | ann | Q1 Q2"]
      expect entries(pinning) == [entry_of("Q4", 3), entry_of("Q1", 1), entry_of("Q2", 2)]
    }
  })
}

test "a talk that races a meeting's opening arrives before it, or not at all" {
  play(() => {
    lab = Lab()
    vortices = add_vortices_without_method(lab)
    pinning = lab.add_draft("Pinning")
    pinning.move_on_to(:first_round)
    simulate(only: [], () => {
      statuses = tasks.map_index(2, i => if i == 0 {
        status_of_carrying(lab.head, vortices, "Method", pinning)
      } else {
        lab.head.post_call(Server.planning.move_to(pinning.id, :talks)).status()
      })

      expect statuses[0] is 200 | 400 and pinning.stage() is :talks
      expect talks(pinning) == if statuses[0] == 200 { with_method } else { samples_only }
    })
  })
}

// ## One meeting at a time

test "a talk isn't carried over again while a copy is due, or once that has been given" {
  play(() => {
    lab = Lab()
    vortices = add_vortices_without_method(lab)
    var pinning = lab.add_draft("Pinning"), third = lab.add_draft("Flux")
    vortices.carry_over("Method", edit pinning)
    expect vortices.carry_over("Method", edit pinning) fails e
      and e.message == "“Pinning” already has this talk."
    for (stage, remedy) in [
      (Stage.first_round, Text("Remove it there first.")),
      (:second_round, "Mark it as not given there first."),
      (:closed, "It was given there, so students have seen its key."),
    ] {
      pinning.move_on_to(stage)
      expect vortices.carry_over("Method", edit third) fails e
        and e.message == "This talk has been carried over to “Pinning”. {remedy}"
    }

    expect talks(pinning) == with_method and talks(third) == samples_only
  })
}

test "a copy that wasn't given either can be carried on, from either meeting" {
  play(() => {
    lab = Lab()
    vortices = add_vortices_without_method(lab)
    var pinning = lab.add_draft("Pinning"), third = lab.add_draft("Flux")
    vortices.carry_over("Method", edit pinning)
    pinning.move_on_to(:talks)
    pinning.set_given("Method", false)
    pinning.move_on_to(:closed)
    from = if each(true, false) { vortices } else { pinning }
    from.carry_over("Method", edit third)
    expect talks(third) == with_method and entries(third)[1] == q3()
  })
}

test "“Not given” isn't taken back while a copy is due, since closing would show its key" {
  play(() => {
    lab = Lab()
    vortices = add_vortices_without_method(lab, :second_round)
    var pinning = lab.add_draft("Pinning")
    vortices.carry_over("Method", edit pinning)
    expect vortices.set_given("Method", true) fails e
      and e.message.contains("Remove it there first.")
    vortices.set_given("Method", false)

    lab.head.send(Server.planning.delete(seen_before_deleting(lab.head, pinning.id)))
    vortices.set_given("Method", true)
    vortices.move_on_to(:closed)
    expect scores(vortices) == unmarked
  })
}

test "of heads who carry a talk over and take back its mark at once, just one succeeds" {
  play(() => {
    lab = Lab()
    vortices = add_vortices_without_method(lab, :second_round)
    (pinning, third, ed) = (lab.add_draft("Pinning"), lab.add_draft("Flux"), invited("ed", :head).0)
    simulate(only: [], () => {
      statuses = tasks.map_index(4, i => match i {
        0 => status_of_carrying(lab.head, vortices, "Method", pinning)
        1 => status_of_carrying(ed, vortices, "Method", pinning)
        2 => status_of_carrying(ed, vortices, "Method", third)
        else => ed.post_call(Server.parts.set_given(vortices.id, vortices.part_id("Method"), true))
          .status()
      })

      expect statuses.sorted() == [200, 400, 400, 400]
      expect talks(pinning) == if statuses[..2].has(200) { with_method } else { samples_only }
      expect talks(third) == if statuses[2] == 200 { with_method } else { samples_only }
    })
  })
}

// ## The key's screen

fn open_dialog(meeting: TestMeeting) -> BrowserTab {
  tab = meeting.head.open_tab("{meeting.address}/edit")
  tab.click("Carry over Method")
  tab
}

fn pick(tab: BrowserTab, meeting: TestMeeting) { tab.click(css("input[value='{meeting.id}']")) }

fn send(tab: BrowserTab) { tab.click(css("dialog button", text: "Carry over")) }

test "a head picks from the meetings that haven't opened, and is given a link to the copy" {
  play(() => {
    lab = Lab()
    vortices = add_vortices_without_method(lab, each(Stage.second_round, Stage.closed))
    flux = lab.add_draft("Flux", day: "2027-03-18")
    flux.move_on_to(:first_round)
    lab.add_draft("Opened").move_on_to(:talks)
    pinning = lab.add_draft("Pinning")
    tab = open_dialog(vortices)
    expect not tab.is_visible("Carry over Theory")
    expect tab.texts(css("dialog label")) == ["Pinning Mar 11, 2027", "Flux Mar 18, 2027"]
    send(tab)
    expect tab.count(css(".field-error")) == 1 and talks(pinning) == samples_only

    pick(tab, pinning)
    send(tab)
    expect tab.texts(css(".carried")) == ["Carried over to Pinning."]
    expect tab.count(css("dialog")) == 0 and not tab.is_visible("Carry over Method")
    tab.click("Pinning")
    expect tab.texts(css("h1, .part-title, .sections hgroup p, .prompt, .right .letter, .why"))
      == ["Pinning", "Samples", "Q4", "C", "Method", "pp. 4–6", "Q3", "A", "Fig. 3"]
    expect talks(flux) == samples_only
  })
}

test "with no meeting to pick, a head is told to plan one" {
  play(() => {
    tab = open_dialog(add_vortices_without_method(Lab()))
    expect tab.texts(css("dialog :is(p, button)")) == [
      "There's no meeting that hasn't opened. Plan one, and then carry this talk over.",
      "Close",
    ]
    tab.click("Plan one")
    expect tab.is_visible("New meeting")
  })
}

test "if the picked meeting opens or is deleted meanwhile, the talk goes nowhere" {
  play(() => {
    lab = Lab()
    vortices = add_vortices_without_method(lab)
    (pinning, third, is_deleted) =
      (lab.add_draft("Pinning"), lab.add_draft("Flux"), each(false, true))
    tab = open_dialog(vortices)
    pick(tab, pinning)
    if is_deleted {
      lab.head.send(Server.planning.delete(seen_before_deleting(lab.head, pinning.id)))
    } else {
      pinning.move_on_to(:talks)
    }

    wait(each(0s, 15s))
    send(tab)
    expect tab.count(css("dialog :is(.form-error, .field-error)")) == 1
    expect tab.count(css(".carried")) == 0
    expect talks(third) == samples_only and (is_deleted or talks(pinning) == samples_only)
  })
}

test "a lost reply makes one copy, and once that's removed the talk can go to another meeting" {
  play(() => {
    lab = Lab()
    vortices = add_vortices_without_method(lab)
    (pinning, third) = (lab.add_draft("Pinning"), lab.add_draft("Flux"))
    tab = open_dialog(vortices)
    pick(tab, pinning)
    tab.set_network(:lost_reply(1))
    send(tab)
    if each(false, true) {
      kill()
      start([])
    }

    expect becomes_true(25s, () => tab.count(css("dialog")) == 0)
    expect tab.texts(css(".carried")) == ["Carried over to Pinning."]
    kill()
    start([])
    expect talks(pinning) == with_method

    tab.click("Pinning")
    tab.click("Remove Method")
    tab.click("Remove")
    tab.visit("{vortices.address}/edit")
    tab.click("Carry over Method")
    pick(tab, third)
    send(tab)
    expect tab.texts(css(".carried")) == ["Carried over to Flux."]
    expect talks(pinning) == samples_only
    expect talks(third) == with_method and entries(third) == [entry_of("Q4", 3), q3()]
  })
}
