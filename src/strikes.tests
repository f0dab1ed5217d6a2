// The figures here are worked out from the answers of `Lab.add_answered_vortices`.
import tasks
import test_tabs { BrowserTab, css }
import server/scenarios { kill, start, wait }
import ../share/stage { Stage }
import ./helpers {
  Lab, TestMeeting, entry_of, invited, scores, sent_to, signed_in, table_rows, unmarked,
}
import ./history
import ./main { play }
import ./questions
import ./results
import ./roster

with scenarios, test_tabs

const without_q2 =
  "Theory 67 of 3, Method 67 of 3, room 67 of 6, ann 100 of 1, bo 100 of 1, cy 50 of 2, di 50 of 2"

fn reasons(meeting: TestMeeting) -> List<Reason?> {
  meeting.head.send(Server.questions.list(meeting.id)).map(written => written.struck_for)
}

test "a struck question counts for nobody, and only the key's screen can tell until closing" {
  play(() => {
    lab = Lab()
    vortices = lab.add_answered_vortices()
    students = [copy lab.ann, copy lab.bo, copy lab.cy]
    (sent, roster) =
      (sent_to(vortices, students), lab.head.send(Server.roster.progress(vortices.id)))
    vortices.strike(2, "B is right too")
    expect sent_to(vortices, students) == sent
      and lab.head.send(Server.roster.progress(vortices.id)) == roster
    vortices.answer(lab.cy, :second, "-3-")  // No mark refuses an answer.

    vortices.move_on_to(:closed)
    expect scores(vortices) == without_q2
    anns = lab.ann.send(Server.results.mine(vortices.id))
    report = anns.presented[0].questions[1]
    expect report.strike == :struck("B is right too") and anns.corrected == 0
    expect report.tally.total() == 0 and report.votes.all(it => it.before == 0 and it.after == 0)
  })
}

test "only a head strikes or restores a question, once the meeting has opened" {
  play(() => {
    lab = Lab()
    vortices = lab.add_vortices(Stage.all[each(0..5)])
    (id, has_opened) = (vortices.question_ids[1], vortices.stage().has_opened())
    striking = Server.strikes.strike(vortices.id, id, Seen.of(none), "Unclear")
    expect lab.ann.post_call(striking).status() == 403 and reasons(vortices) == [none, none, none]
    expect lab.head.post_call(striking).status() == if has_opened { 200 } else { 400 }

    restoring = Server.strikes.restore(vortices.id, id, Seen.of(reasons(vortices)[1]))
    expect lab.ann.post_call(restoring).status() == 403
    expect reasons(vortices) == [none, if has_opened { "Unclear" } else { none }, none]
    expect lab.head.post_call(restoring).status() == if has_opened { 200 } else { 400 }
    expect reasons(vortices) == [none, none, none]
  })
}

test "of two heads who strike a question at once, one is stopped" {
  play(() => {
    lab = Lab()
    vortices = lab.add_vortices(:closed)
    heads = [copy lab.head, invited("ed", :head).0]
    typed: [Reason] = ["Unclear", "Unfair"]
    statuses = tasks.map_index(2, i => {
      heads[i].post_call(
        Server.strikes.strike(vortices.id, vortices.question_ids[0], Seen.of(none), typed[i])
      ).status()
    })

    expect statuses.sorted() == [200, 400]
    expect reasons(vortices)[0] == typed[if statuses[0] == 200 { 0 } else { 1 }]
  })
}

// ## What results say

const one_corrected = "1 question was corrected after closing"

// The notice at the top, and then each question's labels.
fn labels_shown(tab: BrowserTab) -> List<Text> {
  tab.texts(css("main > .alert, .question :is(.strike, .correction)"))
    .map(text => text.replace(". These results follow the corrected key.", ""))
}

// What everyone is told wherever the questions are shown, which has to be the same.
fn shown_to_all(lab: Lab, vortices: TestMeeting) -> List<Text> {
  (ann, cy, head) = (
    lab.ann.open_tab(vortices.address),
    lab.cy.open_tab(vortices.address),
    lab.head.open_tab(vortices.address),
  )
  head.click("Presenters")
  said = labels_shown(cy)
  expect labels_shown(ann) == said and labels_shown(head) == said
  for tab in [ann, cy, head] { tab.close() }
  said
}

// What the Progress screens of Ann and the head say was corrected.
fn shown_in_progress(lab: Lab) -> List<Text> {
  lab.ann.open_tab("/progress").texts(css("[aria-label$=presenter] .warning"))
    + lab.head.open_tab("/lab").texts(css(".alert p:has(a)"))
}

test "a struck question is shown with its key and its reason, and with no counts or advice" {
  play(() => {
    lab = Lab()
    vortices = lab.add_answered_vortices()
    vortices.strike(2, "B is right too")
    vortices.move_on_to(:closed)
    expect shown_to_all(lab, vortices) == ["Struck B is right too"]

    (anns, bos) = (lab.ann.open_tab(vortices.address), lab.bo.open_tab(vortices.address))
    expect anns.texts(css(".tally .score, .advice strong")) == ["+67", "Q1"]
    expect anns.texts(css(".question:has(.strike) :is(.right .letter, .bar, .change)")) == ["A"]
    bos.click("As a listener")
    expect bos.texts(css(".question:has(.strike) :is(small, .choices .badge, .right .letter)"))
      == ["Not counted: struck", "A", "You, before", "You, after"]
    expect lab.head.open_tab(vortices.address).texts(css(".advice strong")) == ["Q1"]
  })
}

test "restoring a question after closing is a correction, until it's struck again" {
  play(() => {
    lab = Lab()
    vortices = lab.add_answered_vortices()
    vortices.strike(2, "B is right too")
    vortices.move_on_to(:closed)

    vortices.strike(2, none)
    restored = "Restored after closing It was struck at closing, and counts again."
    expect scores(vortices) == unmarked and shown_to_all(lab, vortices) == [one_corrected, restored]
    expect lab.head.open_tab(vortices.address).texts(css(".advice .strike")) == [restored]
    expect shown_in_progress(lab) == [one_corrected, "Vortices: {one_corrected}."]

    for reason in ["Unclear", "Unfair"] {
      vortices.strike(2, reason)
      expect scores(vortices) == without_q2 and shown_to_all(lab, vortices) == ["Struck {reason}"]
      expect shown_in_progress(lab).is_empty()
    }
  })
}

// Closing with no marks saves nothing that it didn't before them, so this is an older meeting too.
test "a strike after closing is one correction, even with a new key, and outlasts a restart" {
  play(() => {
    lab = Lab()
    vortices = lab.add_answered_vortices()
    vortices.move_on_to(:closed)
    struck = "Struck after closing Unclear"
    vortices.strike(2, "Unclear")
    expect scores(vortices) == without_q2 and shown_to_all(lab, vortices) == [one_corrected, struck]
    vortices.strike(2, none)
    expect scores(vortices) == unmarked and shown_to_all(lab, vortices).is_empty()

    vortices.strike(2, "Unclear")
    vortices.change_question(2, entry_of("Q2", 2))
    was_a = "Corrected after closing At closing, the right answer was A, “One”."
    expect scores(vortices) == without_q2
      and shown_to_all(lab, vortices) == [one_corrected, struck, was_a]

    vortices.strike(1, "Unclear")
    kill()
    start([])
    expect scores(vortices).starts_with("Theory none, Method 67 of 3, room 67 of 3")
    expect shown_to_all(lab, vortices)
      == ["2 questions were corrected after closing", struck, struck, was_a]
    expect lab.ann.open_tab(vortices.address)
      .is_visible("This talk has no score, since all of its questions are struck.")
    expect table_rows(lab.head.open_tab("/lab"), within: "[aria-label=Presenters]")[0]
      == "ann | 1 talk | 0 | – | – | 0 | 0 | –"
    expect lab.ann.open_tab("/progress").texts(css("[aria-label$=presenter] li :is(a, .score)"))
      == ["Vortices", "–"]
  })
}

test "a question is corrected until both its key and its strike are as they were at closing" {
  play(() => {
    lab = Lab()
    vortices = lab.add_vortices(:closed)
    struck = "Struck after closing Unclear"
    was_a = "Corrected after closing At closing, the right answer was A, “One”."
    vortices.change_question(1, entry_of("Q1", 2))
    vortices.strike(1, "Unclear")
    expect shown_to_all(lab, vortices) == [one_corrected, struck, was_a]
    vortices.change_question(1, entry_of("Q1", 1))
    expect shown_to_all(lab, vortices) == [one_corrected, struck]
    vortices.strike(1, none)
    expect shown_to_all(lab, vortices).is_empty()
  })
}

test "a listener's Progress says so when a strike after closing takes their only answer" {
  play(() => {
    lab = Lab()
    vortices = lab.add_answered_vortices()
    vortices.mark_missed("cy", ["Theory"])
    vortices.mark_missed("di", ["Theory", "Method"])
    vortices.move_on_to(:closed)
    vortices.strike(3, "Unclear")
    for student in [copy lab.ann, copy lab.cy] {
      expect student.open_tab("/progress")
          .texts(css("[aria-label$=listener] li :is(a, .warning, .score)"))
        == ["Vortices", one_corrected, "–"]
    }

    expect signed_in("di").send(Server.history.mine()).is_empty()
  })
}

// ## The key's screen

test "a head strikes a question with a reason, rewords that and restores it" {
  play(() => {
    lab = Lab()
    vortices = lab.add_vortices(:first_round)
    tab = lab.head.open_tab("{vortices.address}/edit")
    expect not tab.is_visible("Strike Q2")
    vortices.move_on_to(each(Stage.talks, Stage.closed))
    tab.reload()

    tab.click("Strike Q2")
    for refused in [Text(" \u{3000}"), "é".repeat(201)] {
      tab.type("Reason", refused)
      tab.click("Strike")
      expect tab.has_text(css("form"), "Enter a reason of up to 200 characters.")
    }

    tab.type("Reason", "B is right too")
    tab.click("Strike")
    expect tab.texts(css(".question:has(.strike) :is(.prompt, .strike)"))
      == ["Q2", "Struck B is right too"]

    tab.click("Reword the reason for Q2")
    expect tab.value("Reason") == "B is right too"
    tab.type("Reason", "é".repeat(200))
    tab.click("Save")
    expect tab.texts(css(".strike")) == ["Struck {"é".repeat(200)}"]
    tab.click("Restore Q2")
    expect reasons(vortices) == [none, none, none] and tab.count(css(".strike")) == 0
  })
}

test "the server refuses a reason that's blank or too long" {
  play(() => {
    lab = Lab()
    vortices = lab.add_vortices(:talks)
    for (reason, status) in [
      (Text(""), 400),
      (" \u{a0}", 400),
      ("é".repeat(201), 400),
      ("é".repeat(200), 200),
    ] {
      expect reasons(vortices) == [none, none, none]
      call = lab.head.new_call(
        Server.strikes.strike(vortices.id, vortices.question_ids[0], Seen.of(none), "REASON")
      )
      expect lab.head.post("/_calls/strikes/strike", call.body.replace("REASON", reason)).status()
        == status
    }
  })
}

test "a head is stopped once from undoing a strike that another has just changed" {
  play(() => {
    vortices = Lab().add_vortices(:closed)
    vortices.strike(2, "Unclear")
    tab = invited("ed", :head).0.open_tab("{vortices.address}/edit")
    vortices.strike(2, "B is right too")
    wait(each(0s, 15s))
    tab.click("Restore Q2")
    expect reasons(vortices)[1] == "B is right too"
    tab.click("Restore Q2")
    expect reasons(vortices)[1] is none
  })
}
