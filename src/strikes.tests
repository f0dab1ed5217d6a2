// The figures here are worked out from `answered_lab`'s answers, in helpers.tests.
import tasks
import test_tabs { BrowserTab, css }
import server/scenarios { kill, start, wait }
import ../share/stage { Stage }
import ./helpers {
  Lab, answered_lab, entry_of, invited, scores, sent_to, signed_in, table_rows, unmarked,
}
import ./history
import ./main { play }
import ./questions
import ./results
import ./roster

with scenarios, test_tabs

const without_q2 =
  "Theory 67 of 3, Method 67 of 3, room 67 of 6, ann 100 of 1, bo 100 of 1, cy 50 of 2, di 50 of 2"

fn reasons(lab: Lab) -> List<Reason?> {
  lab.head.send(Server.questions.list(lab.id)).map(written => written.struck_for)
}

test "a struck question counts for nobody, and only the key's screen can tell until closing" {
  play(() => {
    lab = answered_lab()
    students = [copy lab.ann, copy lab.bo, copy lab.cy]
    (sent, roster) = (sent_to(lab, students), lab.head.send(Server.roster.progress(lab.id)))
    lab.strike(2, "B is right too")
    expect sent_to(lab, students) == sent
      and lab.head.send(Server.roster.progress(lab.id)) == roster
    lab.answer(lab.cy, :second, "-3-")  // No mark refuses an answer.

    lab.move_on_to(:closed)
    expect scores(lab) == without_q2
    anns = lab.ann.send(Server.results.mine(lab.id))
    report = anns.presented[0].questions[1]
    expect report.strike == :struck("B is right too") and anns.corrected == 0
    expect report.tally.total() == 0 and report.votes.all(it => it.before == 0 and it.after == 0)
  })
}

test "only a head strikes or restores a question, once the meeting has opened" {
  play(() => {
    lab = Lab(Stage.all[each(0..5)])
    (id, has_opened) = (lab.question_ids[1], lab.stage().has_opened())
    striking = Server.strikes.strike(lab.id, id, Seen.of(none), "Unclear")
    expect lab.ann.post_call(striking).status() == 403 and reasons(lab) == [none, none, none]
    expect lab.head.post_call(striking).status() == if has_opened { 200 } else { 400 }

    restoring = Server.strikes.restore(lab.id, id, Seen.of(reasons(lab)[1]))
    expect lab.ann.post_call(restoring).status() == 403
    expect reasons(lab) == [none, if has_opened { "Unclear" } else { none }, none]
    expect lab.head.post_call(restoring).status() == if has_opened { 200 } else { 400 }
    expect reasons(lab) == [none, none, none]
  })
}

test "of two heads who strike a question at once, one is stopped" {
  play(() => {
    lab = Lab(:closed)
    heads = [copy lab.head, invited("ed", :head).0]
    typed: [Reason] = ["Unclear", "Unfair"]
    statuses = tasks.map_index(2, i => {
      heads[i].post_call(
        Server.strikes.strike(lab.id, lab.question_ids[0], Seen.of(none), typed[i])
      ).status()
    })

    expect statuses.sorted() == [200, 400]
    expect reasons(lab)[0] == typed[if statuses[0] == 200 { 0 } else { 1 }]
  })
}

// ## What results say

const one_corrected = "1 question was corrected after closing"

// The notice at the top, and then each question's marks.
fn labels_shown(tab: BrowserTab) -> List<Text> {
  tab.texts(css("main > .alert, .question :is(.strike, .correction)"))
    .map(text => text.replace(". These results follow the corrected key.", ""))
}

// What everyone is told wherever the questions are shown, which has to be the same.
fn shown_to_all(lab: Lab) -> List<Text> {
  (ann, cy, head) =
    (lab.ann.open_tab(lab.address), lab.cy.open_tab(lab.address), lab.head.open_tab(lab.address))
  head.click("Presenters")
  said = labels_shown(cy)
  expect labels_shown(ann) == said and labels_shown(head) == said
  for tab in [ann, cy, head] { tab.close() }
  said
}

// What the Progress screens of Ann and the head say was corrected.
fn shown_in_progress(lab: Lab) -> List<Text> {
  lab.ann.open_tab("/progress").texts(css("[aria-label$=presenter] .warning"))
    + lab.head.open_tab("/lab").texts(css(".alert p:has(a)"))
}

test "a struck question is shown with its key and its reason, and with no counts or advice" {
  play(() => {
    lab = answered_lab()
    lab.strike(2, "B is right too")
    lab.move_on_to(:closed)
    expect shown_to_all(lab) == ["Struck B is right too"]

    (anns, bos) = (lab.ann.open_tab(lab.address), lab.bo.open_tab(lab.address))
    expect anns.texts(css(".tally .score, .advice strong")) == ["+67", "Q1"]
    expect anns.texts(css(".question:has(.strike) :is(.right .letter, .bar, .change)")) == ["A"]
    bos.click("As a listener")
    expect bos.texts(css(".question:has(.strike) :is(small, .choices .badge, .right .letter)"))
      == ["Not counted: struck", "A", "You, before", "You, after"]
    expect lab.head.open_tab(lab.address).texts(css(".advice strong")) == ["Q1"]
  })
}

test "restoring a question after closing is a correction, until it's struck again" {
  play(() => {
    lab = answered_lab()
    lab.strike(2, "B is right too")
    lab.move_on_to(:closed)

    lab.strike(2, none)
    restored = "Restored after closing It was struck at closing, and counts again."
    expect scores(lab) == unmarked and shown_to_all(lab) == [one_corrected, restored]
    expect lab.head.open_tab(lab.address).texts(css(".advice .strike")) == [restored]
    expect shown_in_progress(lab) == [one_corrected, "Vortices: {one_corrected}."]

    for reason in ["Unclear", "Unfair"] {
      lab.strike(2, reason)
      expect scores(lab) == without_q2 and shown_to_all(lab) == ["Struck {reason}"]
      expect shown_in_progress(lab).is_empty()
    }
  })
}

// Closing with no marks saves nothing that it didn't before them, so this is an older meeting too.
test "a strike after closing is one correction, even with a new key, and outlasts a restart" {
  play(() => {
    lab = answered_lab()
    lab.move_on_to(:closed)
    struck = "Struck after closing Unclear"
    lab.strike(2, "Unclear")
    expect scores(lab) == without_q2 and shown_to_all(lab) == [one_corrected, struck]
    lab.strike(2, none)
    expect scores(lab) == unmarked and shown_to_all(lab).is_empty()

    lab.strike(2, "Unclear")
    lab.change_question(2, entry_of("Q2", 2))
    was_a = "Corrected after closing At closing, the right answer was A, “One”."
    expect scores(lab) == without_q2 and shown_to_all(lab) == [one_corrected, struck, was_a]

    lab.strike(1, "Unclear")
    kill()
    start([])
    expect scores(lab).starts_with("Theory none, Method 67 of 3, room 67 of 3")
    expect shown_to_all(lab) == ["2 questions were corrected after closing", struck, struck, was_a]
    expect lab.ann.open_tab(lab.address)
      .is_visible("This talk has no score, since all of its questions are struck.")
    expect table_rows(lab.head.open_tab("/lab"), within: "[aria-label=Presenters]")[0]
      == "ann | 1 talk | 0 | – | – | 0 | 0 | –"
    expect lab.ann.open_tab("/progress").texts(css("[aria-label$=presenter] li :is(a, .score)"))
      == ["Vortices", "–"]
  })
}

test "a listener's Progress says so when a strike after closing takes their only answer" {
  play(() => {
    lab = answered_lab()
    lab.mark_missed("cy", [lab.theory])
    lab.mark_missed("di", [lab.theory, lab.method])
    lab.move_on_to(:closed)
    lab.strike(3, "Unclear")
    for student in [copy lab.ann, copy lab.cy] {
      expect student.open_tab("/progress")
          .texts(css("[aria-label$=listener] li :is(a, .warning, .score)"))
        == ["Vortices", one_corrected, "–"]
    }

    expect signed_in("di").send(Server.history.mine()).is_empty()
  })
}

// ## The key's screen

test "a head strikes a question with a reason, rewords that and restores it" {
  play(() => {
    lab = Lab(:first_round)
    tab = lab.head.open_tab("{lab.address}/edit")
    expect not tab.is_visible("Strike Q2")
    lab.move_on_to(each(Stage.talks, Stage.closed))
    tab.reload()

    tab.click("Strike Q2")
    for refused in [Text(" \u{3000}"), "é".repeat(201)] {
      tab.type("Reason", refused)
      tab.click("Strike")
      expect tab.has_text(css("form"), "Enter a reason of up to 200 characters.")
    }

    tab.type("Reason", "B is right too")
    tab.click("Strike")
    expect tab.texts(css(".question:has(.strike) :is(.prompt, .strike)"))
      == ["Q2", "Struck B is right too"]

    tab.click("Reword the reason for Q2")
    expect tab.value("Reason") == "B is right too"
    tab.type("Reason", "é".repeat(200))
    tab.click("Save")
    expect tab.texts(css(".strike")) == ["Struck {"é".repeat(200)}"]
    tab.click("Restore Q2")
    expect reasons(lab) == [none, none, none] and tab.count(css(".strike")) == 0
  })
}

test "the server refuses a reason that's blank or too long" {
  play(() => {
    lab = Lab(:talks)
    for (reason, status) in [
      (Text(""), 400),
      (" \u{a0}", 400),
      ("é".repeat(201), 400),
      ("é".repeat(200), 200),
    ] {
      expect reasons(lab) == [none, none, none]
      call = lab.head.new_call(
        Server.strikes.strike(lab.id, lab.question_ids[0], Seen.of(none), "REASON")
      )
      expect lab.head.post("/_calls/strikes/strike", call.body.replace("REASON", reason)).status()
        == status
    }
  })
}

test "a head is stopped once from undoing a strike that another has just changed" {
  play(() => {
    lab = Lab(:closed)
    lab.strike(2, "Unclear")
    tab = invited("ed", :head).0.open_tab("{lab.address}/edit")
    lab.strike(2, "B is right too")
    wait(each(0s, 15s))
    tab.click("Restore Q2")
    expect reasons(lab)[1] == "B is right too"
    tab.click("Restore Q2")
    expect reasons(lab)[1] is none
  })
}
