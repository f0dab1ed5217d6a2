// The figures here are worked out from the answers that are listed in marks.tests.
import tasks
import server/scenarios
import ../share/stage { Stage }
import ./helpers { Lab }
import ./main { play }
import ./marks { answered_lab, scores, sent_to }
import ./people { invited }
import ./questions
import ./results
import ./roster

with scenarios

const without_q2 =
  "Theory 67 of 3, Method 67 of 3, room 67 of 6, ann 100 of 1, bo 100 of 1, cy 50 of 2, di 50 of 2"

fn reasons(lab: Lab) -> List<Reason?> {
  lab.head.send(Server.questions.list(lab.id)).map(written => written.struck_for)
}

test "a struck question counts for nobody, and only the key's screen can tell until closing" {
  play(() => {
    lab = answered_lab()
    students = [copy lab.ann, copy lab.bo, copy lab.cy]
    (sent, roster) = (sent_to(lab, students), lab.head.send(Server.roster.progress(lab.id)))
    lab.strike(2, "B is right too")
    expect sent_to(lab, students) == sent
      and lab.head.send(Server.roster.progress(lab.id)) == roster
    lab.answer(lab.cy, :second, "-3-")  // No mark refuses an answer.

    lab.move_on_to(:closed)
    expect scores(lab) == without_q2
    anns = lab.ann.send(Server.results.mine(lab.id))
    report = anns.presented[0].questions[1]
    expect report.strike == :struck("B is right too") and anns.corrected == 0
    expect report.tally.total() == 0 and report.votes.all(it => it.before == 0 and it.after == 0)
  })
}

test "only a head strikes or restores a question, once the meeting has opened" {
  play(() => {
    lab = Lab(Stage.all[each(0..5)])
    (id, has_opened) = (lab.question_ids[1], lab.stage().has_opened())
    striking = Server.strikes.strike(lab.id, id, Seen.of(none), "Unclear")
    expect lab.ann.post_call(striking).status() == 403 and reasons(lab) == [none, none, none]
    expect lab.head.post_call(striking).status() == if has_opened { 200 } else { 400 }

    restoring = Server.strikes.restore(lab.id, id, Seen.of(reasons(lab)[1]))
    expect lab.ann.post_call(restoring).status() == 403
    expect reasons(lab) == [none, if has_opened { "Unclear" } else { none }, none]
    expect lab.head.post_call(restoring).status() == if has_opened { 200 } else { 400 }
    expect reasons(lab) == [none, none, none]
  })
}

test "of two heads who strike a question at once, one is stopped" {
  play(() => {
    lab = Lab(:closed)
    heads = [copy lab.head, invited("ed", :head).0]
    typed: [Reason] = ["Unclear", "Unfair"]
    statuses = tasks.map_index(2, i => {
      heads[i].post_call(
        Server.strikes.strike(lab.id, lab.question_ids[0], Seen.of(none), typed[i])
      ).status()
    })

    expect statuses.sorted() == [200, 400]
    expect reasons(lab)[0] == typed[if statuses[0] == 200 { 0 } else { 1 }]
  })
}
