// The meeting that the tests of all three marks start from, and what holds for each of them.
import server/scenarios { TestClient }
import ../share/tally { Tally }
import ./account { signed_in }
import ./answers
import ./helpers { Lab }
import ./history
import ./main { play }
import ./meetings
import ./overview
import ./people { invited }
import ./questions { entry_of }
import ./results

with scenarios

// This is in its second round. Ann presents Q1 and Q2, and Bo presents Q3. A is always right.
//
//          Q1     Q2     Q3
//   ann    B, A   B, A   B, A
//   bo     B, A   A, B   B, A
//   cy     B, A   B, A   A, A
//   di     B, B   B, B   B, A
pub fn answered_lab(dis_second: Str = "221") -> Lab {
  lab = Lab(:first_round)
  for number in [2, 3] { lab.change_question(number, entry_of("Q{number}", 1)) }
  students = [copy lab.ann, copy lab.bo, copy lab.cy, invited("di").0]
  for i, picks in ["222", "212", "221", "222"] { lab.answer(students[i], :first, picks) }
  lab.move_on_to(:second_round)
  for i, picks in ["111", "121", "111", dis_second] { lab.answer(students[i], :second, picks) }
  lab
}

// Each given talk's score and number of answers, the room's, and then each listener's.
pub fn scores(lab: Lab) -> Text {
  room = lab.head.send(Server.overview.of_meeting(lab.id))
  talks = room.reports.map(report => {
    score_text(if report.part_id == lab.theory { "Theory" } else { "Method" }, report.tally)
  })

  listeners = room.listeners.sorted_by(it => it.name).map(it => score_text(it.name, it.gains))
  (talks + [score_text("room", room.tally)] + listeners).join(", ")
}

fn score_text(name: Str, tally: Tally) -> Text {
  points = tally.score() else return "{name} none"
  "{name} {points} of {tally.total()}"
}

pub const unmarked =
  "Theory 33 of 6, Method 67 of 3, room 44 of 9, ann 100 of 1, bo 0 of 2, cy 67 of 3, di 33 of 3"

// The reply to each query about meetings that these students can make.
pub fn sent_to(lab: Lab, students: [TestClient]) -> List<Text> {
  students
    .flat_map(student => [
      student.post_call(Server.meetings.list()),
      student.post_call(Server.meetings.agenda(lab.id)),
      student.post_call(Server.answers.mine(lab.id)),
      student.post_call(Server.results.mine(lab.id)),
      student.post_call(Server.history.mine()),
    ])
    .map(reply => reply.body)
}

test "marks that are set and taken back before closing leave the figures as with none" {
  play(() => {
    lab = answered_lab()
    if each(false, true) {
      for is_set in [true, false] {
        lab.mark_missed("di", [lab.theory, lab.method], is_missed: is_set)
      }
    }

    lab.move_on_to(:closed)
    expect scores(lab) == unmarked
    expect signed_in("di").send(Server.results.mine(lab.id)).corrected == 0
  })
}
