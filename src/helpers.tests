// A small lab with one meeting, which most scenes start from.
import calls { Edit, Seen }
import server/scenarios { TestClient }
import ../share/question { Reason }
import ../share/stage { Round, Stage }
import ./account { signed_in }
import ./answers { Slot }
import ./attendance
import ./meetings { details_of }
import ./parts { outline_of }
import ./people { id_of, invited }
import ./planning
import ./questions { entry_of }
import ./sheet { Pick }
import ./strikes

// Ann presents Theory, which has the questions Q1 and Q2, and Bo presents Method, which has Q3. The
// right choice has its question's number.
pub data Lab {
  head: TestClient,
  ann: TestClient,
  bo: TestClient,
  cy: TestClient,
  ann_id: Text,
  cy_id: Text,
  id: Text,
  address: Text,
  theory: Text,
  method: Text,
  question_ids: List<Text>,
}

pub fn Lab.new(stage: Stage) -> Lab {
  head = signed_in("head")
  ((ann, ann_id), (bo, bo_id), (cy, cy_id)) = (invited("ann"), invited("bo"), invited("cy"))
  id = head.send(Server.planning.add(details_of("Vortices")))
  theory = head.send(Server.parts.add(id, outline_of("Theory", ann_id)))
  method = head.send(Server.parts.add(id, outline_of("Method", bo_id)))
  question_ids: List<Text> = [
    head.send(Server.questions.add(id, theory, entry_of("Q1", 1))),
    head.send(Server.questions.add(id, theory, entry_of("Q2", 2))),
    head.send(Server.questions.add(id, method, entry_of("Q3", 3))),
  ]

  address: Text = "/meetings/{id}"
  lab = Lab { head, ann, bo, cy, ann_id, cy_id, id, address, theory, method, question_ids }
  lab.move_on_to(stage)
  lab
}

pub fn Lab.stage(self) -> Stage { @head.send(Server.meetings.agenda(@id)).stage }

pub fn Lab.move_on_to(self, last: Stage) {
  for stage in Stage.all[Int(@stage()) + 1..Int(last) + 1] {
    @head.send(Server.planning.move_to(@id, stage))
  }
}

// `number` is the question's, from 1.
pub fn Lab.slot(self, round: Round, number: Int) -> Slot {
  Slot { meeting_id: @id, round, question_id: @question_ids[number - 1], version: 1 }
}

// `picks` has a character for each question: a choice's number, ? for "I don't know", or - to skip.
pub fn Lab.answer(self, student: TestClient, round: Round, picks: Str) {
  for i, character in picks.bytes {
    if character == '-' { continue }
    pick: Pick = if character.to_digit(10) is some(id) { :choice(id) } else { :unsure }
    student.send(Server.answers.pick(@slot(round, i + 1), pick))
  }
}

// `place` is the part's, from 0.
pub fn Lab.give_part(self, place: Int, presenter_id: Text) {
  part = @head.send(Server.meetings.agenda(@id)).talks[place].part
  outline = outline_of(part.outline.title, presenter_id)
  _ = @head.send(Server.parts.change(@id, part.id, Edit.of(part.outline, outline)))
}

pub fn Lab.mark_missed(self, name: Str, part_ids: [Text], is_missed: Bool = true) {
  @head.send(Server.attendance.set_missed(@id, id_of(@head, name), part_ids, is_missed))
}

pub fn Lab.set_given(self, part_id: Text, is_given: Bool) {
  @head.send(Server.parts.set_given(@id, part_id, is_given))
}

// With no reason, this restores the question.
pub fn Lab.strike(self, number: Int, reason: Reason?) {
  written = @head.send(Server.questions.list(@id))[number - 1]
  seen = Seen.of(written.struck_for)
  if reason is some(given) {
    @head.send(Server.strikes.strike(@id, written.id, seen, given))
  } else {
    @head.send(Server.strikes.restore(@id, written.id, seen))
  }
}

pub fn Lab.change_question(self, number: Int, entry: questions.Entry) {
  written = @head.send(Server.questions.list(@id))[number - 1]
  _ = @head.send(Server.questions.change(@id, written.id, Edit.of(written.entry, entry)))
}
