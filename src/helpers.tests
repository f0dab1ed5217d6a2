// Every helper that more than one file of tests uses, apart from `play` in main.tests.
//
// `Server.FILE.NAME(…)` makes the call that the page would. A client's `send` sends it and returns
// the result, or fails as it would on the page. `post_call` returns the whole reply.
import calls { Edit, Seen }
import test_tabs { BrowserTab, css }
import time
import server/scenarios {
  Checkpoint, TestClient, anonymous, as_user, becomes_true, checkpoint, last_as_reply,
}
import ../share/question { Choice, Prompt, Reason, Solution, Wording }
import ../share/stage { Round, Stage }
import ../share/tally { Tally }
import ./account
import ./answers { Slot }
import ./attendance
import ./history
import ./meeting { Details, Outline, Title }
import ./meetings
import ./overview
import ./parts { Contents }
import ./people
import ./planning { Asked, Final, Summary }
import ./questions { Entry }
import ./reset
import ./results
import ./roles { Role }
import ./sheet { Pick }
import ./strikes

// ## People

// The settings in `play` add a head, who is `signed_in("head")`.
pub fn signed_in(name: Str) -> TestClient {
  signing_in = Server.account.sign_in("{name}@example.com", "a-password")
  as_user(name).with_login(anonymous().post_call(signing_in))
}

// Returns someone whom the head has invited, and their account's id.
pub fn invited(name: Str, role: Role = :student) -> (TestClient, Text) {
  (head, since) = (signed_in("head"), checkpoint())
  head.send(Server.people.invite(name, "{name}@example.com", role))
  anonymous().send(Server.reset.set_password(mailed_code(name, since), "a-password"))
  (signed_in(name), id_of(head, name))
}

pub fn id_of(head: TestClient, name: Str) -> Text {
  everyone = head.send(Server.people.list())
  copy (everyone.first_where(it => it.email == "{name}@example.com") else panic("not listed")).id
}

// Returns the code in the newest mail to them, which starts with a link that ends in it.
pub fn mailed_code(name: Str, since: Checkpoint) -> Text {
  to_them: Text = "MAIL {name.lower_ascii()}@example.com"
  expect becomes_true(20s, () => not since.outgoing_calls(to_them).is_empty())
  line = copy last_as_reply(since.outgoing_calls(to_them)).body.lines()[0]
  Text(line.cut('#').1 else panic("that's no link"))
}

// ## What a head types

pub fn details_of(title: Title, day: Str = "2027-03-04") -> Details {
  Details {
    title,
    citation: "",
    link: none,
    day: time.Date.parse(day) else panic("that's no date"),
    starts: time.TimeOfDay.of(16, 0, 0) else panic("that's a time"),
    place: "",
  }
}

pub fn outline_of(title: Title, presenter_id: Text?) -> Outline {
  Outline { title, pages: "", presenter_id }
}

// A question with the choices 1, 2 and 3, which read "One", "Two" and "Three".
pub fn entry_of(prompt: Prompt, right: Int) -> Entry {
  choices: List<Choice> = [
    Choice { id: 1, text: "One" },
    Choice { id: 2, text: "Two" },
    Choice { id: 3, text: "Three" },
  ]
  Entry {
    wording: Wording { prompt, choices },
    solution: Solution { choice_id: right, explanation: "" },
  }
}

// ## A meeting

// Ann presents Theory, which has the questions Q1 and Q2, and Bo presents Method, which has Q3. The
// right choice has its question's number.
pub data Lab {
  head: TestClient,
  ann: TestClient,
  bo: TestClient,
  cy: TestClient,
  ann_id: Text,
  cy_id: Text,
  id: Text,
  address: Text,
  theory: Text,
  method: Text,
  question_ids: List<Text>,
}

pub fn Lab.new(stage: Stage) -> Lab {
  head = signed_in("head")
  ((ann, ann_id), (bo, bo_id), (cy, cy_id)) = (invited("ann"), invited("bo"), invited("cy"))
  id = head.send(Server.planning.add(details_of("Vortices")))
  theory = head.send(Server.parts.add(id, outline_of("Theory", ann_id)))
  method = head.send(Server.parts.add(id, outline_of("Method", bo_id)))
  question_ids: List<Text> = [
    head.send(Server.questions.add(id, theory, entry_of("Q1", 1))),
    head.send(Server.questions.add(id, theory, entry_of("Q2", 2))),
    head.send(Server.questions.add(id, method, entry_of("Q3", 3))),
  ]

  address: Text = "/meetings/{id}"
  lab = Lab { head, ann, bo, cy, ann_id, cy_id, id, address, theory, method, question_ids }
  lab.move_on_to(stage)
  lab
}

pub fn Lab.stage(self) -> Stage { @head.send(Server.meetings.agenda(@id)).stage }

pub fn Lab.move_on_to(self, last: Stage) {
  for stage in Stage.all[Int(@stage()) + 1..Int(last) + 1] {
    @head.send(Server.planning.move_to(@id, stage))
  }
}

// `number` is the question's, from 1.
pub fn Lab.slot(self, round: Round, number: Int) -> Slot {
  Slot { meeting_id: @id, round, question_id: @question_ids[number - 1], version: 1 }
}

// `picks` has a character for each question: a choice's number, ? for "I don't know", or - to skip.
pub fn Lab.answer(self, student: TestClient, round: Round, picks: Str) {
  for i, character in picks.bytes {
    if character == '-' { continue }
    pick: Pick = if character.to_digit(10) is some(id) { :choice(id) } else { :unsure }
    student.send(Server.answers.pick(@slot(round, i + 1), pick))
  }
}

// `place` is the part's, from 0.
pub fn Lab.give_part(self, place: Int, presenter_id: Text) {
  part = @head.send(Server.meetings.agenda(@id)).talks[place].part
  outline = outline_of(part.outline.title, presenter_id)
  _ = @head.send(Server.parts.change(@id, part.id, Edit.of(part.outline, outline)))
}

pub fn Lab.mark_missed(self, name: Str, part_ids: [Text], is_missed: Bool = true) {
  @head.send(Server.attendance.set_missed(@id, id_of(@head, name), part_ids, is_missed))
}

pub fn Lab.set_given(self, part_id: Text, is_given: Bool) {
  @head.send(Server.parts.set_given(@id, part_id, is_given))
}

// With no reason, this restores the question.
pub fn Lab.strike(self, number: Int, reason: Reason?) {
  written = @head.send(Server.questions.list(@id))[number - 1]
  seen = Seen.of(written.struck_for)
  if reason is some(given) {
    @head.send(Server.strikes.strike(@id, written.id, seen, given))
  } else {
    @head.send(Server.strikes.restore(@id, written.id, seen))
  }
}

pub fn Lab.change_question(self, number: Int, entry: Entry) {
  written = @head.send(Server.questions.list(@id))[number - 1]
  _ = @head.send(Server.questions.change(@id, written.id, Edit.of(written.entry, entry)))
}

// ## Meetings whose results were worked out by hand

// The right answers are 1, 2 and 3. Ann presents the first two questions, and Bo the third.
//
//           First   Second   Q1             Q2             Q3
//   ann     2 1 ?   1 2 3    (her own)      (her own)      gained
//   bo      2 2 3   1 3 1    gained         lost           (his own)
//   cy      ? 1 3   1 3 -    gained         stayed wrong   (skipped)
//   di      1 ? 3   1 2 3    stayed right   gained         stayed right
//   early   1 1 1   - - -
//   late    - - -   2 1 3
pub fn played_lab() -> Lab {
  lab = Lab(:first_round)
  ((di, _), (early, _), (late, _)) = (invited("di"), invited("early"), invited("late"))
  students = [copy lab.ann, copy lab.bo, copy lab.cy, di, early, late]
  for i, picks in ["21?", "223", "?13", "1?3", "111", "---"] {
    lab.answer(students[i], :first, picks)
  }

  lab.move_on_to(:second_round)
  for i, picks in ["123", "131", "13-", "123", "---", "213"] {
    lab.answer(students[i], :second, picks)
  }

  lab.move_on_to(:closed)
  lab
}

// Adds a later meeting, at which Ann presents both parts, and takes it to its second round. Cy
// loses one right answer and keeps another.
pub fn play_another(lab: Lab) -> Lab {
  head = lab.head
  id = head.send(Server.planning.add(details_of("Pinning", day: "2027-03-11")))
  question_ids = ["Defects", "Creep"].map(title => {
    part_id = head.send(Server.parts.add(id, outline_of(title, lab.ann_id)))
    head.send(Server.questions.add(id, part_id, entry_of("Why?", 1)))
  })

  later = Lab { ..lab, id, question_ids }
  later.move_on_to(:first_round)
  later.answer(lab.cy, :first, "11")
  later.move_on_to(:second_round)
  later.answer(lab.cy, :second, "21")
  later
}

// This is in its second round. Ann presents Q1 and Q2, and Bo presents Q3. A is always right.
//
//          Q1     Q2     Q3
//   ann    B, A   B, A   B, A
//   bo     B, A   A, B   B, A
//   cy     B, A   B, A   A, A
//   di     B, B   B, B   B, A
pub fn answered_lab(dis_second: Str = "221") -> Lab {
  lab = Lab(:first_round)
  for number in [2, 3] { lab.change_question(number, entry_of("Q{number}", 1)) }
  students = [copy lab.ann, copy lab.bo, copy lab.cy, invited("di").0]
  for i, picks in ["222", "212", "221", "222"] { lab.answer(students[i], :first, picks) }
  lab.move_on_to(:second_round)
  for i, picks in ["111", "121", "111", dis_second] { lab.answer(students[i], :second, picks) }
  lab
}

pub const unmarked =
  "Theory 33 of 6, Method 67 of 3, room 44 of 9, ann 100 of 1, bo 0 of 2, cy 67 of 3, di 33 of 3"

// ## What the server sends

// Each given talk's score and number of answers, the room's, and then each listener's.
pub fn scores(lab: Lab) -> Text {
  room = lab.head.send(Server.overview.of_meeting(lab.id))
  talks = room.reports.map(report => {
    score_text(if report.part_id == lab.theory { "Theory" } else { "Method" }, report.tally)
  })

  listeners = room.listeners.sorted_by(it => it.name).map(it => score_text(it.name, it.gains))
  (talks + [score_text("room", room.tally)] + listeners).join(", ")
}

fn score_text(name: Str, tally: Tally) -> Text {
  points = tally.score() else return "{name} none"
  "{name} {points} of {tally.total()}"
}

// The reply to each query about meetings that these students can make.
pub fn sent_to(lab: Lab, students: [TestClient]) -> List<Text> {
  students
    .flat_map(student => [
      student.post_call(Server.meetings.list()),
      student.post_call(Server.meetings.agenda(lab.id)),
      student.post_call(Server.answers.mine(lab.id)),
      student.post_call(Server.results.mine(lab.id)),
      student.post_call(Server.history.mine()),
    ])
    .map(reply => reply.body)
}

// ## What a head was shown before saying yes

// The questions as they are now, which a head would be asked about before opening.
pub fn seen_asked(head: TestClient, id: Text) -> Seen<Asked> {
  asked = head.send(Server.meetings.agenda(id)).talks.flat_map(talk => talk.questions)
  Seen.of(Asked { versions: asked.map(it => (it.id, it.version)).sorted() })
}

// What the question before closing would list now.
pub fn seen_final(head: TestClient, id: Text) -> Seen<Final> {
  absent = head.send(Server.attendance.list(id)).filter(it => not it.missed.is_empty())
  Seen.of(Final {
    parts: head.send(Server.meetings.agenda(id)).talks.map(talk => talk.part),
    missed: Map.of(absent, it => (it.id, it.missed)),
  })
}

// The meeting as a head's screen would show it now.
pub fn seen_meeting(head: TestClient, id: Text) -> Seen<Summary> {
  agenda = head.send(Server.meetings.agenda(id))
  Seen.of(Summary {
    id,
    title: agenda.details.title,
    stage: agenda.stage,
    parts: agenda.talks.map(talk => talk.part),
    written: head.send(Server.questions.list(id)),
  })
}

// The part at this place, as a head's screen would show it now.
pub fn seen_part(head: TestClient, meeting_id: Str, place: Int) -> Seen<Contents> {
  part = copy head.send(Server.meetings.agenda(meeting_id)).talks[place].part
  written = head.send(Server.questions.list(meeting_id)).filter(it => it.part_id == part.id)
  Seen.of(Contents { part, written })
}

// ## Screens

pub fn sign_in_by_form(tab: BrowserTab, name: Str, password: Str) {
  tab.type("Email", "{name}@example.com")
  tab.type("Password", password)
  tab.click("Sign in")
}

// `number` is the question's, from 1.
pub fn click_choice(tab: BrowserTab, number: Int, text: Str) {
  tab.click(css("[aria-label=Q{number}] label", text: text))
}

// The score, the two ends of the drawing, and the counts of gained, lost, stayed right and stayed
// wrong.
pub fn tally_card(tab: BrowserTab) -> Text {
  tab.texts(css(".tally .score, .tally figcaption strong, .tally dd")).join(", ")
}

// Each row of the table that's shown, with " | " between its cells.
pub fn table_rows(tab: BrowserTab, within: Str = "main") -> List<Text> {
  cells = tab.texts(css("{within} tbody :is(.named > :last-child, td:not(:has(.named)))"))
  cells.chunks(tab.count(css("{within} thead th"))).map(row => row.join(" | "))
}
