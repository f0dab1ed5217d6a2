// Every helper that more than one file of tests uses, apart from `play` in main.tests.
//
// `Server.FILE.NAME(…)` makes the call that the page would. A client's `send` sends it and returns
// the result, or fails as it would on the page. `post_call` returns the whole reply.
import calls { Edit, Seen }
import test_tabs { BrowserTab, css }
import time
import server/scenarios {
  Checkpoint, TestClient, anonymous, as_user, becomes_true, checkpoint, last_as_reply, wait,
}
import ../share/question { Choice, Prompt, Reason, Solution, Wording }
import ../share/stage { Round, Stage }
import ../share/tally { Tally }
import ./account
import ./answers { Slot }
import ./attendance
import ./carrying
import ./history
import ./meeting { Details, Outline, Title }
import ./meetings
import ./overview
import ./parts { ShownBeforeRemoving }
import ./people
import ./planning { ShownBeforeClosing, ShownBeforeDeleting, ShownBeforeOpening }
import ./questions { Entry }
import ./reset
import ./results
import ./roles { Role }
import ./roster
import ./sheet { Pick }
import ./strikes

// ## People

// The settings in `play` add a head, who is `signed_in("head")`.
pub fn signed_in(name: Str) -> TestClient {
  signing_in = Server.account.sign_in("{name}@example.com", "a-password")
  as_user(name).with_login(anonymous().post_call(signing_in))
}

// Returns someone whom the head has invited, and their account's id.
pub fn invited(name: Str, role: Role = :student) -> (TestClient, Text) {
  (head, since) = (signed_in("head"), checkpoint())
  head.send(Server.people.invite(name, "{name}@example.com", role))
  anonymous().send(Server.reset.set_password(mailed_code(name, since), "a-password"))
  (signed_in(name), id_of(head, name))
}

pub fn id_of(head: TestClient, name: Str) -> Text {
  everyone = head.send(Server.people.list())
  copy (everyone.first_where(it => it.email == "{name}@example.com") else panic("not listed")).id
}

// Returns the code in the newest mail to them, which starts with a link that ends in it.
pub fn mailed_code(name: Str, since: Checkpoint) -> Text {
  to_them: Text = "MAIL {name.lower_ascii()}@example.com"
  expect becomes_true(20s, () => not since.outgoing_calls(to_them).is_empty())
  line = copy last_as_reply(since.outgoing_calls(to_them)).body.lines()[0]
  Text(line.cut('#').1 else panic("that's no link"))
}

// ## What a head types

pub fn details_of(title: Title, day: Str = "2027-03-04") -> Details {
  Details {
    title,
    citation: "",
    link: none,
    day: time.Date.parse(day) else panic("that's no date"),
    starts: time.TimeOfDay.of(16, 0, 0) else panic("that's a time"),
    place: "",
  }
}

pub fn outline_of(title: Title, presenter_id: Text?) -> Outline {
  Outline { title, pages: "", presenter_id }
}

// A question with the choices 1, 2 and 3, which read "One", "Two" and "Three".
pub fn entry_of(prompt: Prompt, right: Int) -> Entry {
  choices: List<Choice> = [
    Choice { id: 1, text: "One" },
    Choice { id: 2, text: "Two" },
    Choice { id: 3, text: "Three" },
  ]
  Entry {
    wording: Wording { prompt, choices },
    solution: Solution { choice_id: right, explanation: "" },
  }
}

// ## A lab

// A head and three students, with no meetings yet.
pub data Lab {
  head: TestClient,
  ann: TestClient,
  bo: TestClient,
  cy: TestClient,
  ann_id: Text,
  bo_id: Text,
  cy_id: Text,
}

pub fn Lab.new() -> Lab {
  head = signed_in("head")
  ((ann, ann_id), (bo, bo_id), (cy, cy_id)) = (invited("ann"), invited("bo"), invited("cy"))
  Lab { head, ann, bo, cy, ann_id, bo_id, cy_id }
}

// An empty draft.
pub fn Lab.add_meeting(self, title: Title, day: Str = "2027-03-04") -> TestMeeting {
  id = @head.send(Server.planning.add(details_of(title, day: day)))
  TestMeeting { head: @head, id, address: "/meetings/{id}" }
}

// The meeting that most scenes start from. Ann presents Theory, which has the questions Q1 and Q2,
// and Bo presents Method, which has Q3. The right choice has its question's number.
pub fn Lab.add_vortices(self, stage: Stage) -> TestMeeting {
  var vortices = @add_meeting("Vortices")
  vortices.add_part("Theory", @ann_id, [entry_of("Q1", 1), entry_of("Q2", 2)])
  vortices.add_part("Method", @bo_id, [entry_of("Q3", 3)])
  vortices.move_on_to(stage)
  vortices
}

// A later draft, in which Cy presents Samples, which has Q4.
pub fn Lab.add_draft(self, title: Title, day: Str = "2027-03-11") -> TestMeeting {
  var draft = @add_meeting(title, day: day)
  draft.add_part("Samples", @cy_id, [entry_of("Q4", 3)])
  draft
}

// ## A meeting

// One meeting on the server, and the head who runs it. It only knows of the parts and questions
// that `add_part` and `carry_over` gave it.
pub data TestMeeting {
  head: TestClient,
  id: Text,
  address: Text,
  part_ids: Map<Text, Text> = Map(),  // by title
  question_ids: List<Text> = [],
}

pub fn TestMeeting.part_id(self, title: Str) -> Text {
  @part_ids.get(title) else panic("it has no such part")
}

pub fn TestMeeting.add_part(edit self, title: Title, presenter_id: Text, entries: [Entry]) {
  @part_ids[title] = @head.send(Server.parts.add(@id, outline_of(title, presenter_id)))
  for entry in entries { @question_ids.push(@add_question(title, entry)) }
}

// Returns the new question's id.
pub fn TestMeeting.add_question(self, title: Str, entry: Entry) -> Text {
  @head.send(Server.questions.add(@id, @part_id(title), entry))
}

// The copy's questions come after those that `to` has.
pub fn TestMeeting.carry_over(self, title: Str, edit to: TestMeeting) {
  @head.send(Server.carrying.carry_over(@id, @part_id(title), to.id))
  to.part_ids[title] = @part_id(title)
  to.question_ids = @head.send(Server.questions.list(to.id)).map(it => it.id)
}

pub fn TestMeeting.stage(self) -> Stage { @head.send(Server.meetings.agenda(@id)).stage }

pub fn TestMeeting.move_on_to(self, last: Stage) {
  for stage in Stage.all[Int(@stage()) + 1..Int(last) + 1] {
    @head.send(Server.planning.move_to(@id, stage))
  }
}

// `number` is the question's, from 1.
pub fn TestMeeting.slot(self, round: Round, number: Int) -> Slot {
  Slot { meeting_id: @id, round, question_id: @question_ids[number - 1], version: 1 }
}

// `picks` has a character for each question: a choice's number, ? for "I don't know", or - to skip.
pub fn TestMeeting.answer(self, student: TestClient, round: Round, picks: Str) {
  for i, character in picks.bytes {
    if character == '-' { continue }
    pick: Pick = if character.to_digit(10) is some(id) { :choice(id) } else { :unsure }
    student.send(Server.answers.pick(@slot(round, i + 1), pick))
  }
}

pub fn TestMeeting.give_part(self, title: Title, presenter_id: Text) {
  parts = @head.send(Server.meetings.agenda(@id)).talks.map(talk => talk.part)
  part = parts.first_where(it => it.id == @part_id(title)) else panic("it has been removed")
  change = Edit.of(part.outline, outline_of(title, presenter_id))
  _ = @head.send(Server.parts.change(@id, part.id, change))
}

pub fn TestMeeting.mark_missed(self, name: Str, titles: [Str], is_missed: Bool = true) {
  part_ids = titles.map(title => @part_id(title))
  @head.send(Server.attendance.set_missed(@id, id_of(@head, name), part_ids, is_missed))
}

pub fn TestMeeting.set_given(self, title: Str, is_given: Bool) {
  @head.send(Server.parts.set_given(@id, @part_id(title), is_given))
}

// With no reason, this restores the question.
pub fn TestMeeting.strike(self, number: Int, reason: Reason?) {
  written = @head.send(Server.questions.list(@id))[number - 1]
  seen = Seen.of(written.struck_for)
  if reason is some(given) {
    @head.send(Server.strikes.strike(@id, written.id, seen, given))
  } else {
    @head.send(Server.strikes.restore(@id, written.id, seen))
  }
}

pub fn TestMeeting.change_question(self, number: Int, entry: Entry) {
  written = @head.send(Server.questions.list(@id))[number - 1]
  _ = @head.send(Server.questions.change(@id, written.id, Edit.of(written.entry, entry)))
}

// ## Meetings whose results were worked out by hand

// This has closed. The right answers are 1, 2 and 3. Ann presents Q1 and Q2, and Bo presents Q3.
//
//           First   Second   Q1             Q2             Q3
//   ann     2 1 ?   1 2 3    (her own)      (her own)      gained
//   bo      2 2 3   1 3 1    gained         lost           (his own)
//   cy      ? 1 3   1 3 -    gained         stayed wrong   (skipped)
//   di      1 ? 3   1 2 3    stayed right   gained         stayed right
//   early   1 1 1   - - -
//   late    - - -   2 1 3
pub fn Lab.add_played_vortices(self) -> TestMeeting {
  vortices = @add_vortices(:first_round)
  ((di, _), (early, _), (late, _)) = (invited("di"), invited("early"), invited("late"))
  students = [copy @ann, copy @bo, copy @cy, di, early, late]
  for i, picks in ["21?", "223", "?13", "1?3", "111", "---"] {
    vortices.answer(students[i], :first, picks)
  }

  vortices.move_on_to(:second_round)
  for i, picks in ["123", "131", "13-", "123", "---", "213"] {
    vortices.answer(students[i], :second, picks)
  }

  vortices.move_on_to(:closed)
  vortices
}

// This is in its second round. Ann presents Q1 and Q2, and Bo presents Q3. A is always right.
//
//          Q1     Q2     Q3
//   ann    B, A   B, A   B, A
//   bo     B, A   A, B   B, A
//   cy     B, A   B, A   A, A
//   di     B, B   B, B   B, A
pub fn Lab.add_answered_vortices(self, dis_second: Str = "221") -> TestMeeting {
  vortices = @add_vortices(:first_round)
  for number in [2, 3] { vortices.change_question(number, entry_of("Q{number}", 1)) }
  students = [copy @ann, copy @bo, copy @cy, invited("di").0]
  for i, picks in ["222", "212", "221", "222"] { vortices.answer(students[i], :first, picks) }
  vortices.move_on_to(:second_round)
  for i, picks in ["111", "121", "111", dis_second] { vortices.answer(students[i], :second, picks) }
  vortices
}

// That meeting's `scores`, if nothing is marked.
pub const unmarked =
  "Theory 33 of 6, Method 67 of 3, room 44 of 9, ann 100 of 1, bo 0 of 2, cy 67 of 3, di 33 of 3"

// The same, if Di missed Theory.
pub const without_di_on_theory =
  "Theory 50 of 4, Method 67 of 3, room 57 of 7, ann 100 of 1, bo 0 of 2, cy 67 of 3, di 100 of 1"

// A later meeting in its second round, at which Ann presents both parts. Cy loses one right answer
// and keeps another.
pub fn Lab.add_answered_pinning(self) -> TestMeeting {
  var pinning = @add_meeting("Pinning", day: "2027-03-11")
  pinning.add_part("Defects", @ann_id, [entry_of("Why?", 1)])
  pinning.add_part("Creep", @ann_id, [entry_of("Why?", 1)])
  pinning.move_on_to(:first_round)
  pinning.answer(@cy, :first, "11")
  pinning.move_on_to(:second_round)
  pinning.answer(@cy, :second, "21")
  pinning
}

// ## What the server sends

// Each given talk's score and number of answers, the room's, and then each listener's.
pub fn scores(meeting: TestMeeting) -> Text {
  room = meeting.head.send(Server.overview.of_meeting(meeting.id))
  agenda = meeting.head.send(Server.meetings.agenda(meeting.id))
  titles = Map.of(agenda.talks, talk => (talk.part.id, talk.part.outline.title))
  talks = room.reports.map(report => {
    score_text(titles.get(report.part_id) else panic("it has no such part"), report.tally)
  })

  listeners = room.listeners.sorted_by(it => it.name).map(it => score_text(it.name, it.gains))
  (talks + [score_text("room", room.tally)] + listeners).join(", ")
}

fn score_text(name: Str, tally: Tally) -> Text {
  points = tally.score() else return "{name} none"
  "{name} {points} of {tally.total()}"
}

// Each student on the roster, with how many of the first round's questions they've answered.
pub fn first_round_roster(meeting: TestMeeting) -> List<Text> {
  rows = meeting.head.send(Server.roster.progress(meeting.id))
  rows.map(row => "{row.name} {row.first} of {row.asked_first}").sorted()
}

// This student's pick on each question, in order.
pub fn saved_picks(meeting: TestMeeting, student: TestClient, round: Round) -> List<Pick?> {
  mine = student.send(Server.answers.mine(meeting.id))
  questions =
    student.send(Server.meetings.agenda(meeting.id)).talks.flat_map(talk => talk.questions)
  questions.map(
    question => (if round is :first { mine.first } else { mine.second }).by_question.get(
      question.id
    )
  )
}

// The reply to each query about meetings that these students can make.
pub fn sent_to(meeting: TestMeeting, students: [TestClient]) -> List<Text> {
  students
    .flat_map(student => [
      student.post_call(Server.meetings.list()),
      student.post_call(Server.meetings.agenda(meeting.id)),
      student.post_call(Server.answers.mine(meeting.id)),
      student.post_call(Server.results.mine(meeting.id)),
      student.post_call(Server.history.mine()),
    ])
    .map(reply => reply.body)
}

// ## What a head was shown before saying yes

// The questions as they are now, which a head would be asked about before opening.
pub fn seen_before_opening(head: TestClient, id: Text) -> Seen<ShownBeforeOpening> {
  asked = head.send(Server.meetings.agenda(id)).talks.flat_map(talk => talk.questions)
  Seen.of(ShownBeforeOpening { versions: asked.map(it => (it.id, it.version)).sorted() })
}

// What the question before closing would list now.
pub fn seen_before_closing(head: TestClient, id: Text) -> Seen<ShownBeforeClosing> {
  absent = head.send(Server.attendance.list(id)).filter(it => not it.missed.is_empty())
  Seen.of(ShownBeforeClosing {
    parts: head.send(Server.meetings.agenda(id)).talks.map(talk => talk.part),
    missed: Map.of(absent, it => (it.id, it.missed)),
  })
}

// The meeting as a head's screen would show it now.
pub fn seen_before_deleting(head: TestClient, id: Text) -> Seen<ShownBeforeDeleting> {
  agenda = head.send(Server.meetings.agenda(id))
  Seen.of(ShownBeforeDeleting {
    id,
    title: agenda.details.title,
    stage: agenda.stage,
    parts: agenda.talks.map(talk => talk.part),
    written: head.send(Server.questions.list(id)),
  })
}

// The part at this place, as a head's screen would show it now.
pub fn seen_before_removing(
  head: TestClient,
  meeting_id: Str,
  place: Int,
) -> Seen<ShownBeforeRemoving> {
  part = copy head.send(Server.meetings.agenda(meeting_id)).talks[place].part
  written = head.send(Server.questions.list(meeting_id)).filter(it => it.part_id == part.id)
  Seen.of(ShownBeforeRemoving { part, written })
}

// ## Screens

pub fn sign_in_by_form(tab: BrowserTab, name: Str, password: Str) {
  tab.type("Email", "{name}@example.com")
  tab.type("Password", password)
  tab.click("Sign in")
}

// `number` is the question's, from 1.
pub fn click_choice(tab: BrowserTab, number: Int, text: Str) {
  tab.click(css("[aria-label=Q{number}] label", text: text))
}

// The score, the two ends of the drawing, and the counts of gained, lost, stayed right and stayed
// wrong.
pub fn tally_card(tab: BrowserTab) -> Text {
  tab.texts(css(".tally .score, .tally figcaption strong, .tally dd")).join(", ")
}

// Each row of the table that's shown, with " | " between its cells.
pub fn table_rows(tab: BrowserTab, within: Str = "main") -> List<Text> {
  cells = tab.texts(css("{within} tbody :is(.named > :last-child, td:not(:has(.named)))"))
  cells.chunks(tab.count(css("{within} thead th"))).map(row => row.join(" | "))
}

// When something changes, for a head who is being asked a question.
type Timing =
  | unheard     // just before their yes, so that their page hasn't heard of it
  | heard       // well before their yes
  | on_its_way  // after their yes, which is held up
  | resent      // the same, for so long that their page sends it again

// Presses `yes` on the question that's open, and makes the change behind it. This tries each
// timing.
pub fn say_yes_despite(tab: BrowserTab, yes: Str, make_change: fn()) {
  timing = each(Timing.all)
  is_yes_first = timing is :on_its_way | :resent
  if is_yes_first {
    tab.set_network(:late_request(if timing is :resent { 5s } else { 1s }))
    tab.click(yes)
  }

  make_change()
  if timing is not :unheard { wait(15s) }
  if not is_yes_first { tab.click(yes) }
}
