// Who may see and do what. Queries and mutations get their rows from these functions, and don't
// test the user themselves. An export that only a head may use says so by taking `Staff`.
import calls
import server/backend { Staff, Tx, User }
import server/members { Member }
import server/private_rows
import ./scoring { Student }
import ./sheet { Sheet }
import ../share/stage { Round }
import ./meeting { Meeting }
import ../share/question { Key, Question }
import ./roles
import ./state { State }

const no_such_meeting = "There's no such meeting. It may have been deleted."

fn is_head(user: User) -> Bool { roles.with_rank(user.role) is :head }

// ## Meetings

// The meetings that this user may see, with their ids.
pub fn meetings(db: State, user: User) -> List<(Text, Meeting)> {
  db.meetings.all().to_list().filter(((_, saved)) => may_see(user, saved))
}

pub fn meeting(db: State, user: User, id: Str) -> Meeting {
  if db.meetings.get(id) is some(saved) and may_see(user, saved) { return saved }
  fail calls.not_found(no_such_meeting)
}

fn may_see(user: User, saved: Meeting) -> Bool { saved.stage is not :draft or is_head(user) }

// Any head may run any meeting.
pub fn meeting_to_run(db: State, _head: Staff, id: Str) -> Meeting {
  db.meetings.get(id) else fail calls.not_found(no_such_meeting)
}

// Returns why this user may not answer, or none if they may while a round is open.
pub fn answering_refusal(user: User, saved: Meeting) -> Str? {
  if is_head(user) { return "A head can read the key, so doesn't answer." }
  if saved.sitting_out.has(user.id) {
    return "You could read this meeting's key as a head, so you're sitting it out."
  }

  none
}

pub fn meeting_to_answer(db: State, user: User, id: Str) -> Meeting {
  saved = meeting(db, user, id)
  if answering_refusal(user, saved) is some(reason) { fail calls.forbidden(reason) }
  saved
}

// Nobody sees a result before this, not even a head, whose screen may be on the projector.
pub fn closed_meeting(db: State, user: User, id: Str) -> Meeting {
  saved = meeting(db, user, id)
  if saved.stage is not :closed {
    fail calls.forbidden("Results come out when the second round closes.")
  }

  saved
}

pub fn closed_meetings(db: State, user: User) -> List<(Text, Meeting)> {
  meetings(db, user).filter(((_, saved)) => saved.stage is :closed)
}

// ## Answers

pub fn own_answers(db: State, user: User, meeting_id: Str) -> Student {
  Student {
    id: user.id,
    first: own_sheet(db, user, meeting_id, :first),
    second: own_sheet(db, user, meeting_id, :second),
  }
}

pub fn own_sheet(db: State, user: User, meeting_id: Str, round: Round) -> Sheet {
  sheet_of(db, user.id, meeting_id, round)
}

// The answers of everyone who gave any, to work out results from. They aren't for sending to a
// page.
pub fn everyones_answers(db: State, user: User, meeting_id: Str) -> List<Student> {
  claim if succeeds { db.meetings.row(meeting_id)?.stage == :closed }

  _ = closed_meeting(db, user, meeting_id)
  var ids = Set<Text>()
  for round in Round.all {
    for key in db.sheets(round).all().under(meeting_id).keys() { ids.add(key.1) }
  }

  var students = List<Student>()
  for id in ids {
    first = sheet_of(db, id, meeting_id, :first)
    students.push(Student { id, first, second: sheet_of(db, id, meeting_id, :second) })
  }

  students
}

// A head may see how many of `questions` a student has answered, but not how.
pub fn count_answered(
  db: State,
  _head: Staff,
  meeting_id: Str,
  round: Round,
  student_id: Str,
  questions: [Question],
) -> Size {
  sheet_of(db, student_id, meeting_id, round).count_answered(questions)
}

fn sheet_of(db: State, student_id: Str, meeting_id: Str, round: Round) -> Sheet {
  stored = db.sheets(round).get((meeting_id, student_id)) else return Sheet {}
  stored.read(private_rows.read_as(student_id)) else panic("a sheet is saved under its owner")
}

// ## The key

pub fn key(db: State, user: User, meeting_id: Str) -> Key {
  claim if succeeds {
    user.role >= roles.Role.head.rank() or db.meetings.row(meeting_id)?.stage == :closed
  }

  if not is_head(user) { _ = closed_meeting(db, user, meeting_id) }
  stored = db.keys.get(meeting_id) else return Key {}
  stored.read(private_rows.read_as(meeting_id)) else panic("a key is saved under its owner")
}

// ## Presenters

// Someone who has been invited counts, so a head can plan a meeting before they've signed in.
pub fn is_current_student(member: Member) -> Bool {
  roles.with_rank(member.role) is :student and not member.disabled
}

pub fn check_may_present(tx: Tx, presenter_id: Text?) {
  id = presenter_id else return
  if tx.members.get(id) is some(member) and is_current_student(member) { return }
  fail calls.invalid("Only a student who is in the lab can present a part.")
}
