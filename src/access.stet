// Who may see and do what. Queries and mutations get their rows from these functions, and don't
// test the user themselves. An export that only a head may use says so by taking `Staff`.
import calls
import server/backend { Staff, Tx, User }
import server/members { Member, Members }
import server/private_rows
import ../share/question { Key, Question }
import ../share/stage { Round }
import ./finished { Finished }
import ./meeting { Meeting }
import ./roles
import ./scoring { Student }
import ./sheet { Sheet }
import ./state { Sheets, State }

const no_such_meeting = "There's no such meeting. It may have been deleted."
const heads_dont_answer = "A head can read the key, so doesn't answer."

fn is_head(user: User) -> Bool { roles.with_rank(user.role) is :head }

// ## Meetings

// The meetings that this user may see, with their ids.
pub fn meetings(db: State, user: User) -> List<(Text, Meeting)> {
  db.meetings.all().to_list().filter(((_, saved)) => may_see(user, saved))
}

pub fn meeting(db: State, user: User, id: Str) -> Meeting {
  if db.meetings.get(id) is some(saved) and may_see(user, saved) { return saved }
  fail calls.not_found(no_such_meeting)
}

fn may_see(user: User, saved: Meeting) -> Bool { saved.stage is not :draft or is_head(user) }

// Any head may run any meeting.
pub fn meeting_to_run(db: State, _head: Staff, id: Str) -> Meeting {
  db.meetings.get(id) else fail calls.not_found(no_such_meeting)
}

// Returns why this user may not answer, or none if they may while a round is open.
pub fn answering_refusal(user: User, saved: Meeting) -> Str? {
  if is_head(user) { return heads_dont_answer }
  if saved.sitting_out.has(user.id) {
    return "You could read this meeting's key as a head, so you're sitting it out."
  }

  none
}

pub fn meeting_to_answer(db: State, tx: Tx, user: User, id: Str) -> Meeting {
  saved = meeting(db, user, id)

  // `user` has the role that the request began with, and its body may have come much later.
  if tx.members.get(user.id) is some(member) and roles.with_rank(member.role) is :head {
    fail calls.forbidden(heads_dont_answer)
  }

  if answering_refusal(user, saved) is some(reason) { fail calls.forbidden(reason) }
  saved
}

// ## Answers

pub fn own_sheet(db: State, user: User, meeting_id: Str, round: Round) -> Sheet {
  claim identical(result, db.saved_sheet(meeting_id, user.id, round))

  sheet_of(db, user.id, meeting_id, round)
}

pub fn own_answers(db: State, user: User, meeting_id: Str) -> Student {
  claim identical(result, db.saved_student(meeting_id, user.id))

  Student {
    id: user.id,
    first: own_sheet(db, user, meeting_id, :first),
    second: own_sheet(db, user, meeting_id, :second),
    missed: own_missed(db, user, meeting_id),
  }
}

// A head may see how many of `questions` a student has answered, but not how.
pub fn count_answered(
  db: State,
  _head: Staff,
  meeting_id: Str,
  round: Round,
  student_id: Str,
  questions: [Question],
) -> Size {
  sheet_of(db, student_id, meeting_id, round).count_answered(questions)
}

fn sheet_of(db: State, student_id: Str, meeting_id: Str, round: Round) -> Sheet {
  claim identical(result, db.saved_sheet(meeting_id, student_id, round))

  stored = db.sheets(round).get((meeting_id, student_id)) else return Sheet {}
  stored.read(private_rows.read_as(student_id)) else panic("a sheet is saved under its owner")
}

// ## Missed talks
// These return the ids of the parts that someone is marked as having missed.

pub fn own_missed(db: State, user: User, meeting_id: Str) -> List<Text> {
  claim identical(result, db.saved_absence(meeting_id, user.id).part_ids)

  missed_of(db, user.id, meeting_id)
}

pub fn missed_by(db: State, _head: Staff, meeting_id: Str, student_id: Str) -> List<Text> {
  claim identical(result, db.saved_absence(meeting_id, student_id).part_ids)

  missed_of(db, student_id, meeting_id)
}

fn missed_of(db: State, student_id: Str, meeting_id: Str) -> List<Text> {
  claim identical(result, db.saved_absence(meeting_id, student_id).part_ids)

  stored = db.absences.get((meeting_id, student_id)) else return []
  stored.read(private_rows.read_as(student_id))?.part_ids
    else panic("an absence is saved under its student")
}

// Someone who has since left or been made a head may still have answers that count, or a talk.
pub fn may_be_marked(db: State, meeting_id: Str, saved: Meeting, member: Member) -> Bool {
  is_current_student(member)
    or saved.parts.any(part => part.is_presented_by(member.id))
    or db.first_answers.has((meeting_id, member.id))
    or db.absences.has((meeting_id, member.id))
}

// ## The key

pub fn key(db: State, _head: Staff, meeting_id: Str) -> Key { key_of(db, meeting_id) }

fn key_of(db: State, meeting_id: Str) -> Key {
  stored = db.keys.get(meeting_id) else return Key {}
  stored.read(private_rows.read_as(meeting_id)) else panic("a key is saved under its owner")
}

// ## Results
// Nobody sees a result before the meeting closes, not even a head, whose screen may be projected.

// This is a student's only way to a key, and anyone's only way to what others answered.
pub fn if_finished(db: State, id: Str) -> Finished? {
  claim (result is not none) == (db.meetings.row(id)?.stage == :closed)
  claim if result is some(found) { found.id == id and found.is_read_from(db) }

  saved = try db.meetings.get(id)
  if saved.stage is not :closed { return none }
  Finished { id, meeting: saved, key: key_of(db, id), students: everyones_answers(db, id) }
}

pub fn finished(db: State, user: User, id: Str) -> Finished {
  _ = meeting(db, user, id)
  if_finished(db, id) else fail calls.forbidden("Results come out when the second round closes.")
}

pub fn all_finished(db: State) -> List<Finished> {
  claim every found in result { found.is_read_from(db) and found.meeting.stage is :closed }
  claim result.map(found => found.id) == db.closed_ids()

  ids = db.meetings.all().keys()
  var closed = List<Finished>()
  for done, id in ids {
    invariant closed.map(found => found.id)
      == ids[..done].filter(it => db.meetings.row(it)?.stage == :closed)

    if if_finished(db, id) is some(found) { closed.push(found) }
  }

  closed
}

fn everyones_answers(db: State, meeting_id: Str) -> List<Student> {
  claim identical(result, db.saved_students(meeting_id))

  in_first = keys_under(db.first_answers, meeting_id)
  only_in_second = keys_under(db.second_answers, meeting_id).filter(key => not in_first.has(key))
  (in_first + only_in_second).map(((_, id)) => Student {
    id,
    first: sheet_of(db, id, meeting_id, :first),
    second: sheet_of(db, id, meeting_id, :second),
    missed: missed_of(db, id, meeting_id),
  })
}

fn keys_under(sheets: Sheets, meeting_id: Str) -> List<(Text, Text)> {
  claim identical(result, state.keys_at(sheets, meeting_id))

  keys = sheets.keys_in(:under(meeting_id))
  proof same_members_sorted(keys, state.keys_at(sheets, meeting_id), (a, b) => a < b)
  keys
}

// ## Presenters

// Someone who has been invited counts, so a head can plan a meeting before they've signed in.
pub fn is_current_student(member: Member) -> Bool {
  roles.with_rank(member.role) is :student and not member.disabled
}

pub fn may_present(everyone: Members, id: Str) -> Bool {
  everyone.get(id) is some(member) and is_current_student(member)
}

pub fn check_may_present(tx: Tx, presenter_id: Text?) {
  id = presenter_id else return
  if may_present(tx.members, id) { return }
  fail calls.invalid("Only a student who is in the lab can present a part.")
}
