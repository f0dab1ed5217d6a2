// Proves that a student learns nothing about a meeting's key and strikes, or about others' answers
// and missed talks, before it closes: swapping one for any other changes nothing that they're sent.
// Nothing calls this code.
part private_results
part withheld_key

import calls { CallError, Edit }
import error
import server/backend { Tx, User }
import server/private_rows { Private }
import ../share/question { Key, Question }
import ../share/stage { Round }
import ../share/tally { Change }
import ./account { Me, UserName }
import ./answers { MyAnswers, Slot }
import ./figures
import ./history { MeetingResult }
import ./meeting { Meeting, Part }
import ./meetings { Agenda, Listing }
import ./reports { PartReport, QuestionReport }
import ./results { MyResults }
import ./roles { Role }
import ./scoring { Student, counts, counts_as }
import ./sheet { Pick, Sheet }
import ./state { Absence, Sheets, State }

// Every call that a student can make, other than to sign in or out or to set a password. A test
// fails until a new one has a case here.
pub type Call =
  | me
  | rename(Edit<UserName>)
  | list
  | agenda(Text)
  | answers(Text)
  | pick(slot: Slot, pick: Pick)
  | results(Text)
  | history

// A refusal could give the key away too, so it's compared like any other reply.
type Reply =
  | me(Me)
  | renamed(UserName)
  | list(List<Listing>)
  | agenda(Agenda)
  | answers(MyAnswers)
  | picked
  | results(MyResults)
  | history(List<MeetingResult>)
  | refused(CallError)
  | failed(error.Error)

fn reply_to(db: State, tx: Tx, user: User, call: Call) -> Reply {
  match call {
    :me => :me(account.me(user, db))
    :rename(name) => {
      var draft = copy db

      // allow(lost-edit): only the reply is compared.
      :renamed(account.rename(user, edit draft, name))
    }
    :list => :list(meetings.list(user, db))
    :agenda(id) => :agenda(meetings.agenda(user, db, id))
    :answers(id) => :answers(answers.mine(user, db, id))
    :pick(slot, pick) => {
      var draft = copy db, draft_tx = copy tx

      // allow(lost-edit): only the reply is compared.
      answers.pick(user, edit draft, edit draft_tx, slot, pick)
      :picked
    }
    :results(id) => :results(results.mine(user, db, id))
    :history => :history(history.mine(user, db))
  }
}

fn outcome_of(db: State, tx: Tx, user: User, call: Call) -> Reply {
  reply_to(db, tx, user, call) catch failure {
    match failure {
      CallError(refusal) => :refused(refusal)
      error.Error(fault) => :failed(fault)
    }
  }
}

// This doesn't ask access.stet, or a mistake there would change the rule along with the code.
fn is_secret(db: State, user: User, meeting_id: Str) -> Bool {
  user.role < Role.head.rank() and db.meetings.get(meeting_id)?.stage != :closed
}

// ## The key

// Once a meeting has closed, its key only shows in results, which withheld_key.stet covers.
pub fn key_changes_no_reply(
  edit db: State,
  tx: Tx,
  user: User,
  call: Call,
  meeting_id: Text,
  other: Private<Key>,
) -> ProofOnly<Bool> fails nothing {
  claim result

  if call is :history or user.role >= Role.head.rank() { return proof_only(true) }
  if call is :results(_) and not is_secret(db, user, meeting_id) { return proof_only(true) }
  before = outcome_of(db, tx, user, call)
  db.keys.put(meeting_id, other)
  after = outcome_of(db, tx, user, call)
  proof_only(identical(before, after))
}

// The one call that's left out above, since together they're too long a search for the prover.
pub fn key_changes_no_history(
  edit db: State,
  tx: Tx,
  user: User,
  meeting_id: Text,
  other: Private<Key>,
) -> ProofOnly<Bool> fails nothing {
  claim result

  if not is_secret(db, user, meeting_id) { return proof_only(true) }
  before = outcome_of(db, tx, user, :history)
  db.keys.put(meeting_id, other)
  after = outcome_of(db, tx, user, :history)
  proof_only(identical(before, after))
}

// ## Others' answers and missed talks

// What's saved about one student at one meeting.
pub type Row = first(Private<Sheet>) | second(Private<Sheet>) | absence(Private<Absence>)

// Whether someone else has answered, and how, and which talks they missed, makes no difference
// until that meeting closes. After that it only shows in results, which private_results.stet
// covers. `place` is a meeting's id and a student's, and needn't have had a row.
pub fn answers_change_no_reply(
  edit db: State,
  tx: Tx,
  user: User,
  call: Call,
  place: (Text, Text),
  other: Row,
) -> ProofOnly<Bool> fails nothing {
  claim result

  if place.1 == user.id or user.role >= Role.head.rank() { return proof_only(true) }
  if call is :results(_) | :history and not is_secret(db, user, place.0) { return proof_only(true) }

  // The prover only manages one call at a time.
  match call {
    :me => is_unchanged(edit db, tx, user, :me, place, other)
    :rename(name) => is_unchanged(edit db, tx, user, :rename(name), place, other)
    :list => is_unchanged(edit db, tx, user, :list, place, other)
    :agenda(id) => is_unchanged(edit db, tx, user, :agenda(id), place, other)
    :answers(id) => is_unchanged(edit db, tx, user, :answers(id), place, other)
    :pick(slot, pick) => is_unchanged(edit db, tx, user, :pick(slot, pick), place, other)
    :results(id) => is_unchanged(edit db, tx, user, :results(id), place, other)
    :history => is_unchanged(edit db, tx, user, :history, place, other)
  }
}

fn is_unchanged(
  edit db: State,
  tx: Tx,
  user: User,
  call: Call,
  place: (Text, Text),
  other: Row,
) -> ProofOnly<Bool> fails nothing {
  before = outcome_of(db, tx, user, call)
  replace_row(edit db, place, other)
  after = outcome_of(db, tx, user, call)
  proof_only(identical(before, after))
}

fn replace_row(edit db: State, place: (Text, Text), other: Row) {
  claim identical(db, State {
    ..old db,
    first_answers: db.first_answers,
    second_answers: db.second_answers,
    absences: db.absences,
  })

  claim every key: (Text, Text) {
    key == place
      or (identical(db.first_answers.row(key), (old db).first_answers.row(key))
        and identical(db.second_answers.row(key), (old db).second_answers.row(key))
        and identical(db.absences.row(key), (old db).absences.row(key)))
  }

  claim every key: (Text, Text) {
    every at: Round {
      key == place
        or identical(db.saved_sheet(key.0, key.1, at), (old db).saved_sheet(key.0, key.1, at))
    }
  }

  claim every key: (Text, Text) {
    key == place or identical(db.saved_absence(key.0, key.1), (old db).saved_absence(key.0, key.1))
  }

  claim every id: Text {
    id == place.0 or identical(db.saved_students(id), (old db).saved_students(id))
  } by {
    if id != place.0 {
      same_sheets(db.first_answers, (old db).first_answers, id)
      same_sheets(db.second_answers, (old db).second_answers, id)
    }
  }

  match other {
    :first(sheet) => db.first_answers.put(place, sheet)
    :second(sheet) => db.second_answers.put(place, sheet)
    :absence(absence) => db.absences.put(place, absence)
  }
}

// Two tables list the same sheets at a meeting, if the same students have one there.
proof fn same_sheets(a: Sheets, b: Sheets, id: Text) {
  require every key: (Text, Text) { key.0 != id or (a.row(key) is none) == (b.row(key) is none) }
  claim identical(state.keys_at(a, id), state.keys_at(b, id))

  same_members_sorted(state.keys_at(a, id), state.keys_at(b, id), (x, y) => x < y)
}
