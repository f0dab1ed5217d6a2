// What each figure has to be, in terms of the saved rows. The queries claim that they send these.
// Nothing here calls the code that gathers or counts the answers, so one slip can't change both.
import ../share/question { Key, Question, Strike }
import ../share/tally { Change, Tally }
import ./meeting { Meeting, Part }
import ./scoring { Student, counts_as }
import ./state { State }

pub spec fn asked_on(saved: Meeting, part: Part) -> [Question] {
  saved.questions.filter(question => question.part_id == part.id)
}

pub spec fn given(saved: Meeting) -> [Part] { saved.parts.filter(part => part.is_given) }

pub spec fn given_by(saved: Meeting, user_id: Str) -> [Part] {
  saved.parts.filter(part => part.is_given and part.outline.presenter_id == user_id)
}

// How many listeners' answers on this part made this change.
pub spec fn of_talk(db: State, id: Str, saved: Meeting, part: Part, change: Change) -> Int {
  asked_on(saved, part).sum(question => {
    db.saved_students(id)
      .count(student => counts_as(student, part, question, db.saved_key(id), change))
  })
}

// How many of this student's answers as a listener made this change.
pub spec fn of_listener(student: Student, saved: Meeting, key: Key, change: Change) -> Int {
  saved.parts.sum(part => of_listener_on(student, saved, part, key, change))
}

pub spec fn of_listener_on(
  student: Student,
  saved: Meeting,
  part: Part,
  key: Key,
  change: Change,
) -> Int {
  asked_on(saved, part).count(question => counts_as(student, part, question, key, change))
}

// Whether any of this student's answers counted when the meeting closed.
pub spec fn was_listener(student: Student, saved: Meeting, key: Key) -> Bool {
  saved.parts.any(part => {
    asked_on(saved, part)
      .any(it => not state.struck_at_closing(key, it) and scoring.heard(student, part, it))
  })
}

// Whether `tally` is this student's gains at the meeting `id`.
pub spec fn is_gains(tally: Tally, db: State, id: Str, student_id: Text) -> Bool {
  db.meetings.row(id) is some(saved) and every change: Change {
    tally.count(change)
      == of_listener(db.saved_student(id, student_id), saved, db.saved_key(id), change)
  }
}

// Whether `tally` is the result of this part's presenter.
pub spec fn is_talk_result(tally: Tally, db: State, id: Str, part: Part) -> Bool {
  db.meetings.row(id) is some(saved)
    and every change: Change { tally.count(change) == of_talk(db, id, saved, part, change) }
}

// The choice that was right at closing, if another is right now.
pub spec fn correction(key: Key, question: Question) -> Int? {
  then = state.right_at_closing(key, question)
  if then == key.solutions.get(question.id)?.choice_id { none } else { then }
}

pub spec fn strike(key: Key, question: Question) -> Strike? {
  was_struck = state.struck_at_closing(key, question)
  if key.struck.get(question.id) is some(reason) {
    if was_struck { :struck(reason) } else { :struck_after_closing(reason) }
  } else {
    if was_struck { :restored_after_closing } else { none }
  }
}

pub spec fn is_corrected(key: Key, question: Question) -> Bool {
  correction(key, question) is not none
    or strike(key, question) is some(:struck_after_closing(_) | :restored_after_closing)
}

pub spec fn count_corrected(saved: Meeting, key: Key) -> Int {
  given(saved).sum(part => asked_on(saved, part).count(it => is_corrected(key, it)))
}

// Whether `count` of the given talks' questions have been corrected since closing.
pub spec fn is_count_corrected(count: Int, db: State, id: Str) -> Bool {
  db.meetings.row(id) is some(saved) and count == count_corrected(saved, db.saved_key(id))
}

// No figure moves after closing unless its question is counted as corrected. `at_closing` is the
// key as it was then, and `State.rules` keeps the first two conditions true of every later one.
pub proof fn changes_are_told(
  student: Student,
  part: Part,
  question: Question,
  at_closing: Key,
  now: Key,
) {
  require state.right_at_closing(now, question) == at_closing.solutions.get(question.id)?.choice_id
  require state.struck_at_closing(now, question) == at_closing.struck.has(question.id)
  require now.solutions.has(question.id), not is_corrected(now, question)
  claim scoring.counts(student, part, question, now)
    == scoring.counts(student, part, question, at_closing)
  claim every change: Change {
    counts_as(student, part, question, now, change)
      == counts_as(student, part, question, at_closing, change)
  }
}
