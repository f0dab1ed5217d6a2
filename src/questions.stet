// Writing the questions and their key.
import calls { Edit, Seen }
import server/backend { Staff, Tx }
import server/private_rows { Private }
import ../share/question { Question, Reason, Solution, Wording }
import ./access
import ./meeting { Meeting }
import ./state { State }

// What a head types for one question.
pub data Entry { wording: Wording, solution: Solution }
  where wording.has_choice(solution.choice_id), "Mark the right answer."

pub data Written { key id: Text, part_id: Text, entry: Entry, struck_for: Reason? }

fn written(question: Question, key: question.Key) -> Written {
  entry = Entry { wording: question.wording, solution: key.solution_to(question) }
  Written {
    id: question.id,
    part_id: question.part_id,
    entry,
    struck_for: key.struck.get(question.id),
  }
}

export query list(head: Staff, db: State, meeting_id: Text) -> List<Written> {
  saved = access.meeting_to_run(db, head, meeting_id)
  key = access.key(db, head, meeting_id)
  saved.questions.map(question => written(question, key))
}

export mutation add(
  head: Staff,
  edit db: State,
  edit tx: Tx,
  meeting_id: Text,
  part_id: Text,
  entry: Entry,
) -> Text {
  spec was = old db
  claim if succeeds and was.meetings.row(meeting_id) is some(earlier) {
    asked = Question { id: result, part_id, wording: entry.wording, version: 1 }
    saves_questions(was, db, meeting_id, earlier.questions + [asked])
  }

  claim if succeeds { saves_solution(was, db, meeting_id, result, entry.solution) }

  var saved = access.meeting_to_run(db, head, meeting_id)
  saved.check_not_opened("no question can be added")
  _ = saved.place_of_part(part_id)
  id = tx.new_id()

  // A proof doesn't know that the id is new.
  if saved.questions.any(question => question.id == id) { panic("an id is never given twice") }
  spec before = saved
  saved.questions.push(Question { id, part_id, wording: entry.wording })
  prove if before.is_well_divided() { state.numbers_wordings(before, saved) }
  db.meetings.put(meeting_id, saved)
  set_solution(edit db, head, meeting_id, id, entry.solution)
  id
}

export mutation change(
  head: Staff,
  edit db: State,
  meeting_id: Text,
  id: Text,
  change: Edit<Entry>,
) -> Entry {
  spec was = old db
  claim if succeeds
      and was.meetings.row(meeting_id) is some(earlier)
      and earlier.is_well_divided() {
    saves_questions(was, db, meeting_id, with_wording(earlier.questions, id, result.wording))
  }

  claim if succeeds { saves_solution(was, db, meeting_id, id, result.solution) }
  claim if succeeds {
    keeps_right_at_closing(was, db, meeting_id) and keeps_strikes(was, db, meeting_id)
  }

  claim every stored: Entry {
    if succeeds and change.over(stored) returns typed { result == typed }
  }

  var saved = access.meeting_to_run(db, head, meeting_id)
  at = saved.place_of_question(id)
  key = access.key(db, head, meeting_id)
  entry = change.over(written(saved.questions[at], key).entry)

  // A correction to the key leaves the meeting's row alone, so students can't tell that it was
  // made.
  if entry.wording != saved.questions[at].wording {
    saved.check_not_opened("only the right answer and its explanation can change")
    saved.questions[at].wording = entry.wording
    saved.questions[at].version += 1
    db.meetings.put(meeting_id, saved)
  }

  set_solution(edit db, head, meeting_id, id, entry.solution)
  entry
}

export mutation remove(head: Staff, edit db: State, meeting_id: Text, seen: Seen<Written>) {
  var saved = access.meeting_to_run(db, head, meeting_id)
  saved.check_not_opened("no question can be removed")
  removed = saved.questions.remove(saved.place_of_question(seen.value.id))
  seen.check_unchanged(written(removed, access.key(db, head, meeting_id)))
  db.meetings.put(meeting_id, saved)
  set_solution(edit db, head, meeting_id, removed.id, none)
}

// Passing none removes the solution.
pub fn set_solution(edit db: State, head: Staff, meeting_id: Str, id: Str, solution: Solution?) {
  claim identical(db, State { ..old db, keys: db.keys })
    and db.keys.differs_only_at(old db.keys, meeting_id)
  claim db.keys.row(meeting_id)?.owner == meeting_id
  claim keeps_right_at_closing(old db, db, meeting_id) and keeps_strikes(old db, db, meeting_id)
  claim every other: Text {
    db.saved_solution(meeting_id, other)
      == if other == id { solution } else { (old db).saved_solution(meeting_id, other) }
  }

  var key = access.key(db, head, meeting_id)
  if db.meetings.get(meeting_id)?.stage == :closed
      and not key.at_closing.has(id)
      and key.solutions.get(id) is some(earlier) {
    key.at_closing[id] = earlier.choice_id
  }

  if solution is some(given) {
    key.solutions[id] = given
  } else {
    _ = key.solutions.swap_remove(id)
  }

  db.keys.put(meeting_id, Private(meeting_id, key))
}

// ## What writing a question has to save
// secrecy.stet proves that the saved key reaches no student. These say that a solution is saved
// there and nowhere else, so that what students can read doesn't hint at it.

spec fn saves_questions(was: State, db: State, meeting_id: Str, questions: [Question]) -> Bool {
  identical(db, State { ..was, meetings: db.meetings, keys: db.keys })
    and db.meetings.differs_only_at(was.meetings, meeting_id)
    and was.meetings.row(meeting_id) is some(earlier)
    and db.meetings.row(meeting_id) == Meeting { ..earlier, questions }
}

spec fn saves_solution(
  was: State,
  db: State,
  meeting_id: Str,
  id: Str,
  solution: Solution,
) -> Bool {
  db.keys.differs_only_at(was.keys, meeting_id) and every other: Text {
    db.saved_solution(meeting_id, other)
      == if other == id { solution } else { was.saved_solution(meeting_id, other) }
  }
}

// A closed meeting still knows which choice was right at closing, and nothing is noted before then.
spec fn keeps_right_at_closing(was: State, db: State, meeting_id: Str) -> Bool {
  (earlier, later) = (was.saved_key(meeting_id), db.saved_key(meeting_id))
  if was.meetings.row(meeting_id)?.stage != :closed {
    return identical(later.at_closing, earlier.at_closing)
  }

  every asked: Question {
    if state.right_at_closing(earlier, asked) is some(choice_id) {
      state.right_at_closing(later, asked) == choice_id
    }
  }
}

pub spec fn keeps_strikes(was: State, db: State, meeting_id: Str) -> Bool {
  (earlier, later) = (was.saved_key(meeting_id), db.saved_key(meeting_id))
  identical(later.struck, earlier.struck)
    and identical(later.struck_at_closing, earlier.struck_at_closing)
}

// The same wording keeps its version, and so its answers.
spec fn with_wording(questions: [Question], id: Str, wording: Wording) -> [Question] {
  questions.map(question => {
    if question.id != id or question.wording == wording { return question }
    Question { ..question, wording, version: question.version + 1 }
  })
}
