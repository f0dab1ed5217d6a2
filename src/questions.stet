// Writing the questions and their key.
import calls { Edit, Seen }
import server/backend { Staff, Tx }
import server/private_rows { Private }
import ../share/question { Question, Solution, Wording }
import ./access
import ./state { State }

// What a head types for one question.
pub data Entry { wording: Wording, solution: Solution }
  where wording.has_choice(solution.choice_id), "Mark the right answer."

pub data Written { key id: Text, part_id: Text, entry: Entry }

fn written(question: Question, key: question.Key) -> Written {
  entry = Entry { wording: question.wording, solution: key.solution_to(question) }
  Written { id: question.id, part_id: question.part_id, entry }
}

export query list(head: Staff, db: State, meeting_id: Text) -> List<Written> {
  saved = access.meeting_to_run(db, head, meeting_id)
  key = access.key(db, head, meeting_id)
  saved.questions.map(question => written(question, key))
}

export mutation add(
  head: Staff,
  edit db: State,
  edit tx: Tx,
  meeting_id: Text,
  part_id: Text,
  entry: Entry,
) -> Text {
  var saved = access.meeting_to_run(db, head, meeting_id)
  saved.check_not_opened("no question can be added")
  _ = saved.place_of_part(part_id)
  id = tx.new_id()

  // A proof doesn't know that the id is new.
  if saved.questions.any(question => question.id == id) { panic("an id is never given twice") }
  saved.questions.push(Question { id, part_id, wording: entry.wording })
  db.meetings.put(meeting_id, saved)
  set_solution(edit db, head, meeting_id, id, entry.solution)
  id
}

export mutation change(
  head: Staff,
  edit db: State,
  meeting_id: Text,
  id: Text,
  change: Edit<Entry>,
) -> Entry {
  var saved = access.meeting_to_run(db, head, meeting_id)
  at = saved.place_of_question(id)
  key = access.key(db, head, meeting_id)
  entry = change.over(written(saved.questions[at], key).entry)

  // A correction to the key leaves the meeting's row alone, so students can't tell that it was
  // made.
  if entry.wording != saved.questions[at].wording {
    saved.check_not_opened("only the right answer and its explanation can change")
    saved.questions[at].wording = entry.wording
    saved.questions[at].version += 1
    db.meetings.put(meeting_id, saved)
  }

  set_solution(edit db, head, meeting_id, id, entry.solution)
  entry
}

export mutation remove(head: Staff, edit db: State, meeting_id: Text, seen: Seen<Written>) {
  var saved = access.meeting_to_run(db, head, meeting_id)
  saved.check_not_opened("no question can be removed")
  removed = saved.questions.remove(saved.place_of_question(seen.value.id))
  seen.check_unchanged(written(removed, access.key(db, head, meeting_id)))
  db.meetings.put(meeting_id, saved)
  set_solution(edit db, head, meeting_id, removed.id, none)
}

// Passing none removes the solution.
pub fn set_solution(edit db: State, head: Staff, meeting_id: Str, id: Str, solution: Solution?) {
  claim identical(db, State { ..old db, keys: db.keys })
    and db.keys.differs_only_at(old db.keys, meeting_id)
  claim db.keys.row(meeting_id)?.owner == meeting_id
  claim every other: Text {
    db.saved_solution(meeting_id, other)
      == if other == id { solution } else { (old db).saved_solution(meeting_id, other) }
  }

  var key = access.key(db, head, meeting_id)
  if solution is some(given) {
    key.solutions[id] = given
  } else {
    _ = key.solutions.swap_remove(id)
  }

  db.keys.put(meeting_id, Private(meeting_id, key))
}
