// Dividing a paper into parts, and giving each to a student.
import calls { Edit, Seen }
import server/backend { Staff, Tx }
import ./access
import ./meeting { Outline, Part }
import ./questions
import ./state { State }

export mutation add(
  head: Staff,
  edit db: State,
  edit tx: Tx,
  meeting_id: Text,
  outline: Outline,
) -> Text {
  var saved = access.meeting_to_run(db, head, meeting_id)
  saved.check_not_opened("no part can be added")
  access.check_may_present(tx, outline.presenter_id)
  id = tx.new_id()
  saved.parts.push(Part { id, outline })
  db.meetings.put(meeting_id, saved)
  id
}

export mutation change(
  head: Staff,
  edit db: State,
  edit tx: Tx,
  meeting_id: Text,
  id: Text,
  change: Edit<Outline>,
) -> Outline {
  var saved = access.meeting_to_run(db, head, meeting_id)
  saved.check_not_closed()
  at = saved.place_of_part(id)
  outline = change.over(saved.parts[at].outline)
  if outline.presenter_id is none { saved.check_not_opened("each part needs a presenter") }
  if outline.presenter_id != saved.parts[at].outline.presenter_id {
    access.check_may_present(tx, outline.presenter_id)
  }

  saved.parts[at].outline = outline
  db.meetings.put(meeting_id, saved)
  outline
}

// Puts a part just before the one whose id is `before`, or else last.
export mutation move(head: Staff, edit db: State, meeting_id: Text, id: Text, before: Text?) {
  var saved = access.meeting_to_run(db, head, meeting_id)
  saved.check_not_closed()
  moved = saved.parts.remove(saved.place_of_part(id))
  at = if before is some(next_id) { saved.place_of_part(next_id) } else { saved.parts.size }
  saved.parts.insert(at, moved)
  db.meetings.put(meeting_id, saved)
}

export mutation remove(head: Staff, edit db: State, meeting_id: Text, seen: Seen<Part>) {
  var saved = access.meeting_to_run(db, head, meeting_id)
  saved.check_not_opened("no part can be removed")
  removed = saved.parts.remove(saved.place_of_part(seen.value.id))
  seen.check_unchanged(removed)
  for question in saved.questions_on(removed) {
    questions.set_solution(edit db, head, meeting_id, question.id, none)
  }

  saved.questions.retain(question => question.part_id != removed.id)
  db.meetings.put(meeting_id, saved)
}
