// Dividing a paper into parts, and giving each to a student.
import calls { Edit, Seen }
import server/backend { Staff, Tx }
import ../share/question { Question }
import ./access
import ./carrying
import ./meeting { Meeting, Outline, Part }
import ./questions { Written }
import ./state { State }

export mutation add(
  head: Staff,
  edit db: State,
  edit tx: Tx,
  meeting_id: Text,
  outline: Outline,
) -> Text {
  var saved = access.meeting_to_run(db, head, meeting_id)
  saved.check_not_opened("no part can be added")
  access.check_may_present(tx, outline.presenter_id)
  id = tx.new_id()

  // A proof doesn't know that the id is new.
  if saved.parts.any(part => part.id == id) { panic("an id is never given twice") }
  saved.parts.push(Part { id, outline })
  db.meetings.put(meeting_id, saved)
  id
}

export mutation change(
  head: Staff,
  edit db: State,
  edit tx: Tx,
  meeting_id: Text,
  id: Text,
  change: Edit<Outline>,
) -> Outline {
  var saved = access.meeting_to_run(db, head, meeting_id)
  saved.check_not_closed()
  at = saved.place_of_part(id)
  outline = change.over(saved.parts[at].outline)
  if outline.presenter_id is none { saved.check_not_opened("each part needs a presenter") }
  if outline.presenter_id != saved.parts[at].outline.presenter_id {
    access.check_may_present(tx, outline.presenter_id)
  }

  saved.parts[at].outline = outline
  db.meetings.put(meeting_id, saved)
  outline
}

export mutation move(head: Staff, edit db: State, meeting_id: Text, id: Text, before: Text?) {
  var saved = access.meeting_to_run(db, head, meeting_id)
  saved.check_not_closed()
  saved.move_part(id, before)
  db.meetings.put(meeting_id, saved)
}

export mutation set_given(head: Staff, edit db: State, meeting_id: Text, id: Text, is_given: Bool) {
  spec was = old db
  claim succeeds
    == (was.meetings.row(meeting_id) is some(held)
      and held.stage is :talks | :second_round
      and held.parts.any(part => part.id == id)
      and not (is_given and carrying.is_on_elsewhere(was, meeting_id, id)))
  claim identical(db, State { ..was, meetings: db.meetings })
    and db.meetings.differs_only_at(was.meetings, meeting_id)
  claim if succeeds
      and was.meetings.row(meeting_id) is some(earlier)
      and earlier.is_well_divided() {
    marked = earlier.parts.map(part => if part.id == id { Part { ..part, is_given } } else { part })
    db.meetings.row(meeting_id) is some(later)
      and later.parts == marked
      and later == Meeting { ..earlier, parts: later.parts }
  }

  var saved = access.meeting_to_run(db, head, meeting_id)
  saved.check_under_way()
  at = saved.place_of_part(id)
  if is_given { carrying.check_not_carried(db, head, meeting_id, id) }
  saved.parts[at].is_given = is_given
  db.meetings.put(meeting_id, saved)
}

// What a head knew of a part when they chose to remove it, questions and all.
pub data ShownBeforeRemoving { part: Part, written: List<Written> }

export mutation remove(
  head: Staff,
  edit db: State,
  meeting_id: Text,
  seen: Seen<ShownBeforeRemoving>,
) {
  var saved = access.meeting_to_run(db, head, meeting_id)
  saved.check_not_opened("no part can be removed")
  (part, its_questions) = saved.remove_part(seen.value.part.id)
  written = questions.list(head, db, meeting_id).filter(it => it.part_id == part.id)
  seen.check_unchanged(ShownBeforeRemoving { part, written })
  remove_solutions(edit db, head, meeting_id, its_questions)
  db.meetings.put(meeting_id, saved)
}

fn remove_solutions(edit db: State, head: Staff, meeting_id: Str, removed: [Question]) {
  spec was = old db
  claim keeps_other_solutions(was, db, meeting_id, removed)
  claim questions.keeps_strikes(was, db, meeting_id)
  claim if was.meetings.row(meeting_id)?.stage != :closed {
    identical(db.saved_key(meeting_id).at_closing, was.saved_key(meeting_id).at_closing)
  }

  for question in removed {
    questions.set_solution(edit db, head, meeting_id, question.id, none)
  }
}

spec fn keeps_other_solutions(was: State, db: State, meeting_id: Str, removed: [Question]) -> Bool {
  identical(db, State { ..was, keys: db.keys })
    and db.keys.differs_only_at(was.keys, meeting_id)
    and (identical(db.keys, was.keys) or db.keys.row(meeting_id)?.owner == meeting_id)
    and every id: Text {
      removed.any(question => question.id == id)
        or db.saved_solution(meeting_id, id) == was.saved_solution(meeting_id, id)
    }
}
