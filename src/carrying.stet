// Carrying a talk that wasn't given over to another meeting.
import calls
import server/backend { Staff, Tx }
import server/private_rows { Private }
import ../share/question { Question }
import ./access
import ./meeting { Outline, Part }
import ./state { State }

// Adds a copy of the talk as the last part of the meeting `to_id`.
export mutation carry_over(
  head: Staff,
  edit db: State,
  edit tx: Tx,
  from_id: Text,
  part_id: Text,
  to_id: Text,
) {
  source = access.meeting_to_run(db, head, from_id)
  part = source.parts[source.place_of_part(part_id)]
  if part.is_given {
    fail calls.invalid("Only a talk that wasn't given can be carried over.")
  }

  var target = access.meeting_to_run(db, head, to_id)
  target.check_not_opened("no talk can be carried over to it")
  if target.parts.any(other => other.id == part_id) {
    fail calls.invalid("“{target.details.title}” already has this talk.")
  }

  check_not_carried(db, head, from_id, part_id)
  var outline = part.outline
  if outline.presenter_id is some(id) and not access.may_present(tx.members, id) {
    outline.presenter_id = none
  }

  target.parts.push(Part { id: part_id, outline })

  // Whoever could read the original's key knows the copy's.
  target.sitting_out += source.sitting_out.filter(id => not target.sitting_out.has(id))

  source_key = access.key(db, head, from_id)
  var key = access.key(db, head, to_id)
  for question in source.questions_on(part) {
    // A sheet keeps its answers to a copy that was removed, and they mustn't count for this one.
    id = tx.new_id()

    // A proof doesn't know that the id is new.
    if target.questions.any(other => other.id == id) { panic("an id is never given twice") }
    target.questions.push(Question { id, part_id, wording: question.wording })
    key.solutions[id] = source_key.solution_to(question)
  }

  db.meetings.put(to_id, target)
  db.keys.put(to_id, Private(to_id, key))
}

pub data Destination { id: Text, title: Text }

// The meeting that now has this talk, if it has been carried over.
export query carried_to(head: Staff, db: State, meeting_id: Text, part_id: Text) -> Destination? {
  id = try other_meeting_for(db, head, meeting_id, part_id)
  Destination { id, title: access.meeting_to_run(db, head, id).details.title }
}

// A talk is due at only one meeting at a time. Otherwise the first to close would show students the
// key to questions that the other still asks.
pub fn check_not_carried(db: State, head: Staff, meeting_id: Str, part_id: Str) {
  other_id = other_meeting_for(db, head, meeting_id, part_id) else return
  other = access.meeting_to_run(db, head, other_id)
  remedy = match other.stage {
    :draft | :first_round => "Remove it there first."
    :talks | :second_round => "Mark it as not given there first."
    :closed => "It was given there, so students have seen its key."
  }

  fail calls.invalid("This talk has been carried over to “{other.details.title}”. {remedy}")
}

// The id of any other meeting at which this talk is due or was given.
fn other_meeting_for(db: State, head: Staff, meeting_id: Str, part_id: Str) -> Text? {
  db.meetings.keys_in(:all).first_where(id => {
    id != meeting_id
      and access.meeting_to_run(db, head, id).parts
        .any(part => part.id == part_id and part.is_given)
  })
}

pub spec fn is_on_elsewhere(db: State, meeting_id: Str, part_id: Str) -> Bool {
  any id: Text {
    id != meeting_id
      and db.meetings.row(id) is some(other)
      and other.parts.any(part => part.id == part_id and part.is_given)
  }
}
