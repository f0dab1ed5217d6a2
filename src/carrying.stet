// Carrying a talk that wasn't given over to another meeting.
import calls
import server/backend { Staff, Tx }
import server/members { Members }
import server/private_rows { Private }
import ../share/question { Key, Question }
import ./access
import ./figures
import ./meeting { Outline, Part }
import ./roles { Role }
import ./sitting_out
import ./state { State }

// Adds a copy of the talk as the last part of the meeting `to_id`.
export mutation carry_over(
  head: Staff,
  edit db: State,
  edit tx: Tx,
  from_id: Text,
  part_id: Text,
  to_id: Text,
) {
  spec was = old db
  claim if was.is_valid() { succeeds == may_carry(was, from_id, part_id, to_id) }
  claim if fails { identical(db, was) }
  claim if succeeds and was.is_valid() {
    has_copy(was, db, (old tx).members, from_id, part_id, to_id)
  }

  // No answer or missed talk changes, and nor does any meeting that has opened, or its key.
  claim identical(db, State { ..was, meetings: db.meetings, keys: db.keys })
    and db.meetings.differs_only_at(was.meetings, to_id)
    and db.keys.differs_only_at(was.keys, to_id)
  claim if was.meetings.row(to_id)?.stage is some(:talks | :second_round | :closed) {
    identical(db, was)
  }

  // No other meeting has shown this talk's key, or is about to.
  claim if succeeds and was.is_valid() { not is_on_elsewhere(db, to_id, part_id) }

  source = access.meeting_to_run(db, head, from_id)
  part = source.parts[source.place_of_part(part_id)]
  if part.is_given {
    fail calls.invalid("Only a talk that wasn't given can be carried over.")
  }

  var target = access.meeting_to_run(db, head, to_id)
  target.check_not_opened("no talk can be carried over to it")
  if target.parts.any(other => other.id == part_id) {
    fail calls.invalid("“{target.details.title}” already has this talk.")
  }

  check_not_carried(db, head, from_id, part_id)
  var outline = part.outline
  if outline.presenter_id is some(id) and not access.may_present(tx.members, id) {
    outline.presenter_id = none
  }

  target.parts.push(Part { id: part_id, outline })
  sitting_out.add_readers(source, part_id, edit target)

  var key = access.key(db, head, to_id)
  copy_questions(
    edit tx,
    source.questions_on(part),
    access.key(db, head, from_id),
    edit target.questions,
    edit key,
  )
  db.meetings.put(to_id, target)
  db.keys.put(to_id, Private(to_id, key))
}

// Each copy gets a new id, since a sheet keeps its answers to an earlier copy that was removed.
fn copy_questions(
  edit tx: Tx,
  originals: [Question],
  their_key: Key,
  edit questions: List<Question>,
  edit key: Key,
) {
  claim ends_with_copies(old questions, old key, questions, key, originals, their_key)

  for done, original in originals {
    invariant ends_with_copies(old questions, old key, questions, key, originals[..done], their_key)

    id = tx.new_id()

    // A proof doesn't know that the id is new.
    if questions.any(other => other.id == id) { panic("an id is never given twice") }
    questions.push(Question { id, part_id: original.part_id, wording: original.wording })
    key.solutions[id] = their_key.solution_to(original)
  }
}

pub data Destination { id: Text, title: Text }

// The meeting that now has this talk, if it has been carried over.
export query carried_to(head: Staff, db: State, meeting_id: Text, part_id: Text) -> Destination? {
  id = try other_meeting_for(db, head, meeting_id, part_id)
  Destination { id, title: access.meeting_to_run(db, head, id).details.title }
}

// A talk is due at only one meeting at a time. Otherwise the first to close would show students the
// key to questions that the other still asks.
pub fn check_not_carried(db: State, head: Staff, meeting_id: Str, part_id: Str) {
  claim fails == is_on_elsewhere(db, meeting_id, part_id)

  other_id = other_meeting_for(db, head, meeting_id, part_id) else return
  other = access.meeting_to_run(db, head, other_id)
  remedy = match other.stage {
    :draft | :first_round => "Remove it there first."
    :talks | :second_round => "Mark it as not given there first."
    :closed => "It was given there, so students have seen its key."
  }

  fail calls.invalid("This talk has been carried over to “{other.details.title}”. {remedy}")
}

// The id of any other meeting at which this talk is due or was given.
fn other_meeting_for(db: State, head: Staff, meeting_id: Str, part_id: Str) -> Text? {
  db.meetings.keys_in(:all).first_where(id => {
    id != meeting_id
      and access.meeting_to_run(db, head, id).parts
        .any(part => part.id == part_id and part.is_given)
  })
}

// ## What carrying a talk over has to do

spec fn may_carry(db: State, from_id: Str, part_id: Str, to_id: Str) -> Bool {
  db.meetings.row(from_id) is some(source)
    and source.parts.any(part => part.id == part_id and not part.is_given)
    and db.meetings.row(to_id) is some(target)
    and target.stage is :draft | :first_round
    and target.parts.all(part => part.id != part_id)
    and not is_on_elsewhere(db, from_id, part_id)
}

spec fn has_copy(
  was: State,
  db: State,
  everyone: Members,
  from_id: Str,
  part_id: Str,
  to_id: Str,
) -> Bool {
  source = was.meetings.row(from_id) else return false
  earlier = was.meetings.row(to_id) else return false
  later = db.meetings.row(to_id) else return false
  part = source.parts.first_where(it => it.id == part_id) else return false
  is_student = part.outline.presenter_id is some(id)
    and everyone.get(id) is some(member)
    and not member.disabled
    and member.role < Role.head.rank()
  outline = if is_student { part.outline } else { Outline { ..part.outline, presenter_id: none } }
  later.details == earlier.details
    and later.stage == earlier.stage
    and later.parts == earlier.parts + [Part { id: part_id, outline, is_given: true }]
    and sitting_out.has_readers(source, part_id, earlier, later)
    and ends_with_copies(
      earlier.questions,
      was.saved_key(to_id),
      later.questions,
      db.saved_key(to_id),
      figures.asked_on(source, part),
      was.saved_key(from_id),
    )
}

// The earlier questions stay, with their solutions. The copies follow in order, each with its
// original's wording and solution, and an id of its own. No strike or correction is added.
spec fn ends_with_copies(
  earlier: [Question],
  earlier_key: Key,
  later: [Question],
  later_key: Key,
  originals: [Question],
  their_key: Key,
) -> Bool {
  later.size == earlier.size + originals.size
    and identical(later_key, Key { ..earlier_key, solutions: later_key.solutions })
    and (every i, kept in earlier {
      later[i] == kept and later_key.solutions.get(kept.id) == earlier_key.solutions.get(kept.id)
    })
    and every i in earlier.size..later.size {
      (copied, original) = (later[i], originals[i - earlier.size])
      copied == Question { ..original, id: copied.id, version: 1 }
        and later_key.solutions.get(copied.id) == their_key.solutions.get(original.id)
        and every j in 0..i { later[j].id != copied.id }
    }
}

pub spec fn is_on_elsewhere(db: State, meeting_id: Str, part_id: Str) -> Bool {
  any id: Text {
    id != meeting_id
      and db.meetings.row(id) is some(other)
      and other.parts.any(part => part.id == part_id and part.is_given)
  }
}
