// What a head does to a whole meeting.
import calls { Edit, Seen }
import server/backend { Staff, Tx }
import server/members { Members }
import ../share/stage { Stage }
import ./access
import ./attendance
import ./meeting { Details, Meeting, Part }
import ./questions { Written }
import ./roles { Role }
import ./state { database, State }

export mutation add(_head: Staff, edit db: State, edit tx: Tx, details: Details) -> Text {
  id = tx.new_id()
  db.meetings.insert(id, Meeting { details })
  id
}

export mutation set_details(
  head: Staff,
  edit db: State,
  id: Text,
  change: Edit<Details>,
) -> Details {
  var saved = access.meeting_to_run(db, head, id)
  saved.details = change.over(saved.details)
  db.meetings.put(id, saved)
  saved.details
}

// The caller names the stage that they want, so a second press or a second head can't skip one.
//
// Beware that this also opens and closes a meeting, without checking that it's still as the head
// was shown. It has to go on doing so, but a screen should call `open` or `close` for those two
// moves.
export mutation move_to(head: Staff, edit db: State, edit tx: Tx, id: Text, stage: Stage) {
  claim succeeds == may_move(old db, (old tx).members, id, stage)

  var saved = access.meeting_to_run(db, head, id)
  if saved.stage == stage { return }
  if saved.stage.next() != stage {
    fail calls.invalid(
      "The meeting is at “{saved.stage.label}”, and can only go on to its next stage."
    )
  }

  gaps = gaps_before(stage, db, tx.members, head, id, saved)
  if not gaps.is_empty() { fail calls.invalid(gaps.join(" ")) }
  saved.stage = stage
  db.meetings.put(id, saved)
}

// When a move has to be accepted. A presenter's account only matters until the meeting has opened.
spec fn may_move(db: State, everyone: Members, id: Str, stage: Stage) -> Bool {
  saved = db.meetings.row(id) else return false
  if saved.stage == stage { return true }
  saved.stage.next() == stage and not saved.parts.is_empty() and every part in saved.parts {
    saved.questions.any(question => question.part_id == part.id)
      and part.outline.presenter_id is some(presenter_id)
      and (stage is not :closed
        or not part.is_given
        or not db.saved_absence(id, presenter_id).part_ids.has(part.id))
      and if stage is :first_round | :talks {
        everyone.get(presenter_id) is some(member)
          and not member.disabled
          and member.role < Role.head.rank()
      }
  }
}

// What opening makes final: each question's id and version. They're sorted, since the order of the
// talks doesn't matter.
pub data ShownBeforeOpening { versions: List<(Text, Int)> }

// The page sends the questions that there were when the head was asked.
export mutation open(
  head: Staff,
  edit db: State,
  edit tx: Tx,
  id: Text,
  seen: Seen<ShownBeforeOpening>,
) {
  claim if succeeds and db.meetings.row(id) is some(opened) {
    is_permutation(seen.value.versions, opened.questions.map(it => (it.id, it.version)))
  }

  saved = access.meeting_to_run(db, head, id)
  seen.check_unchanged(ShownBeforeOpening {
    versions: saved.questions.map(it => (it.id, it.version)).sorted(),
  })

  move_to(head, edit db, edit tx, id, :talks)
}

// What closing makes final. `missed` has the ids of parts, by the id of each student who missed
// any.
pub data ShownBeforeClosing { parts: List<Part>, missed: Map<Text, List<Text>> }

// The page sends what the head has checked.
export mutation close(
  head: Staff,
  edit db: State,
  edit tx: Tx,
  id: Text,
  seen: Seen<ShownBeforeClosing>,
) {
  absent = attendance.attendees(db, tx.members, head, id).filter(it => not it.missed.is_empty())
  seen.check_unchanged(ShownBeforeClosing {
    parts: access.meeting_to_run(db, head, id).parts,
    missed: Map.of(absent, it => (it.id, it.missed)),
  })

  move_to(head, edit db, edit tx, id, :closed)
}

// What a head knew of a meeting when they chose to delete it. Answers are left out, since they keep
// coming.
pub data ShownBeforeDeleting {
  id: Text,
  title: Text,
  stage: Stage,
  parts: List<Part>,
  written: List<Written>,
}

export mutation delete(head: Staff, edit db: State, seen: Seen<ShownBeforeDeleting>) {
  id = seen.value.id
  saved = access.meeting_to_run(db, head, id)
  saved.check_not_opened("it can't be deleted")
  seen.check_unchanged(ShownBeforeDeleting {
    id,
    title: saved.details.title,
    stage: saved.stage,
    parts: saved.parts,
    written: questions.list(head, db, id),
  })

  db.meetings.remove(id)
  db.keys.remove(id)
  _ = db.first_answers.remove_range(:under(id))
}

// ## What stops a move
// Each gap is a sentence for a head.

// Why `move_to` would refuse the next stage now. It's empty if the meeting may move on, or has
// closed.
export query next_move_gaps(head: Staff, id: Text) -> List<Text> {
  db = database.state()
  saved = access.meeting_to_run(db, head, id)
  next = saved.stage.next() else return []
  gaps_before(next, db, database.members(), head, id, saved)
}

// What "Still to do" adds to an agenda's gaps, since students aren't told of these. They're those
// of the opening, and once that's past, of the closing. So they may not stop the very next move.
export query presenter_gaps(head: Staff, id: Text) -> List<Text> {
  db = database.state()
  saved = access.meeting_to_run(db, head, id)
  if saved.stage.has_opened() {
    absent_presenters(db, head, id, saved)
  } else {
    presenters_to_replace(saved, database.members())
  }
}

fn gaps_before(
  next: Stage,
  db: State,
  everyone: Members,
  head: Staff,
  id: Str,
  saved: Meeting,
) -> List<Text> {
  of_presenters: List<Text> = match next {
    :first_round | :talks => presenters_to_replace(saved, everyone)
    :closed => absent_presenters(db, head, id, saved)
    :draft | :second_round => []
  }

  saved.gaps() + of_presenters
}

// A sentence for each part whose presenter is disabled or is a head.
fn presenters_to_replace(saved: Meeting, everyone: Members) -> List<Text> {
  saved.parts
    .filter(part => part.outline.presenter_id is some(id) and not access.may_present(everyone, id))
    .map(part => "Give “{part.outline.title}” to a student who is still in the lab.")
}

// A sentence for each given talk whose presenter is marked as missing it.
fn absent_presenters(db: State, head: Staff, id: Str, saved: Meeting) -> List<Text> {
  saved.given_parts()
    .filter(part => {
      part.outline.presenter_id is some(presenter_id)
        and access.missed_by(db, head, id, presenter_id).has(part.id)
    })
    .map(
      part => "Before closing, give “{part.outline.title}” to a student who was there, or mark it as not given."
    )
}
