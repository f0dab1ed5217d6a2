// Sitting out: nobody answers a question whose key they could read as a head, since their answers
// would say nothing about the talks. Someone comes to sit out a meeting in one of two ways.
// - They're made a student before it has closed. `people.give_role` calls `note_former_head`.
// - A talk whose key they could read is carried to it. `carrying.carry_over` calls `add_readers`.
//
// They then stay in `Meeting.sitting_out` for good. access.stet refuses their answers, and the
// roster leaves them out, but they may still present. `State.rules` checks this on every change,
// and `Meeting.upgrade` fills in the readers of an earlier release's meetings.
import ./meeting { Meeting }
import ./state { State }

// A former head who could read a talk's key: it had a question, at some meeting, when they were
// last made a student. They sit out any meeting that it's carried to.
pub data Reader { part_id: Text, user_id: Text }

// Has them sit out every meeting that hasn't closed, and notes which talks' keys they could read.
pub fn note_former_head(edit db: State, user_id: Str) {
  spec was = old db
  claim every id: Text { notes_former_head(was, db, user_id, id) }
  claim identical(db, State { ..was, meetings: db.meetings })
  claim if was.is_valid() { db.is_valid() }

  ids = db.meetings.keys_in(:all)
  written = talks_with_questions(db)
  for done, id in ids {
    invariant every other: Text {
      if ids[done..].has(other) {
        identical(db.meetings.row(other), was.meetings.row(other))
      } else {
        notes_former_head(was, db, user_id, other)
      }
    }

    invariant if was.is_valid() { db.is_valid() }

    var saved = db.meetings.get(id) else continue
    if not has_secret_key(saved) { continue }
    if saved.stage is not :closed and not saved.sitting_out.has(user_id) {
      saved.sitting_out.push(user_id)
    }

    saved.readers = saved.readers.filter(it => it.user_id != user_id)
      + saved.parts
        .filter(part => written.has(part.id))
        .map(part => Reader { part_id: part.id, user_id })
    db.meetings.put(id, saved)
  }
}

// Whether any of its questions may yet be asked, here or in a copy that's carried over. A meeting's
// readers are only kept up for that long.
fn has_secret_key(saved: Meeting) -> Bool {
  saved.stage is not :closed or saved.parts.any(part => not part.is_given)
}

fn talks_with_questions(db: State) -> List<Text> {
  claim every part_id: Text { result.has(part_id) == has_question(db, part_id) }

  db.meetings.all().values().flat_map(saved => saved.questions.map(question => question.part_id))
}

// Whoever could read the original's key knows the copy's. Any who were noted for an earlier copy,
// since removed, are replaced.
pub fn add_readers(source: Meeting, part_id: Str, edit target: Meeting) {
  claim has_readers(source, part_id, old target, target)
  claim identical(target, Meeting {
    ..old target,
    sitting_out: target.sitting_out,
    readers: target.readers,
  })

  theirs = source.readers.filter(it => it.part_id == part_id)
  target.readers = target.readers.filter(it => it.part_id != part_id) + theirs
  target.sitting_out += theirs.map(it => it.user_id).filter(id => not target.sitting_out.has(id))
}

// ## What these have to do

// A head who is made a student sits the meeting out unless it has closed. Of its talks that may yet
// be carried over, they're a reader of just those that have a question. Nothing changes for anyone
// else.
pub spec fn notes_former_head(was: State, db: State, user_id: Text, meeting_id: Str) -> Bool {
  earlier = was.meetings.row(meeting_id) else return db.meetings.row(meeting_id) is none
  later = db.meetings.row(meeting_id) else return false
  identical(later, Meeting { ..earlier, sitting_out: later.sitting_out, readers: later.readers })
    and (every id: Text {
      later.sitting_out.has(id)
        == (earlier.sitting_out.has(id) or (id == user_id and earlier.stage is not :closed))
    })
    and (every part in earlier.parts {
      (earlier.stage is :closed and part.is_given)
        or later.readers.has(Reader { part_id: part.id, user_id }) == has_question(was, part.id)
    })
    and every reader: Reader {
      reader.user_id == user_id or later.readers.has(reader) == earlier.readers.has(reader)
    }
}

spec fn has_question(db: State, part_id: Str) -> Bool {
  any id: Text {
    db.meetings.row(id) is some(saved) and saved.questions.any(it => it.part_id == part_id)
  }
}

// When a talk is carried over, just those who could read its key are added to the ones who sit out.
// The copy has the same readers, and the meeting's other talks keep theirs.
pub spec fn has_readers(source: Meeting, part_id: Text, earlier: Meeting, later: Meeting) -> Bool {
  (every user_id: Text {
    later.sitting_out.has(user_id)
      == (earlier.sitting_out.has(user_id) or source.readers.has(Reader { part_id, user_id }))
  })
    and every reader: Reader {
      later.readers.has(reader)
        == if reader.part_id == part_id {
          source.readers.has(reader)
        } else {
          earlier.readers.has(reader)
        }
    }
}
