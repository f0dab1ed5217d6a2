// Striking a question, so that it counts for nobody, and restoring it. Only the key changes, so
// students can't tell until the meeting closes.
import calls { Seen }
import server/backend { Staff }
import server/private_rows { Private }
import ../share/question { Key, Question, Reason }
import ./access
import ./state { State }

// This also rewords a reason. `seen` is the one that the head was shown, if it was struck.
export mutation strike(
  head: Staff,
  edit db: State,
  meeting_id: Text,
  id: Text,
  seen: Seen<Reason?>,
  reason: Reason,
) {
  set_reason(edit db, head, meeting_id, id, seen, reason)
}

export mutation restore(
  head: Staff,
  edit db: State,
  meeting_id: Text,
  id: Text,
  seen: Seen<Reason?>,
) {
  set_reason(edit db, head, meeting_id, id, seen, none)
}

fn set_reason(
  edit db: State,
  head: Staff,
  meeting_id: Str,
  id: Str,
  seen: Seen<Reason?>,
  reason: Reason?,
) {
  spec was = old db
  claim identical(db, State { ..was, keys: db.keys })
    and db.keys.differs_only_at(was.keys, meeting_id)
  claim if succeeds {
    strikes_only(was.saved_key(meeting_id), db.saved_key(meeting_id), id, reason)
  }

  claim if succeeds { keeps_struck_at_closing(was, db, meeting_id) }

  saved = access.meeting_to_run(db, head, meeting_id)
  saved.check_opened()
  question = saved.questions[saved.place_of_question(id)]
  var key = access.key(db, head, meeting_id)
  if key.struck.get(id) == reason { return }
  seen.check_unchanged(key.struck.get(id))
  if saved.stage is :closed { key.struck_at_closing[id] = key.was_struck(question) }
  if reason is some(given) { key.struck[id] = given } else { _ = key.struck.swap_remove(id) }
  db.keys.put(meeting_id, Private(meeting_id, key))
}

spec fn strikes_only(earlier: Key, later: Key, id: Str, reason: Reason?) -> Bool {
  identical(later.solutions, earlier.solutions)
    and identical(later.at_closing, earlier.at_closing)
    and every other: Text {
      later.struck.get(other) == if other == id { reason } else { earlier.struck.get(other) }
    }
}

// A closed meeting still knows which questions were struck at closing, and one that's under way
// notes nothing. Nothing is struck before opening.
spec fn keeps_struck_at_closing(was: State, db: State, meeting_id: Str) -> Bool {
  (earlier, later) = (was.saved_key(meeting_id), db.saved_key(meeting_id))
  match was.meetings.row(meeting_id)?.stage {
    some(:closed) => every asked: Question {
      state.struck_at_closing(later, asked) == state.struck_at_closing(earlier, asked)
    }
    some(:talks | :second_round) => identical(later.struck_at_closing, earlier.struck_at_closing)
    else => false
  }
}
