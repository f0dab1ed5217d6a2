// Results over all the meetings that have closed.
import server/backend { Staff, User }
import ../share/tally { Change, Tally }
import ./access
import ./account
import ./figures
import ./finished { Finished }
import ./meeting { Details, Meeting }
import ./scoring { Student }
import ./state { State }

// `presenting` covers all the talks that the student gave, and is none if there weren't any.
// `corrected` counts the questions whose right answer or strike isn't what it was at closing.
pub data MeetingResult {
  key id: Text,
  details: Details,
  listening: Tally,
  counted_at_closing: Bool,  // whether any of their answers did
  presenting: Tally?,
  corrected: Size,
}

// The meetings at which this student gave a talk or their answers counted, latest first. One stays
// even if later strikes leave them no answer, or their total would change with nothing to say why.
export query mine(user: User, db: State) -> List<MeetingResult> {
  claim succeeds and every row in result { row.is_of(db, user.id) }
  claim every id: Text {
    if succeeds
        and db.meetings.row(id) is some(saved)
        and saved.stage is :closed
        and took_part(db, id, saved, user.id) {
      result.any(row => row.id == id)
    }
  }

  results = all_results(db, user)
  kept = results.filter(
    it => it.presenting is not none or it.listening.total() > 0 or it.counted_at_closing
  )
  prove every row in kept { row.is_of(db, user.id) }
  prove every row in results {
    if db.meetings.row(row.id) is some(saved) and took_part(db, row.id, saved, user.id) {
      row.presenting is not none or row.listening.total() > 0 or row.counted_at_closing
    }
  }

  prove every id: Text {
    if db.meetings.row(id)?.stage == :closed { results.any(row => row.id == id) }
  }

  latest_first(kept)
}

// A row for every closed meeting.
pub fn all_results(db: State, user: User) -> List<MeetingResult> {
  claim result.map(row => row.id) == db.closed_ids()
  claim every row in result { row.is_of(db, user.id) }

  access.all_finished(db)
    .map(finished => result_at(finished, access.own_answers(db, user, finished.id)))
}

fn latest_first(results: [MeetingResult]) -> List<MeetingResult> {
  claim is_permutation(result, results)

  results.sorted_by(it => (it.details.day, it.details.starts)).reversed()
}

spec fn took_part(db: State, id: Str, saved: Meeting, user_id: Str) -> Bool {
  (me, key) = (db.saved_student(id, user_id), db.saved_key(id))
  not figures.given_by(saved, user_id).is_empty()
    or figures.was_listener(me, saved, key)
    or any change: Change { figures.of_listener(me, saved, key, change) > 0 }
}

fn result_at(finished: Finished, me: Student) -> MeetingResult {
  claim result.id == finished.id
  claim every db: State {
    if finished.is_read_from(db)
        and finished.meeting.stage is :closed
        and identical(me, db.saved_student(finished.id, me.id)) {
      result.is_of(db, me.id)
    }
  }

  talks = finished.meeting.talks_by(me.id).map(part => finished.talk_tally(part))
  MeetingResult {
    id: finished.id,
    details: finished.meeting.details,
    listening: finished.gains_of(me),
    counted_at_closing: scoring.counted_at_closing(me, finished.meeting, finished.key),
    presenting: if talks.is_empty() { none } else { Tally.sum(talks) },
    corrected: finished.count_corrected(),
  }
}

pub spec fn MeetingResult.is_of(self, db: State, user_id: Str) -> Bool {
  opaque
  saved = db.meetings.row(@id) else return false
  own = figures.given_by(saved, user_id)
  saved.stage is :closed
    and @details == saved.details
    and figures.is_gains(@listening, db, @id, user_id)
    and @counted_at_closing
      == figures.was_listener(db.saved_student(@id, user_id), saved, db.saved_key(@id))
    and figures.is_count_corrected(@corrected, db, @id)
    and (@presenting is none) == own.is_empty()
    and if @presenting is some(tally) {
      every change: Change {
        tally.count(change) == own.sum(part => figures.of_talk(db, @id, saved, part, change))
      }
    }
}

// `times` counts a presenter's talks, or the meetings at which a listener's answers counted.
pub data Standing { id: Text, name: Text, times: Size, tally: Tally }

// A meeting at which this many questions have been corrected since closing.
pub data Corrected { key id: Text, title: Text, questions: Size }

pub data Standings {
  presenters: List<Standing>,
  listeners: List<Standing>,
  corrected: List<Corrected>,
}

export query of_lab(_head: Staff, db: State) -> Standings {
  claim if succeeds { lists_corrections(result.corrected, db) }

  closed = access.all_finished(db)
  var talks = Map<Text, List<Tally>>(), gains = Map<Text, List<Tally>>()
  for finished in closed {
    for part in finished.meeting.given_parts() {
      presenter_id = part.outline.presenter_id else continue
      talks.get_or_insert(presenter_id, []).push(finished.talk_tally(part))
    }

    for student in finished.students {
      tally = finished.gains_of(student)
      if tally.total() > 0 { gains.get_or_insert(student.id, []).push(tally) }
    }
  }

  Standings {
    presenters: standings(db, talks),
    listeners: standings(db, gains),
    corrected: closed.map(corrections_at).filter(it => it.questions > 0),
  }
}

fn corrections_at(finished: Finished) -> Corrected {
  title = finished.meeting.details.title
  Corrected { id: finished.id, title, questions: finished.count_corrected() }
}

// Whether these are just the closed meetings that have a corrected question, each with its count.
spec fn lists_corrections(rows: [Corrected], db: State) -> Bool {
  rows.all(row => row.questions > 0 and figures.is_count_corrected(row.questions, db, row.id))
    and every id in db.closed_ids() {
      figures.is_count_corrected(0, db, id) or rows.any(row => row.id == id)
    }
}

fn standings(db: State, tallies: Map<Text, List<Tally>>) -> List<Standing> {
  tallies.map((id, own) => Standing {
    id,
    name: account.name_of(db, id),
    times: own.size,
    tally: Tally.sum(own),
  })
}
