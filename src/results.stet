// What a student is shown once the second round has closed.
import server/backend { User }
import ../share/question { Key, Question, Solution, Strike }
import ../share/tally { Change, Tally }
import ./access
import ./figures
import ./meeting { Meeting, Part }
import ./reports { PartReport }
import ./scoring { Student }
import ./sheet { Pick }
import ./state { State }

// `change` is none if these answers don't count.
pub data Reviewed {
  question: Question,
  solution: Solution,
  corrected_from: Int?,  // the choice that was right at closing, if another is now
  strike: Strike?,
  first: Pick?,
  second: Pick?,
  is_first_discarded: Bool,  // by a rewording
  change: Change?,
}

// `corrected` counts the questions whose right answer or strike isn't what it was at closing.
pub data MyResults {
  gains: Tally,
  review: List<Reviewed>,
  presented: List<PartReport>,
  corrected: Size,
}

export query mine(user: User, db: State, meeting_id: Text) -> MyResults {
  claim succeeds == (db.meetings.row(meeting_id)?.stage == :closed)
  claim if succeeds { result.is_of(db, meeting_id, user.id) }

  finished = access.finished(db, user, meeting_id)
  (saved, me) = (finished.meeting, access.own_answers(db, user, meeting_id))
  MyResults {
    gains: finished.gains_of(me),
    review: review(me, saved, finished.key),
    presented: saved.talks_by(user.id).map(part => reports.on_part(finished, part)),
    corrected: finished.count_corrected(),
  }
}

// The key of a talk that wasn't given is held back, since its questions will be asked another week.
fn review(me: Student, saved: Meeting, key: Key) -> List<Reviewed> {
  claim identical(result, rows_for(me, saved, key))

  saved.given_parts().flat_map(part => {
    saved.questions_on(part).map(question => reviewed(me, part, question, key))
  })
}

fn reviewed(me: Student, part: Part, question: Question, key: Key) -> Reviewed {
  claim identical(result, row_for(me, part, question, key))

  Reviewed {
    question,
    solution: key.solution_to(question),
    corrected_from: key.corrected_from(question),
    strike: key.strike_on(question),
    first: me.first.pick_for(question),
    second: me.second.pick_for(question),
    is_first_discarded: me.first.has_discarded(question),
    change: scoring.change_on(me, part, question, key),
  }
}

// ## What a student's results have to say

// They get their own gains and answers, and a report on each talk that they gave and no other.
pub spec fn MyResults.is_of(self, db: State, id: Str, user_id: Text) -> Bool {
  saved = db.meetings.row(id) else return false
  own = figures.given_by(saved, user_id)
  figures.is_gains(@gains, db, id, user_id)
    and identical(@review, rows_for(db.saved_student(id, user_id), saved, db.saved_key(id)))
    and figures.is_count_corrected(@corrected, db, id)
    and @presented.size == own.size
    and every i, part in own { @presented[i].is_of(db, id, part) }
}

pub spec fn rows_for(me: Student, saved: Meeting, key: Key) -> [Reviewed] {
  figures.given(saved).flat_map(
    part => figures.asked_on(saved, part).map(question => row_for(me, part, question, key))
  )
}

// `State.is_valid` says that there's always a solution, so the empty one is never used.
pub spec fn row_for(me: Student, part: Part, question: Question, key: Key) -> Reviewed {
  Reviewed {
    question,
    solution: key.solutions.get(question.id) else Solution { choice_id: 0, explanation: "" },
    corrected_from: figures.correction(key, question),
    strike: figures.strike(key, question),
    first: me.first.pick_for(question),
    second: me.second.pick_for(question),
    is_first_discarded: me.first.answers.get(question.id) is some(answer)
      and answer.version != question.version,
    change: Change.all.first_where(change => scoring.counts_as(me, part, question, key, change)),
  }
}
