// What a student is shown once the second round has closed.
import server/backend { User }
import ../share/question { Key, Question, Solution }
import ../share/tally { Change, Tally }
import ./access
import ./figures
import ./meeting { Part }
import ./reports { PartReport }
import ./scoring { Student }
import ./sheet { Pick }
import ./state { State }

// `change` is none if these answers don't count.
pub data Reviewed {
  question: Question,
  solution: Solution,
  first: Pick?,
  second: Pick?,
  change: Change?,
}

pub data MyResults { gains: Tally, review: List<Reviewed>, presented: List<PartReport> }

export query mine(user: User, db: State, meeting_id: Text) -> MyResults {
  claim succeeds == (db.meetings.row(meeting_id)?.stage == :closed)
  claim if succeeds { figures.is_gains(result.gains, db, meeting_id, user.id) }

  // They get a report on each part that they presented, and on no other.
  claim if succeeds and db.meetings.row(meeting_id) is some(closed) {
    own = closed.parts.filter(part => part.outline.presenter_id == user.id)
    result.presented.size == own.size
      and every i, part in own { result.presented[i].is_of(db, meeting_id, part) }
  }

  // The answers that they review are their own.
  claim if succeeds {
    every row in result.review {
      row.first == db.saved_sheet(meeting_id, user.id, :first).pick_for(row.question)
        and row.second == db.saved_sheet(meeting_id, user.id, :second).pick_for(row.question)
        and row.solution == db.saved_solution(meeting_id, row.question.id)
    }
  }

  finished = access.finished(db, user, meeting_id)
  (saved, me) = (finished.meeting, finished.student(user.id))
  MyResults {
    gains: finished.gains_of(me),
    review: saved.parts.flat_map(part => {
      saved.questions_on(part).map(question => reviewed(me, part, question, finished.key))
    }),
    presented: saved.parts_of(user.id).map(part => reports.on_part(finished, part)),
  }
}

fn reviewed(me: Student, part: Part, question: Question, key: Key) -> Reviewed {
  Reviewed {
    question,
    solution: key.solution_to(question),
    first: me.first.pick_for(question),
    second: me.second.pick_for(question),
    change: scoring.change_on(me, part, question, key),
  }
}
