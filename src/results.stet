// What a meeting comes to, once its second round has closed. Results aren't saved, but worked out
// from the answers each time, so they follow a correction to the key.
import server/backend { User }
import ../share/question { Key, Question, Solution }
import ../share/tally { Change, Tally }
import ./access
import ./meeting { Part }
import ./reports { PartReport }
import ./scoring { Student }
import ./sheet { Pick }
import ./state { State }

// `change` is none if these answers don't count.
pub data Reviewed {
  question: Question,
  solution: Solution,
  first: Pick?,
  second: Pick?,
  change: Change?,
}

pub data MyResults { gains: Tally, review: List<Reviewed>, presented: List<PartReport> }

export query mine(user: User, db: State, meeting_id: Text) -> MyResults {
  saved = access.closed_meeting(db, user, meeting_id)
  key = access.key(db, user, meeting_id)
  me = access.own_answers(db, user, meeting_id)
  students = access.everyones_answers(db, user, meeting_id)
  MyResults {
    gains: scoring.listener_tally(me, saved, key),
    review: saved.parts.flat_map(part => {
      saved.questions_on(part).map(question => reviewed(me, part, question, key))
    }),
    presented: saved.parts_of(user.id).map(part => reports.on_part(saved, part, students, key)),
  }
}

fn reviewed(me: Student, part: Part, question: Question, key: Key) -> Reviewed {
  Reviewed {
    question,
    solution: key.solution_to(question),
    first: me.first.pick_for(question),
    second: me.second.pick_for(question),
    change: scoring.change_on(me, part, question, key),
  }
}
