// Everyone's results at one meeting, for a head.
import server/backend { Staff, User }
import ../share/tally { Tally }
import ./access
import ./account
import ./reports { PartReport }
import ./scoring
import ./state { State }

pub data Listener { id: Text, name: Text, gains: Tally }

// `listeners` has everyone who answered anything, even if none of it counts.
pub data Overview { tally: Tally, reports: List<PartReport>, listeners: List<Listener> }

export query of_meeting(head: Staff, db: State, meeting_id: Text) -> Overview {
  user = User.of_staff(head)
  saved = access.closed_meeting(db, user, meeting_id)
  key = access.key(db, user, meeting_id)
  students = access.everyones_answers(db, user, meeting_id)
  by_part = saved.parts.map(part => reports.on_part(saved, part, students, key))
  Overview {
    tally: Tally.sum(by_part.map(report => report.tally)),
    reports: by_part,
    listeners: students.map(student => Listener {
      id: student.id,
      name: account.name_of(db, student.id),
      gains: scoring.listener_tally(student, saved, key),
    }),
  }
}
