// Everyone's results at one meeting, for a head.
import server/backend { Staff, User }
import ../share/tally { Tally }
import ./access
import ./account
import ./reports { PartReport }
import ./state { State }

pub data Listener { id: Text, name: Text, gains: Tally }

// `listeners` has everyone who answered anything, even if none of it counts.
pub data Overview { tally: Tally, reports: List<PartReport>, listeners: List<Listener> }

export query of_meeting(head: Staff, db: State, meeting_id: Text) -> Overview {
  finished = access.finished(db, User.of_staff(head), meeting_id)
  by_part = finished.meeting.parts.map(part => reports.on_part(finished, part))
  Overview {
    tally: Tally.sum(by_part.map(report => report.tally)),
    reports: by_part,
    listeners: finished.students.map(student => Listener {
      id: student.id,
      name: account.name_of(db, student.id),
      gains: finished.gains_of(student),
    }),
  }
}
