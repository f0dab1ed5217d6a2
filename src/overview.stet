// Everyone's results at one meeting, for a head.
import server/backend { Staff, User }
import ../share/tally { Change, Tally }
import ./access
import ./account
import ./figures
import ./reports { PartReport }
import ./state { State }

pub data Listener { id: Text, name: Text, gains: Tally }

// `reports` has the talks that were given. `listeners` has everyone who answered anything, even if
// none of it counts. `corrected` counts the questions whose right answer or strike isn't what it
// was at closing.
pub data Overview {
  tally: Tally,
  reports: List<PartReport>,
  listeners: List<Listener>,
  corrected: Size,
}

export query of_meeting(head: Staff, db: State, meeting_id: Text) -> Overview {
  claim succeeds == (db.meetings.row(meeting_id)?.stage == :closed)
  claim if succeeds {
    db.meetings.row(meeting_id) is some(closed)
      and result.reports.size == figures.given(closed).size
      and every i, part in figures.given(closed) { result.reports[i].is_of(db, meeting_id, part) }
  }

  claim if succeeds {
    result.listeners.map(listener => listener.id)
        == db.saved_students(meeting_id).map(student => student.id)
      and every listener in result.listeners {
        figures.is_gains(listener.gains, db, meeting_id, listener.id)
      }
  }

  claim if succeeds {
    every change: Change {
      result.tally.count(change) == result.reports.sum(report => report.tally.count(change))
    }
  }

  claim if succeeds { figures.is_count_corrected(result.corrected, db, meeting_id) }

  finished = access.finished(db, User.of_staff(head), meeting_id)
  by_part = finished.meeting.given_parts().map(part => reports.on_part(finished, part))
  Overview {
    tally: Tally.sum(by_part.map(report => report.tally)),
    reports: by_part,
    listeners: finished.students.map(student => Listener {
      id: student.id,
      name: account.name_of(db, student.id),
      gains: finished.gains_of(student),
    }),
    corrected: finished.count_corrected(),
  }
}
