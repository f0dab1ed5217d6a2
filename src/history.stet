// Results over all the meetings that have closed.
import server/backend { Staff, User }
import ../share/tally { Tally }
import ./access
import ./account
import ./finished { Finished }
import ./meeting { Details }
import ./state { State }

// `presenting` covers all the parts that the student presented, and is none if there weren't any.
pub data MeetingResult { key id: Text, details: Details, listening: Tally, presenting: Tally? }

// The meetings at which this student presented or their answers counted, latest first.
export query mine(user: User, db: State) -> List<MeetingResult> {
  results = access.all_finished(db).map(finished => result_at(finished, user.id))
  results
    .filter(it => it.presenting is not none or it.listening.total() > 0)
    .sorted_by(it => (it.details.day, it.details.starts))
    .reversed()
}

fn result_at(finished: Finished, user_id: Str) -> MeetingResult {
  talks = finished.meeting.parts_of(user_id).map(part => finished.talk_tally(part))
  MeetingResult {
    id: finished.id,
    details: finished.meeting.details,
    listening: finished.gains_of(finished.student(user_id)),
    presenting: if talks.is_empty() { none } else { Tally.sum(talks) },
  }
}

// `times` counts a presenter's talks, or the meetings at which a listener's answers counted.
pub data Standing { id: Text, name: Text, times: Size, tally: Tally }

pub data Standings { presenters: List<Standing>, listeners: List<Standing> }

export query of_lab(_head: Staff, db: State) -> Standings {
  var talks = Map<Text, List<Tally>>(), gains = Map<Text, List<Tally>>()
  for finished in access.all_finished(db) {
    for part in finished.meeting.parts {
      presenter_id = part.outline.presenter_id else continue
      talks.get_or_insert(presenter_id, []).push(finished.talk_tally(part))
    }

    for student in finished.students {
      tally = finished.gains_of(student)
      if tally.total() > 0 { gains.get_or_insert(student.id, []).push(tally) }
    }
  }

  Standings { presenters: standings(db, talks), listeners: standings(db, gains) }
}

fn standings(db: State, tallies: Map<Text, List<Tally>>) -> List<Standing> {
  tallies.map((id, own) => Standing {
    id,
    name: account.name_of(db, id),
    times: own.size,
    tally: Tally.sum(own),
  })
}
