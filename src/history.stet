// Results over all the meetings that have closed.
import server/backend { Staff, User }
import ../share/tally { Tally }
import ./access
import ./account
import ./meeting { Details, Meeting }
import ./scoring
import ./state { State }

// `presenting` covers all the parts that the student presented, and is none if there weren't any.
pub data MeetingResult { key id: Text, details: Details, listening: Tally, presenting: Tally? }

// The latest meeting comes first.
export query mine(user: User, db: State) -> List<MeetingResult> {
  results = access.closed_meetings(db, user).map(((id, saved)) => result_at(db, user, id, saved))
  results.sorted_by(it => (it.details.day, it.details.starts)).reversed()
}

fn result_at(db: State, user: User, id: Str, saved: Meeting) -> MeetingResult {
  key = access.key(db, user, id)
  students = access.everyones_answers(db, user, id)
  talks = saved.parts_of(user.id).map(part => {
    scoring.part_tally(students, part, saved.questions_on(part), key)
  })

  MeetingResult {
    id,
    details: saved.details,
    listening: scoring.listener_tally(access.own_answers(db, user, id), saved, key),
    presenting: if talks.is_empty() { none } else { Tally.sum(talks) },
  }
}

// `times` counts a presenter's talks, or the meetings at which a listener's answers counted.
pub data Standing { id: Text, name: Text, times: Size, tally: Tally }

pub data Standings { presenters: List<Standing>, listeners: List<Standing> }

export query of_lab(head: Staff, db: State) -> Standings {
  user = User.of_staff(head)
  var talks = Map<Text, List<Tally>>(), gains = Map<Text, List<Tally>>()
  for (id, saved) in access.closed_meetings(db, user) {
    key = access.key(db, user, id)
    students = access.everyones_answers(db, user, id)
    for part in saved.parts {
      presenter_id = part.outline.presenter_id else continue
      tally = scoring.part_tally(students, part, saved.questions_on(part), key)
      talks.get_or_insert(presenter_id, []).push(tally)
    }

    for student in students {
      tally = scoring.listener_tally(student, saved, key)
      if tally.total() > 0 { gains.get_or_insert(student.id, []).push(tally) }
    }
  }

  Standings { presenters: standings(db, talks), listeners: standings(db, gains) }
}

fn standings(db: State, tallies: Map<Text, List<Tally>>) -> List<Standing> {
  tallies.map((id, own) => Standing {
    id,
    name: account.name_of(db, id),
    times: own.size,
    tally: Tally.sum(own),
  })
}
