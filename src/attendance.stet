// Who missed which talks. Everyone unmarked is present.
import calls
import server/backend { Staff, Tx }
import server/members { Members }
import server/private_rows { Private }
import ./access
import ./account
import ./state { Absence, database, State }

// `missed` has the ids of parts.
pub data Attendee { key id: Text, name: Text, missed: List<Text> }

// Everyone who can be marked at this meeting.
export query list(head: Staff, meeting_id: Text) -> List<Attendee> {
  attendees(database.state(), database.members(), head, meeting_id)
}

pub fn attendees(db: State, everyone: Members, head: Staff, meeting_id: Str) -> List<Attendee> {
  saved = access.meeting_to_run(db, head, meeting_id)
  everyone.list().items
    .filter(member => access.may_be_marked(db, meeting_id, saved, member))
    .map(member => Attendee {
      id: member.id,
      name: account.name_of(db, member.id),
      missed: access.missed_by(db, head, meeting_id, member.id),
    })
}

// Marks these talks or takes their marks back. The student's other marks stay, so two heads can
// work down the same list.
export mutation set_missed(
  head: Staff,
  edit db: State,
  edit tx: Tx,
  meeting_id: Text,
  student_id: Text,
  part_ids: List<Text>,
  is_missed: Bool,
) {
  spec was = old db
  claim succeeds == may_mark(was, (old tx).members, meeting_id, student_id, part_ids)
  claim identical(db, State { ..was, absences: db.absences })
    and db.absences.differs_only_at(was.absences, (meeting_id, student_id))

  claim if succeeds and db.meetings.row(meeting_id) is some(held) {
    every part in held.parts {
      db.saved_absence(meeting_id, student_id).part_ids.has(part.id)
        == if part_ids.has(part.id) {
          is_missed
        } else {
          was.saved_absence(meeting_id, student_id).part_ids.has(part.id)
        }
    }
  }

  saved = access.meeting_to_run(db, head, meeting_id)
  saved.check_under_way()
  for id in part_ids { _ = saved.place_of_part(id) }
  member = tx.members.get(student_id) else fail calls.not_found("They're no longer in the lab.")
  if not access.may_be_marked(db, meeting_id, saved, member) {
    fail calls.invalid("They aren't a student at this meeting.")
  }

  earlier = access.missed_by(db, head, meeting_id, student_id)
  missed = saved.parts
    .map(part => part.id)
    .filter(id => if part_ids.has(id) { is_missed } else { earlier.has(id) })

  db.absences.put((meeting_id, student_id), Private(student_id, Absence { part_ids: missed }))
}

// When a mark has to be accepted. Who can be marked is only tested.
spec fn may_mark(db: State, everyone: Members, id: Str, student_id: Str, part_ids: [Text]) -> Bool {
  db.meetings.row(id) is some(saved)
    and saved.stage is :talks | :second_round
    and part_ids.all(part_id => saved.parts.any(part => part.id == part_id))
    and everyone.get(student_id) is some(member)
    and access.may_be_marked(db, id, saved, member)
}
