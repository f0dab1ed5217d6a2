// How far each student has got, so that a head knows when to move on.
import fields
import server/backend { Staff }
import ./access
import ./account
import ./state { database }

// These count the questions that a student needs to finish each round, and then their answers.
pub data RosterRow {
  key id: Text,
  name: Text,
  asked_first: Int,
  asked_second: Int,
  first: Int,
  second: Int,
}

pub RosterRow is fields.Fields

// A row for each student who may answer. Its name is its address, and has nothing to do with the
// Progress screens, whose queries are in history.stet.
export query progress(head: Staff, meeting_id: Text) -> List<RosterRow> {
  db = database.state()
  saved = access.meeting_to_run(db, head, meeting_id)
  students = database.members().list().items.filter(member => {
    access.is_current_student(member) and not saved.sitting_out.has(member.id)
  })

  students.map(student => {
    missed = access.missed_by(db, head, meeting_id, student.id)
    in_first = saved.questions_for(student.id, :first, missed)
    in_second = saved.questions_for(student.id, :second, missed)
    RosterRow {
      id: student.id,
      name: account.name_of(db, student.id),
      asked_first: in_first.size,
      asked_second: in_second.size,
      first: access.count_answered(db, head, meeting_id, :first, student.id, in_first),
      second: access.count_answered(db, head, meeting_id, :second, student.id, in_second),
    }
  })
}
