// How far each student has got, so that a head knows when to move on.
import fields
import server/backend { Staff }
import ./access
import ./account
import ./state { database }

// These count questions. Those on a student's own parts are left out, since they don't count.
pub data Progress { key id: Text, name: Text, asked: Int, first: Int, second: Int }

pub Progress is fields.Fields

export query progress(head: Staff, meeting_id: Text) -> List<Progress> {
  db = database.state()
  saved = access.meeting_to_run(db, head, meeting_id)
  students = database.members().list().items.filter(member => {
    access.is_current_student(member) and not saved.sitting_out.has(member.id)
  })

  students.map(student => {
    asked = saved.questions_for(student.id)
    Progress {
      id: student.id,
      name: account.name_of(db, student.id),
      asked: asked.size,
      first: access.count_answered(db, head, meeting_id, :first, student.id, asked),
      second: access.count_answered(db, head, meeting_id, :second, student.id, asked),
    }
  })
}
