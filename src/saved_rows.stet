// How a claim reads the saved keys, answers and absences. None of this is built, and the code has
// its own ways in access.stet, so that one slip can't change both.
part of state

pub spec fn State.closed_ids(self) -> [Text] {
  @meetings.entries().map(entry => entry.0).filter(id => @meetings.row(id)?.stage == :closed)
}

pub spec fn State.saved_key(self, meeting_id: Str) -> Key {
  stored = @keys.row(meeting_id) else return Key {}
  stored.read(private_rows.read_as(stored.owner)) else Key {}
}

pub spec fn State.saved_solution(self, meeting_id: Str, question_id: Str) -> Solution? {
  @saved_key(meeting_id).solutions.get(question_id)
}

// A student who has answered nothing has an empty sheet.
pub spec fn State.saved_sheet(self, meeting_id: Str, student_id: Str, round: Round) -> Sheet {
  sheets = match round {
    :first => @first_answers
    :second => @second_answers
  }

  stored = sheets.row((meeting_id, student_id)) else return Sheet {}
  stored.read(private_rows.read_as(stored.owner)) else Sheet {}
}

pub spec fn State.saved_absence(self, meeting_id: Str, student_id: Str) -> Absence {
  stored = @absences.row((meeting_id, student_id)) else return Absence {}
  stored.read(private_rows.read_as(stored.owner)) else Absence {}
}

pub spec fn State.saved_student(self, meeting_id: Str, id: Text) -> Student {
  Student {
    id,
    first: @saved_sheet(meeting_id, id, :first),
    second: @saved_sheet(meeting_id, id, :second),
    missed: @saved_absence(meeting_id, id).part_ids,
  }
}

// The keys of this meeting's sheets, in order.
pub spec fn keys_at(sheets: Sheets, meeting_id: Str) -> [(Text, Text)] {
  sheets.entries().map(entry => entry.0).filter(key => key.0 == meeting_id)
}

// Everyone who answered in the first round, and then those who only answered in the second.
pub spec fn State.saved_students(self, meeting_id: Str) -> [Student] {
  in_first = keys_at(@first_answers, meeting_id)
  late = keys_at(@second_answers, meeting_id).filter(key => not in_first.has(key))
  (in_first + late).map(key => @saved_student(meeting_id, key.1))
}

// Nobody who answered is left out or counted twice, and nobody comes from another meeting.
pub proof fn each_student_is_there_once(db: State, meeting_id: Text, id: Text) {
  spec has_answered = db.first_answers.row((meeting_id, id)) is not none
    or db.second_answers.row((meeting_id, id)) is not none
  claim db.saved_students(meeting_id).count(student => student.id == id) == Int(has_answered)
  claim every student in db.saved_students(meeting_id) {
    identical(student, db.saved_student(meeting_id, student.id))
  }

  spec in_first = keys_at(db.first_answers, meeting_id)
  spec in_second = keys_at(db.second_answers, meeting_id)
  spec late = in_second.filter(key => not in_first.has(key))
  key_is_there_once(db.first_answers, meeting_id, id)
  key_is_there_once(db.second_answers, meeting_id, id)
  prove late.count(key => key.1 == id)
    == if in_first.has((meeting_id, id)) { 0 } else { in_second.count(key => key.1 == id) }
}

pub proof fn key_is_there_once(sheets: Sheets, meeting_id: Text, id: Text) {
  spec keys = keys_at(sheets, meeting_id)
  claim keys.has((meeting_id, id)) == (sheets.row((meeting_id, id)) is not none)
  claim keys.count(key => key.1 == id) == Int(sheets.row((meeting_id, id)) is not none)

  prove keys.all_distinct(key => key.1)
}
