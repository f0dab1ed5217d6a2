// A meeting that has closed, with all that its results are worked out from. Results aren't saved,
// so they follow a correction to the key.
import ../share/question { Key }
import ../share/tally { Tally }
import ./figures
import ./meeting { Meeting, Part }
import ./scoring { Student }
import ./state { State }

// `students` has everyone who answered anything, so this is never sent to a page.
pub data Finished { id: Text, meeting: Meeting, key: Key, students: List<Student> }

pub spec fn Finished.is_read_from(self, db: State) -> Bool {
  identical(db.meetings.row(@id), some(@meeting))
    and identical(@key, db.saved_key(@id))
    and identical(@students, db.saved_students(@id))
}

pub fn Finished.talk_tally(self, part: Part) -> Tally {
  claim every db: State {
    if @is_read_from(db) { figures.is_talk_result(result, db, @id, part) }
  }

  scoring.part_tally(@students, part, @meeting.questions_on(part), @key)
}

pub fn Finished.gains_of(self, student: Student) -> Tally {
  claim every db: State {
    if @is_read_from(db) and identical(student, db.saved_student(@id, student.id)) {
      figures.is_gains(result, db, @id, student.id)
    }
  }

  scoring.listener_tally(student, @meeting, @key)
}

// How many questions have another right answer than at closing, or have been struck or restored.
pub fn Finished.count_corrected(self) -> Size {
  claim result == figures.count_corrected(@meeting, @key)
  claim every db: State {
    if @is_read_from(db) { figures.is_count_corrected(result, db, @id) }
  }

  @meeting.given_parts().sum(part => @count_corrected_on(part))
}

fn Finished.count_corrected_on(self, part: Part) -> Size {
  claim result == figures.asked_on(@meeting, part).count(it => figures.is_corrected(@key, it))

  @meeting.questions_on(part).count(question => @key.is_corrected(question))
}
