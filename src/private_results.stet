// Proves that a student learns nothing about another presenter's result, even once a meeting has
// closed: someone else's answers and marks only matter on the parts that the student presented.
part of secrecy

pub fn other_talks_change_no_result(
  edit db: State,
  tx: Tx,
  user: User,
  id: Text,
  place: (Text, Text),
  other: Row,
) -> ProofOnly<Bool> fails nothing {
  claim result

  spec was = db
  before = outcome_of(db, tx, user, :results(id))
  replace_row(edit db, place, other)
  after = outcome_of(db, tx, user, :results(id))
  spec is_hidden = differs_on_other_talks(was, db, user.id, place)
  prove if is_hidden and before is :results(a) and after is :results(b) { identical(a, b) } by {
    if before is :results(x) and after is :results(y) {
      same_results_despite_answers(was, db, user.id, place, id, x, y)
    }
  }

  proof_only(not is_hidden or identical(before, after))
}

// A history is made from `all_results`, so this compares those row by row.
pub fn other_talks_change_no_history(
  edit db: State,
  tx: Tx,
  user: User,
  place: (Text, Text),
  other: Row,
) -> ProofOnly<Bool> fails nothing {
  claim result

  spec was = db
  (before, earlier) = (outcome_of(db, tx, user, :history), history.all_results(db, user))
  replace_row(edit db, place, other)
  (after, later) = (outcome_of(db, tx, user, :history), history.all_results(db, user))
  spec is_hidden = differs_on_other_talks(was, db, user.id, place)
  prove every i in 0..earlier.size {
    if is_hidden { identical(earlier[i], later[i]) }
  } by {
    same_history_row_despite_answers(was, db, user.id, place, earlier[i], later[i])
  }

  proof_only(not is_hidden or identical(before, after))
}

// Whether `place` is someone else's, and has the same answers and marks in both on the parts that
// `user_id` presents. Anything else about it may differ.
spec fn differs_on_other_talks(was: State, db: State, user_id: Str, place: (Text, Text)) -> Bool {
  (meeting_id, student_id) = place
  student_id != user_id
    and if was.meetings.row(meeting_id) is some(saved) {
      every part in saved.parts {
        part.outline.presenter_id != user_id or every question in figures.asked_on(saved, part) {
          answers_alike(
            was.saved_student(meeting_id, student_id),
            db.saved_student(meeting_id, student_id),
            part,
            question,
          )
        }
      }
    }
}

spec fn answers_alike(a: Student, b: Student, part: Part, question: Question) -> Bool {
  a.missed.has(part.id) == b.missed.has(part.id)
    and a.first.pick_for(question) == b.first.pick_for(question)
    and a.second.pick_for(question) == b.second.pick_for(question)
}

// ## Lemmas
// Each reply is fixed by counts of the saved answers, and these show that none of those moves when
// one student's rows differ. Those in withheld_key.stet do the same for a key, and have matching
// names.

// Whether only this student's answers and missed talks at this meeting differ.
spec fn differs_only_at(was: State, db: State, place: (Text, Text)) -> Bool {
  identical(db, State {
    ..was,
    first_answers: db.first_answers,
    second_answers: db.second_answers,
    absences: db.absences,
  })
    and every key: (Text, Text) {
      key == place
        or (identical(db.first_answers.row(key), was.first_answers.row(key))
          and identical(db.second_answers.row(key), was.second_answers.row(key))
          and identical(db.absences.row(key), was.absences.row(key)))
    }
}

// This user's results at a meeting are the same.
proof fn same_results_despite_answers(
  was: State,
  db: State,
  user_id: Text,
  place: (Text, Text),
  id: Text,
  a: MyResults,
  b: MyResults,
) {
  require differs_only_at(was, db, place), differs_on_other_talks(was, db, user_id, place)
  require a.is_of(was, id, user_id), b.is_of(db, id, user_id)
  claim identical(a, b)

  saved = db.meetings.row(id) else return
  own = figures.given_by(saved, user_id)
  prove every i, part in own { identical(a.presented[i], b.presented[i]) } by {
    same_part_report_despite_answers(was, db, place, id, saved, part)
  }
}

// This user's row for a meeting in their history is the same.
proof fn same_history_row_despite_answers(
  was: State,
  db: State,
  user_id: Text,
  place: (Text, Text),
  a: MeetingResult,
  b: MeetingResult,
) {
  require differs_only_at(was, db, place), differs_on_other_talks(was, db, user_id, place)
  require a.is_of(was, user_id), b.is_of(db, user_id), a.id == b.id
  claim identical(a, b)

  id = a.id
  saved = db.meetings.row(id) else return
  own = figures.given_by(saved, user_id)
  prove every part in own {
    every change: Change {
      figures.of_talk(was, id, saved, part, change) == figures.of_talk(db, id, saved, part, change)
    }
  } by {
    same_part_report_despite_answers(was, db, place, id, saved, part)
  }

  prove every change: Change {
    own.sum(part => figures.of_talk(was, id, saved, part, change))
      == own.sum(part => figures.of_talk(db, id, saved, part, change))
  }
}

// A talk's counts and its report are the same, if that student answered each of its questions
// alike.
proof fn same_part_report_despite_answers(
  was: State,
  db: State,
  place: (Text, Text),
  id: Text,
  saved: Meeting,
  part: Part,
) {
  require differs_only_at(was, db, place), identical(db.meetings.row(id), some(saved))
  require every question in figures.asked_on(saved, part) {
    answers_alike(was.saved_student(id, place.1), db.saved_student(id, place.1), part, question)
  }

  claim every change: Change {
    figures.of_talk(was, id, saved, part, change) == figures.of_talk(db, id, saved, part, change)
  }

  claim every a: PartReport {
    every b: PartReport {
      if a.is_of(was, id, part) and b.is_of(db, id, part) { identical(a, b) }
    }
  }

  spec asked = figures.asked_on(saved, part)
  spec key = db.saved_key(id)
  prove identical(was.saved_key(id), key)
  same_count_despite_answers(
    was,
    db,
    place,
    id,
    it => asked.any(question => counts(it, part, question, key)),
  )
  prove every question in asked {
    every change: Change {
      was.saved_students(id).count(it => counts_as(it, part, question, key, change))
        == db.saved_students(id).count(it => counts_as(it, part, question, key, change))
    }
  } by {
    same_question_report_despite_answers(was, db, place, id, part, question)
  }

  prove every question in asked {
    every a: QuestionReport {
      every b: QuestionReport {
        if a.is_of(part, question, was.saved_students(id), key)
            and b.is_of(part, question, db.saved_students(id), key) {
          identical(a, b)
        }
      }
    }
  } by {
    same_question_report_despite_answers(was, db, place, id, part, question)
  }
}

// A question's counts and its report are the same, if that student answered it alike in both.
proof fn same_question_report_despite_answers(
  was: State,
  db: State,
  place: (Text, Text),
  id: Text,
  part: Part,
  question: Question,
) {
  require differs_only_at(was, db, place)
  require answers_alike(
    was.saved_student(id, place.1),
    db.saved_student(id, place.1),
    part,
    question,
  )

  spec key = db.saved_key(id)
  spec earlier = was.saved_students(id)
  spec later = db.saved_students(id)
  claim every change: Change {
    earlier.count(it => counts_as(it, part, question, key, change))
      == later.count(it => counts_as(it, part, question, key, change))
  } by {
    same_count_despite_answers(was, db, place, id, it => counts_as(it, part, question, key, change))
  }

  claim every a: QuestionReport {
    every b: QuestionReport {
      if a.is_of(part, question, earlier, key) and b.is_of(part, question, later, key) {
        identical(a, b)
      }
    }
  } by {
    if a.is_of(part, question, earlier, key) and b.is_of(part, question, later, key) {
      unfold a.is_of(part, question, earlier, key)
      unfold b.is_of(part, question, later, key)
      prove every change: Change { a.tally.count(change) == b.tally.count(change) } by {
        same_count_despite_answers(
          was,
          db,
          place,
          id,
          it => counts_as(it, part, question, key, change),
        )
      }

      prove every x in a.votes {
        x.before == later.count(
          it => counts(it, part, question, key) and it.first.pick_for(question) == x.pick
        )
      } by {
        same_count_despite_answers(
          was,
          db,
          place,
          id,
          it => counts(it, part, question, key) and it.first.pick_for(question) == x.pick,
        )
      }

      prove every x in a.votes {
        x.after == later.count(
          it => counts(it, part, question, key) and it.second.pick_for(question) == x.pick
        )
      } by {
        same_count_despite_answers(
          was,
          db,
          place,
          id,
          it => counts(it, part, question, key) and it.second.pick_for(question) == x.pick,
        )
      }

      prove a.votes.map(it => it.pick) == b.votes.map(it => it.pick)
      prove every x in a.votes {
        every y in b.votes {
          x.pick != y.pick or (x.before == y.before and x.after == y.after)
        }
      } by {
        if x.pick == y.pick { prove identical(x.pick, y.pick) }
      }

      reports.same_counts(a, b)
    }
  }
}

// A count of a meeting's students doesn't move if the one who differs is counted in both or
// neither.
proof fn same_count_despite_answers(
  was: State,
  db: State,
  place: (Text, Text),
  id: Text,
  f: fn(Student) -> Bool,
) {
  require differs_only_at(was, db, place)
  require f(was.saved_student(id, place.1)) == f(db.saved_student(id, place.1))
  require every student: Student { not student.first.answers.is_empty() or not f(student) }
  claim was.saved_students(id).count(f) == db.saved_students(id).count(f)

  split_count(was, id, place.1, f)
  split_count(db, id, place.1, f)
  spec a = state.keys_at(was.first_answers, id).filter(key => key.1 != place.1)
  same_other_sheets(was.first_answers, db.first_answers, id, place.1)
  sum_same(
    a,
    key => Int(f(was.saved_student(id, key.1))),
    key => Int(f(db.saved_student(id, key.1))),
  )
}

// Takes one student out of a count. It uses a sum, as the prover couldn't follow a filter's count.
proof fn split_count(db: State, id: Text, one: Text, f: fn(Student) -> Bool) {
  require every student: Student { not student.first.answers.is_empty() or not f(student) }

  spec in_first = state.keys_at(db.first_answers, id)
  claim db.saved_students(id).count(f)
    == Int(f(db.saved_student(id, one)))
      + in_first.filter(key => key.1 != one).sum(key => Int(f(db.saved_student(id, key.1))))

  spec late = state.keys_at(db.second_answers, id).filter(key => not in_first.has(key))
  prove every key in late { db.first_answers.row((id, key.1)) is none } by {
    state.key_is_there_once(db.first_answers, id, key.1)
  }

  prove every key in late { not f(db.saved_student(id, key.1)) }
  prove db.saved_students(id).count(f) == in_first.count(key => f(db.saved_student(id, key.1)))
  prove db.saved_students(id).count(f) == in_first.sum(key => Int(f(db.saved_student(id, key.1))))
  state.key_is_there_once(db.first_answers, id, one)
  filter_sum(in_first, key => key.1 != one, key => Int(f(db.saved_student(id, key.1))))
  spec own = in_first.filter(key => not (key.1 != one))
  prove own.size == Int(db.first_answers.row((id, one)) is not none)
  prove every key in own { key.1 == one }
  prove own.sum(key => Int(f(db.saved_student(id, key.1))))
      == Int(f(db.saved_student(id, one))) by {
    cases own.size == 0
  }
}

// Two tables list the same sheets at a meeting, once the one student in whom they differ is left
// out.
proof fn same_other_sheets(was: Sheets, now: Sheets, id: Text, left_out: Text) {
  require every key: (Text, Text) {
    key.1 == left_out or (was.row(key) is none) == (now.row(key) is none)
  }

  spec a = state.keys_at(was, id).filter(key => key.1 != left_out)
  spec b = state.keys_at(now, id).filter(key => key.1 != left_out)
  claim identical(a, b)

  lists_other_sheets(was, id, left_out)
  lists_other_sheets(now, id, left_out)
  same_members_sorted(a, b, (x, y) => x < y)
}

// That list is in order, and has just the others' sheets.
proof fn lists_other_sheets(sheets: Sheets, id: Text, left_out: Text) {
  spec keys = state.keys_at(sheets, id)
  spec rest = keys.filter(key => key.1 != left_out)
  claim rest.strictly_sorted((a, b) => a < b)
  claim every key: (Text, Text) {
    rest.has(key) == (key.0 == id and key.1 != left_out and sheets.row(key) is not none)
  } by {
    state.key_is_there_once(sheets, id, key.1)
  }

  prove keys.strictly_sorted((a, b) => a < b)
}
