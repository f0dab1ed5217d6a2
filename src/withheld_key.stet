// Proves that a student learns nothing about the key of a talk that wasn't given, even once the
// meeting has closed: its solutions, explanations and strikes make no difference to their results.
part of secrecy

pub fn withheld_key_changes_no_result(
  edit db: State,
  tx: Tx,
  user: User,
  id: Text,
  meeting_id: Text,
  other: Private<Key>,
) -> ProofOnly<Bool> fails nothing {
  claim result

  spec was = db
  before = outcome_of(db, tx, user, :results(id))
  db.keys.put(meeting_id, other)
  after = outcome_of(db, tx, user, :results(id))
  spec is_hidden = differs_on_talks_not_given(was, db)
  prove if is_hidden and before is :results(a) and after is :results(b) { identical(a, b) } by {
    if before is :results(x) and after is :results(y) {
      same_results_despite_key(was, db, user.id, id, x, y)
    }
  }

  proof_only(not is_hidden or identical(before, after))
}

pub fn withheld_key_changes_no_history(
  edit db: State,
  tx: Tx,
  user: User,
  meeting_id: Text,
  other: Private<Key>,
) -> ProofOnly<Bool> fails nothing {
  claim result

  spec was = db
  (before, earlier) = (outcome_of(db, tx, user, :history), history.all_results(db, user))
  db.keys.put(meeting_id, other)
  (after, later) = (outcome_of(db, tx, user, :history), history.all_results(db, user))
  spec is_hidden = differs_on_talks_not_given(was, db)
  prove every i in 0..earlier.size {
    if is_hidden { identical(earlier[i], later[i]) }
  } by {
    same_history_row_despite_key(was, db, user.id, earlier[i], later[i])
  }

  proof_only(not is_hidden or identical(before, after))
}

// Whether only keys differ, and they say the same of each question on a talk that was given.
spec fn differs_on_talks_not_given(was: State, db: State) -> Bool {
  identical(db, State { ..was, keys: db.keys }) and every id: Text {
    if db.meetings.row(id) is some(saved) {
      agree_on_given(saved, was.saved_key(id), db.saved_key(id))
    }
  }
}

spec fn agree_on_given(saved: Meeting, a: Key, b: Key) -> Bool {
  every part in saved.parts {
    not part.is_given
      or every question in figures.asked_on(saved, part) { agree_on(question, a, b) }
  }
}

spec fn agree_on(question: Question, a: Key, b: Key) -> Bool {
  identical(a.solutions.get(question.id), b.solutions.get(question.id))
    and a.at_closing.get(question.id) == b.at_closing.get(question.id)
    and a.struck.get(question.id) == b.struck.get(question.id)
    and a.struck_at_closing.get(question.id) == b.struck_at_closing.get(question.id)
}

// ## Lemmas
// These compare replies under two keys that differ only on talks that weren't given. Those in
// private_results.stet do the same for someone else's answers, and have matching names.

// This user's results at a meeting are the same.
proof fn same_results_despite_key(
  was: State,
  db: State,
  user_id: Text,
  id: Text,
  a: MyResults,
  b: MyResults,
) {
  require differs_on_talks_not_given(was, db), a.is_of(was, id, user_id), b.is_of(db, id, user_id)
  claim identical(a, b)

  saved = db.meetings.row(id) else return
  prove identical(was.saved_student(id, user_id), db.saved_student(id, user_id))
  same_listener_figures_despite_key(
    db.saved_student(id, user_id),
    saved,
    was.saved_key(id),
    db.saved_key(id),
  )
  prove every i, part in figures.given_by(saved, user_id) {
    identical(a.presented[i], b.presented[i])
  } by {
    same_part_report_despite_key(was, db, id, saved, part)
  }
}

// This user's row for a meeting in their history is the same.
proof fn same_history_row_despite_key(
  was: State,
  db: State,
  user_id: Text,
  a: MeetingResult,
  b: MeetingResult,
) {
  require differs_on_talks_not_given(was, db),
    a.is_of(was, user_id),
    b.is_of(db, user_id),
    a.id == b.id
  claim identical(a, b)

  id = a.id
  saved = db.meetings.row(id) else return
  own = figures.given_by(saved, user_id)
  prove identical(was.saved_student(id, user_id), db.saved_student(id, user_id))
  same_listener_figures_despite_key(
    db.saved_student(id, user_id),
    saved,
    was.saved_key(id),
    db.saved_key(id),
  )
  prove every part in own {
    every change: Change {
      figures.of_talk(was, id, saved, part, change) == figures.of_talk(db, id, saved, part, change)
    }
  } by {
    same_part_report_despite_key(was, db, id, saved, part)
  }

  prove every change: Change {
    own.sum(part => figures.of_talk(was, id, saved, part, change))
      == own.sum(part => figures.of_talk(db, id, saved, part, change))
  }
}

// A listener's gains and review are the same, and so is the number of corrected questions.
proof fn same_listener_figures_despite_key(me: Student, saved: Meeting, a: Key, b: Key) {
  require agree_on_given(saved, a, b)
  claim every change: Change {
    figures.of_listener(me, saved, a, change) == figures.of_listener(me, saved, b, change)
  }

  claim figures.was_listener(me, saved, a) == figures.was_listener(me, saved, b)
  claim figures.count_corrected(saved, a) == figures.count_corrected(saved, b)
  claim identical(results.rows_for(me, saved, a), results.rows_for(me, saved, b))

  spec given = figures.given(saved)
  prove every part in given {
    every question in figures.asked_on(saved, part) { agree_on(question, a, b) }
  }

  prove every part in given {
    figures.asked_on(saved, part).count(it => figures.is_corrected(a, it))
      == figures.asked_on(saved, part).count(it => figures.is_corrected(b, it))
  } by {
    count_same(
      figures.asked_on(saved, part),
      it => figures.is_corrected(a, it),
      it => figures.is_corrected(b, it),
    )
  }

  prove every part in given {
    identical(
      figures.asked_on(saved, part).map(it => results.row_for(me, part, it, a)),
      figures.asked_on(saved, part).map(it => results.row_for(me, part, it, b)),
    )
  } by {
    map_same(
      figures.asked_on(saved, part),
      it => results.row_for(me, part, it, a),
      it => results.row_for(me, part, it, b),
    )
  }
}

// A talk's counts and its report are the same, if the keys agree on each of its questions.
proof fn same_part_report_despite_key(was: State, db: State, id: Text, saved: Meeting, part: Part) {
  require identical(db, State { ..was, keys: db.keys }), identical(db.meetings.row(id), some(saved))
  require every question in figures.asked_on(saved, part) {
    agree_on(question, was.saved_key(id), db.saved_key(id))
  }

  claim every change: Change {
    figures.of_talk(was, id, saved, part, change) == figures.of_talk(db, id, saved, part, change)
  }

  claim every a: PartReport {
    every b: PartReport {
      if a.is_of(was, id, part) and b.is_of(db, id, part) { identical(a, b) }
    }
  }

  spec asked = figures.asked_on(saved, part)
  spec students = db.saved_students(id)
  spec earlier = was.saved_key(id)
  spec later = db.saved_key(id)
  prove identical(was.saved_students(id), students)
  count_same(
    students,
    it => asked.any(question => counts(it, part, question, earlier)),
    it => asked.any(question => counts(it, part, question, later)),
  )
  prove every question in asked {
    every a: QuestionReport {
      every b: QuestionReport {
        if a.is_of(part, question, students, earlier) and b.is_of(part, question, students, later) {
          identical(a, b)
        }
      }
    }
  } by {
    same_question_report_despite_key(students, part, question, earlier, later)
  }
}

// A question's report is the same, if the keys agree on it.
proof fn same_question_report_despite_key(
  students: [Student],
  part: Part,
  question: Question,
  earlier: Key,
  later: Key,
) {
  require agree_on(question, earlier, later)
  claim every a: QuestionReport {
    every b: QuestionReport {
      if a.is_of(part, question, students, earlier) and b.is_of(part, question, students, later) {
        identical(a, b)
      }
    }
  } by {
    if a.is_of(part, question, students, earlier) and b.is_of(part, question, students, later) {
      unfold a.is_of(part, question, students, earlier)
      unfold b.is_of(part, question, students, later)
      reports.same_counts(a, b)
    }
  }
}
