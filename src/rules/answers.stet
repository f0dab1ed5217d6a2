// The rules on when a sheet of answers may change, and who may change it.
part of state

fn keep_answer_rules(before: State, after: State, edit tx: saved_state.Tx) {
  // A sheet is only removed along with its meeting, which can't be deleted once it has opened.
  first_are_in_time = tx.keeps_rule(
    "first answers lock when the meeting opens",
    after.first_answers.all_changes(before.first_answers, (key, _, sheet) => {
      if sheet is none {
        not after.meetings.has(key.0)
      } else {
        before.stage_of(key.0) == :first_round
      }
    }),
  )
  proved require first_are_in_time

  second_are_in_time = tx.keeps_rule(
    "second answers are given during the second round",
    after.second_answers.all_changes(before.second_answers, (key, _, sheet) => {
      sheet is not none and before.stage_of(key.0) == :second_round
    }),
  )
  proved require second_are_in_time

  sheets_are_own = tx.keeps_rule(
    "only a student answers, and only for themselves",
    are_own(before.first_answers, after.first_answers, tx)
      and are_own(before.second_answers, after.second_answers, tx),
  )
  proved require sheets_are_own

  // `tx.role` is the role that the request began with, and it may have been raised since.
  no_head_answers = tx.keeps_rule(
    "no answer is saved for someone who is a head by then",
    are_of_students(before.first_answers, after.first_answers, tx)
      and are_of_students(before.second_answers, after.second_answers, tx),
  )
  proved require no_head_answers
}

// Whether each sheet that was added or edited is the caller's, and the caller is a student.
fn are_own(before: Sheets, after: Sheets, tx: saved_state.Tx) -> Bool {
  after.all_changes(before, (key, _, sheet) => {
    saved = sheet else return true
    key.1 == tx.user_id and saved.owner == tx.user_id and tx.role < Role.head.rank()
  })
}

// Whether nobody whose sheet was added or edited is a head as the change ends.
fn are_of_students(before: Sheets, after: Sheets, tx: saved_state.Tx) -> Bool {
  after.all_changes(before, (key, _, sheet) => {
    member = tx.members.get(key.1) else return true
    sheet is none or member.role < Role.head.rank()
  })
}
