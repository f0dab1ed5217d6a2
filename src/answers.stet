// A student's own answers. Nothing here reads the key, so no reply can hint at it.
import calls
import server/backend { Tx, User }
import server/private_rows { Private }
import ../share/stage { Round }
import ./access
import ./meeting { Meeting }
import ./meetings
import ./roles { Role }
import ./sheet { Answer, Pick, Sheet }
import ./state { State }

// `reworded` lists the questions whose answers were discarded.
pub data Picks { by_question: Map<Text, Pick> = Map(), reworded: List<Text> = [] }

pub data MyAnswers { first: Picks, second: Picks }

export query mine(user: User, db: State, meeting_id: Text) -> MyAnswers {
  claim succeeds == meetings.may_be_shown(db, user, meeting_id)
  claim if succeeds {
    db.meetings.row(meeting_id) is some(asked)
      and shows_sheet(result.first, asked, db.saved_sheet(meeting_id, user.id, :first))
      and shows_sheet(result.second, asked, db.saved_sheet(meeting_id, user.id, :second))
  }

  saved = access.meeting(db, user, meeting_id)
  MyAnswers {
    first: picks_on(saved, access.own_sheet(db, user, meeting_id, :first)),
    second: picks_on(saved, access.own_sheet(db, user, meeting_id, :second)),
  }
}

spec fn shows_sheet(picks: Picks, saved: Meeting, sheet: Sheet) -> Bool {
  if saved.is_well_divided() {
    every question in saved.questions {
      picks.by_question.get(question.id) == sheet.pick_for(question)
    }
  }
}

fn picks_on(saved: Meeting, sheet: Sheet) -> Picks {
  claim shows_sheet(result, saved, sheet)

  var picks = Picks {}
  for done, question in saved.questions {
    invariant if saved.is_well_divided() {
      every i, it in saved.questions {
        picks.by_question.get(it.id) == if i < done { sheet.pick_for(it) } else { none }
      }
    }

    if sheet.pick_for(question) is some(pick) {
      picks.by_question[question.id] = pick
    } else if sheet.has_discarded(question) {
      picks.reworded.push(question.id)
    }
  }

  picks
}

// What a student was looking at when they picked. It names the round and the version, so that a
// pick which arrives late isn't taken for an answer to a later one.
pub data Slot { meeting_id: Text, round: Round, question_id: Text, version: Int }

export mutation pick(user: User, edit db: State, edit tx: Tx, slot: Slot, pick: Pick) {
  claim succeeds == may_pick(old db, old tx, user, slot, pick)
  claim if fails { identical(db, old db) }

  // It's saved for the wording that they saw, and no other answer changes, theirs or anyone's.
  claim if succeeds {
    saved_answer(db, user.id, slot) == Answer { version: slot.version, pick }
  }

  claim every student_id: Text {
    every other: Slot {
      (student_id == user.id and other == Slot { ..slot, version: other.version })
        or saved_answer(db, student_id, other) == saved_answer(old db, student_id, other)
    }
  }

  check_fits(access.meeting_to_answer(db, tx, user, slot.meeting_id), slot, pick)
  var sheet = access.own_sheet(db, user, slot.meeting_id, slot.round)
  sheet.answers[slot.question_id] = Answer { version: slot.version, pick }
  match slot.round {
    :first => db.first_answers.put((slot.meeting_id, user.id), Private(user.id, sheet))
    :second => db.second_answers.put((slot.meeting_id, user.id), Private(user.id, sheet))
  }
}

fn check_fits(saved: Meeting, slot: Slot, pick: Pick) {
  if saved.stage.open_round() != slot.round {
    fail calls.invalid(match (slot.round, saved.stage) {
      (:first, _) => "That answer wasn't saved. First answers locked when the meeting opened."
      (:second, :closed) => "That answer wasn't saved. The second round has closed."
      (:second, _) => "The second round hasn't started yet."
    })
  }

  question = saved.questions[saved.place_of_question(slot.question_id)]
  if question.version != slot.version {
    fail calls.invalid("That question has been reworded. Please read it and answer again.")
  }

  if pick is :choice(id) and not question.wording.has_choice(id) {
    fail calls.invalid("That isn't one of the choices.")
  }
}

// When a pick has to be accepted. This calls none of the code's own checks.
spec fn may_pick(db: State, tx: Tx, user: User, slot: Slot, pick: Pick) -> Bool {
  user.role < Role.head.rank()
    and not (tx.members.get(user.id) is some(member) and member.role >= Role.head.rank())
    and db.meetings.row(slot.meeting_id) is some(saved)
    and not saved.sitting_out.has(user.id)
    and (slot.round, saved.stage) is (:first, :first_round) | (:second, :second_round)
    and saved.questions.first_where(it => it.id == slot.question_id) is some(question)
    and question.version == slot.version
    and (pick is :unsure or question.wording.choices.any(choice => pick == :choice(choice.id)))
}

spec fn saved_answer(db: State, student_id: Str, slot: Slot) -> Answer? {
  db.saved_sheet(slot.meeting_id, student_id, slot.round).answers.get(slot.question_id)
}
