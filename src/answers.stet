// A student's own answers. Nothing here reads the key, so no reply can hint at it.
import calls
import server/backend { User }
import server/private_rows { Private }
import ../share/stage { Round }
import ./access
import ./meeting { Meeting }
import ./sheet { Answer, Pick, Sheet }
import ./state { State }

// `reworded` lists the questions whose answers were discarded.
pub data Picks { by_question: Map<Text, Pick> = Map(), reworded: List<Text> = [] }

pub data MyAnswers { first: Picks, second: Picks }

export query mine(user: User, db: State, meeting_id: Text) -> MyAnswers {
  saved = access.meeting(db, user, meeting_id)
  MyAnswers {
    first: picks_on(saved, access.own_sheet(db, user, meeting_id, :first)),
    second: picks_on(saved, access.own_sheet(db, user, meeting_id, :second)),
  }
}

fn picks_on(saved: Meeting, sheet: Sheet) -> Picks {
  var picks = Picks {}
  for question in saved.questions {
    if sheet.pick_for(question) is some(pick) {
      picks.by_question[question.id] = pick
    } else if sheet.answers.has(question.id) {
      picks.reworded.push(question.id)
    }
  }

  picks
}

// What a student was looking at when they picked. It names the round and the version, so that a
// pick which arrives late isn't taken for an answer to a later one.
pub data Slot { meeting_id: Text, round: Round, question_id: Text, version: Int }

export mutation pick(user: User, edit db: State, slot: Slot, pick: Pick) {
  check_fits(access.meeting_to_answer(db, user, slot.meeting_id), slot, pick)
  var sheet = access.own_sheet(db, user, slot.meeting_id, slot.round)
  sheet.answers[slot.question_id] = Answer { version: slot.version, pick }
  match slot.round {
    :first => db.first_answers.put((slot.meeting_id, user.id), Private(user.id, sheet))
    :second => db.second_answers.put((slot.meeting_id, user.id), Private(user.id, sheet))
  }
}

fn check_fits(saved: Meeting, slot: Slot, pick: Pick) {
  if saved.stage.open_round() != slot.round {
    fail calls.invalid(match (slot.round, saved.stage) {
      (:first, _) => "That answer wasn't saved. First answers locked when the meeting opened."
      (:second, :closed) => "That answer wasn't saved. The second round has closed."
      (:second, _) => "The second round hasn't started yet."
    })
  }

  question = saved.questions[saved.place_of_question(slot.question_id)]
  if question.version != slot.version {
    fail calls.invalid("That question has been reworded. Please read it and answer again.")
  }

  if pick is :choice(id) and not question.wording.has_choice(id) {
    fail calls.invalid("That isn't one of the choices.")
  }
}
