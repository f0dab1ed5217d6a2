// Proves that a student learns nothing about a meeting's key before it closes: swapping it for any
// other changes nothing that they're sent. Nothing calls this code.
import calls { CallError }
import error
import server/backend { User }
import server/private_rows { Private }
import ../share/question { Key }
import ./answers { MyAnswers, Slot }
import ./history { MeetingResult }
import ./meetings { Agenda, Listing }
import ./results { MyResults }
import ./roles { Role }
import ./sheet { Pick }
import ./state { State }

// Every call about meetings that a student can make. Add a case for each new one.
pub type Call =
  | list
  | agenda(Text)
  | answers(Text)
  | pick(slot: Slot, pick: Pick)
  | results(Text)
  | history

// A refusal could give the key away too, so it's compared like any other reply.
type Reply =
  | list(List<Listing>)
  | agenda(Agenda)
  | answers(MyAnswers)
  | picked
  | results(MyResults)
  | history(List<MeetingResult>)
  | refused(CallError)
  | failed(error.Error)

fn reply_to(db: State, user: User, call: Call) -> Reply {
  match call {
    :list => :list(meetings.list(user, db))
    :agenda(id) => :agenda(meetings.agenda(user, db, id))
    :answers(id) => :answers(answers.mine(user, db, id))
    :pick(slot, pick) => {
      var draft = copy db

      // allow(lost-edit): only the reply is compared.
      answers.pick(user, edit draft, slot, pick)
      :picked
    }
    :results(id) => :results(results.mine(user, db, id))
    :history => :history(history.mine(user, db))
  }
}

fn outcome_of(db: State, user: User, call: Call) -> Reply {
  reply_to(db, user, call) catch failure {
    match failure {
      CallError(refusal) => :refused(refusal)
      error.Error(fault) => :failed(fault)
    }
  }
}

// This doesn't ask access.stet, or a mistake there would change the rule along with the code.
fn is_secret(db: State, user: User, meeting_id: Str) -> Bool {
  user.role < Role.head.rank() and db.meetings.get(meeting_id)?.stage != :closed
}

pub fn key_changes_no_reply(
  edit db: State,
  user: User,
  call: Call,
  meeting_id: Text,
  other: Private<Key>,
) -> ProofOnly<Bool> fails nothing {
  claim result

  if call is :history or not is_secret(db, user, meeting_id) { return proof_only(true) }
  before = outcome_of(db, user, call)
  db.keys.put(meeting_id, other)
  after = outcome_of(db, user, call)
  proof_only(identical(before, after))
}

// The one call that's left out above, since together they're too long a search for the prover.
pub fn key_changes_no_history(
  edit db: State,
  user: User,
  meeting_id: Text,
  other: Private<Key>,
) -> ProofOnly<Bool> fails nothing {
  claim result

  if not is_secret(db, user, meeting_id) { return proof_only(true) }
  before = outcome_of(db, user, :history)
  db.keys.put(meeting_id, other)
  after = outcome_of(db, user, :history)
  proof_only(identical(before, after))
}
