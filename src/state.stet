// What the server saves. Rows are held in memory, and each change is synced to a log on disk before
// the reply is sent.
part rules/answers, rules/keys, rules/marks, rules/meetings, rules/names, rules/sitting_out
part saved_rows
part validity

import server/members
import server/private_rows
import server/private_rows { Private }
import server/saved_state
import server/store
import ../share/question { Key, Question, Solution }
import ../share/stage { Round, Stage }
import ./meeting { Meeting, Part }
import ./names { name_key }
import ./roles { Role }
import ./scoring { Student }
import ./sheet { Sheet }

pub type UserName = Text
  where not it.is_blank() and it.char_count() <= 100, "Enter a name of up to 100 characters."

pub type Sheets = store.Table<(Text, Text), Private<Sheet>>

// The talks that one student is marked as having missed at one meeting.
pub data Absence { part_ids: List<Text> = [] }

pub type State {
  // By user id. Show these to others, and not email addresses.
  pub names: store.Table<Text, UserName> = store.Table(),
  pub meetings: store.Table<Text, Meeting> = store.Table(),  // by id

  // By meeting id, which is also the row's owner. A query or a mutation can only look inside one
  // through access.stet. The rules and invariants here can too, and send nothing to anyone.
  pub keys: store.Table<Text, Private<Key>> = store.Table(),

  // By meeting id and student id. The student is the row's owner.
  pub first_answers: Sheets = store.Table(),
  pub second_answers: Sheets = store.Table(),
  pub absences: store.Table<(Text, Text), Private<Absence>> = store.Table(),
}

pub State is store.Tables

pub fn State.sheets(self, round: Round) -> read Sheets {
  if round is :first { @first_answers } else { @second_answers }
}

pub const database = saved_state.Database<State>.new()

// Users sign in with an email address that they've shown is theirs. Their session is in a cookie.
pub const store_options: saved_state.Options = saved_state.Options {
  members: members.Options {
    token_transport: :cookie,
    names: :confirmed_emails,
    top_role: Role.head.rank(),  // so that a head who leaves can be removed by another
  },
}

pub State is saved_state.Stored {
  keeps_members = true
  keeps_jobs = true
  staff_role = Role.head.rank()  // The lowest rank for an export that takes `Staff`.

  // This runs after every change, whichever mutation made it. If a rule is broken, nothing is
  // saved. The rules themselves are in rules/, by subject.
  //
  // Most use `keeps_rule`, which has it proved that no change breaks them, from any rows at all.
  // Two can only be proved from rows that are valid, as `invariants` keeps them, and `keeps_rule`
  // can't suppose that. So they use `guard_rule`, and state their own proof. As with `keeps_rule`,
  // it leaves out a change that `skips_proof`, which only the tests that break a rule do.
  fn rules(before: State, after: State, edit tx: saved_state.Tx) {
    // A new table won't compile until it's listed here, so that it isn't left without rules.
    State { names: _, meetings: _, keys: _, first_answers: _, second_answers: _, absences: _ } =
      after

    keep_name_rules(before, after, edit tx)
    keep_meeting_rules(before, after, edit tx)
    keep_key_rules(before, after, edit tx)
    keep_mark_rules(before, after, edit tx)
    keep_answer_rules(before, after, edit tx)
    keep_sitting_out_rules(before, after, edit tx)

    // No mutation even tries to save what `invariants` would refuse.
    if not tx.skips_proof {
      proved require if before.is_valid() { after.is_valid() }
    }
  }

  // What's true of the rows themselves. A new release also tests these on the rows that it finds.
  fn invariants(before: State, after: State, edit checks: saved_state.Checks) {
    State { meetings, keys, first_answers, second_answers, absences, .. } = after

    rows_have_owners = keys.all_changes(
      before.keys,
      (id, _, key) => key is none or key?.owner == id,
    )
      and have_owners(before.first_answers, first_answers)
      and have_owners(before.second_answers, second_answers)
    checks.guard_rule("a key or a sheet is saved under its owner", rows_have_owners)

    absences_have_owners =
      absences.all_changes(before.absences, (key, _, row) => row is none or row?.owner == key.1)
    checks.guard_rule("an absence is saved under its student", absences_have_owners)

    are_well_divided =
      meetings.all_changes(before.meetings, (id, _, _) => after.is_well_divided(id))
    checks.guard_rule("each question belongs to just one part", are_well_divided)

    // This can be broken by saving either a meeting or its key.
    is_solved = meetings.all_changes(before.meetings, (id, _, _) => after.is_solved(id))
      and keys.all_changes(before.keys, (id, _, _) => after.is_solved(id))
    checks.guard_rule("each question's solution is one of its choices", is_solved)

    // At a start, `before` is empty. This repeats the guards above, in a way that a proof follows.
    starts_valid = before.meetings.size() > 0 or after.has_valid_rows()
    checks.guard_rule("the saved rows are valid", starts_valid)
    proved require if before.is_valid() and starts_valid and checks.have_passed() {
      after.is_valid()
    }
  }
}

fn is_by_head(tx: saved_state.Tx) -> Bool { tx.role >= Role.head.rank() }

fn State.stage_of(self, meeting_id: Str) -> Stage? { @meetings.get(meeting_id)?.stage }
