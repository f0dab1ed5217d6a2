// What the server saves. Rows are held in memory, and each change is synced to a log on disk before
// the reply is sent.
part saved_rows
part validity

import server/members
import server/private_rows
import server/private_rows { Private }
import server/saved_state
import server/store
import ../share/question { Key, Question, Solution }
import ../share/stage { Round, Stage }
import ./meeting { Meeting, Part }
import ./names { name_key }
import ./roles { Role }
import ./scoring { Student }
import ./sheet { Sheet }

pub type UserName = Text
  where not it.is_blank() and it.char_count() <= 100, "Enter a name of up to 100 characters."

pub type Sheets = store.Table<(Text, Text), Private<Sheet>>

// The talks that one student is marked as having missed at one meeting.
pub data Absence { part_ids: List<Text> = [] }

pub type State {
  // By user id. Show these to others, and not email addresses.
  pub names: store.Table<Text, UserName> = store.Table(),
  pub meetings: store.Table<Text, Meeting> = store.Table(),  // by id

  // By meeting id, which is also the row's owner. Only access.stet can look inside one.
  pub keys: store.Table<Text, Private<Key>> = store.Table(),

  // By meeting id and student id. The student is the row's owner.
  pub first_answers: Sheets = store.Table(),
  pub second_answers: Sheets = store.Table(),
  pub absences: store.Table<(Text, Text), Private<Absence>> = store.Table(),
}

pub State is store.Tables

pub fn State.sheets(self, round: Round) -> read Sheets {
  if round is :first { @first_answers } else { @second_answers }
}

pub const database = saved_state.Database<State>.new()

// Users sign in with an email address that they've shown is theirs. Their session is in a cookie.
pub const store_options: saved_state.Options = saved_state.Options {
  members: members.Options {
    token_transport: :cookie,
    names: :confirmed_emails,
    top_role: Role.head.rank(),  // so that a head who leaves can be removed by another
  },
}

pub State is saved_state.Stored {
  keeps_members = true
  keeps_jobs = true
  staff_role = Role.head.rank()  // The lowest rank for an export that takes `Staff`.

  // This runs after every change, whichever mutation made it. If a rule is broken, nothing is
  // saved.
  fn rules(before: State, after: State, edit tx: saved_state.Tx) {
    State { names, meetings, keys, first_answers, second_answers, absences } = after
    is_head = tx.role >= Role.head.rank()

    only_own_name = names.all_changes(before.names, (member_id, _, _) => member_id == tx.user_id)
    kept_names = tx.keeps_rule("only a head can set someone else's name", only_own_name or is_head)
    proved require kept_names

    none_taken = names.all_changes(before.names, (id, was, now) => {
      // Only a head who is added at a start gives themselves their first name.
      (was is none and id == tx.user_id and is_head) or not after.takes_a_name(id, was, now)
    })

    kept_untaken = tx.keeps_rule("nobody takes a name that someone else has", none_taken)
    proved require kept_untaken

    only_heads = meetings.all_changes(before.meetings, (_, _, _) => is_head)
      and keys.all_changes(before.keys, (_, _, _) => is_head)
    kept_only_heads = tx.keeps_rule("only a head can change a meeting or its key", only_heads)
    proved require kept_only_heads

    in_order = meetings.all_changes(before.meetings, (_, was, now) => is_in_order(was, now))
    kept_in_order = tx.keeps_rule("a meeting goes through its stages in order", in_order)
    proved require kept_in_order

    stays_fixed = meetings.all_changes(before.meetings, (_, was, now) => keeps_history(was, now))
    kept_fixed = tx.keeps_rule(
      "opening fixes the parts and questions, and closing the presenters",
      stays_fixed,
    )
    proved require kept_fixed

    is_ready = meetings.all_changes(before.meetings, (_, was, now) => is_ready_to_move(was, now))
    kept_ready = tx.keeps_rule("a meeting only moves on with every part ready", is_ready)
    proved require kept_ready

    by_students =
      meetings.all_changes(before.meetings, (_, was, now) => starts_with_students(was, now, tx))
    kept_students =
      tx.keeps_rule("no presenter is disabled or a head at publishing or opening", by_students)
    proved require kept_students

    is_versioned =
      meetings.all_changes(before.meetings, (_, was, now) => numbers_wordings(was, now))
    tx.guard_rule("a reworded question gets a new version", is_versioned)
    if not tx.skips_proof {
      proved require if before.is_valid() { is_versioned }
    }

    remembers = keys.all_changes(before.keys, (id, was, now) => {
      keeps_closing_key(before.meetings.get(id), key_in(was), key_in(now))
    })

    tx.guard_rule("what was right at closing is never forgotten", remembers)
    if not tx.skips_proof {
      proved require if before.is_valid() { remembers }
    }

    keeps_strikes = keys.all_changes(before.keys, (id, was, now) => {
      keeps_closing_strikes(before.meetings.get(id), key_in(was), key_in(now))
    })

    tx.guard_rule(
      "strikes begin at opening, and those at closing are never forgotten",
      keeps_strikes,
    )
    if not tx.skips_proof {
      proved require if before.is_valid() { keeps_strikes }
    }

    marks_in_time = absences.all_changes(before.absences, (key, _, _) => {
      is_head and before.stage_of(key.0) is some(:talks | :second_round)
    })

    kept_marks =
      tx.keeps_rule("only a head marks a missed talk, from opening until closing", marks_in_time)
    proved require kept_marks

    // `keeps_history` makes the mark final at closing.
    waits_to_mark =
      meetings.all_changes(before.meetings, (_, was, now) => marks_once_open(was, now))
    kept_unmarked = tx.keeps_rule("no talk is marked “Not given” before opening", waits_to_mark)
    proved require kept_unmarked

    were_there = meetings.all_changes(
      before.meetings,
      (id, was, now) => after.closes_with_presenters(id, was, now),
    )
    kept_there = tx.keeps_rule("no presenter has missed their own talk at closing", were_there)
    proved require kept_there

    // A sheet is only removed along with its meeting, which can't be deleted once it has opened.
    first_in_time = first_answers.all_changes(before.first_answers, (key, _, sheet) => {
      if sheet is none { not meetings.has(key.0) } else { before.stage_of(key.0) == :first_round }
    })

    kept_first = tx.keeps_rule("first answers lock when the meeting opens", first_in_time)
    proved require kept_first

    second_in_time = second_answers.all_changes(before.second_answers, (key, _, sheet) => {
      sheet is not none and before.stage_of(key.0) == :second_round
    })

    kept_second = tx.keeps_rule("second answers are given during the second round", second_in_time)
    proved require kept_second

    only_own = are_own(before.first_answers, first_answers, tx)
      and are_own(before.second_answers, second_answers, tx)
    kept_only_own = tx.keeps_rule("only a student answers, and only for themselves", only_own)
    proved require kept_only_own

    // `tx.role` is the role that the request began with, and it may have been raised since.
    no_heads = are_of_students(before.first_answers, first_answers, tx)
      and are_of_students(before.second_answers, second_answers, tx)
    kept_no_heads = tx.keeps_rule("no answer is saved for someone who is a head by then", no_heads)
    proved require kept_no_heads

    none_sitting_out = are_taking_part(before, before.first_answers, first_answers)
      and are_taking_part(before, before.second_answers, second_answers)
    kept_sitting_out =
      tx.keeps_rule("a student who is sitting out doesn't answer", none_sitting_out)
    proved require kept_sitting_out

    stays_out = meetings.all_changes(before.meetings, (_, was, now) => keeps_sitting_out(was, now))
    kept_out = tx.keeps_rule("nobody stops sitting a meeting out", stays_out)
    proved require kept_out

    // This can't see the role that someone had, so don't make a student a student again. It's only
    // guarded, since a proof doesn't know that `new_roles` starts empty. people.give_role proves
    // it.
    former_heads_sit_out = tx.members.new_roles().all(given => {
      given.role >= Role.head.rank() or after.sits_out_open_meetings(given.id)
    })

    tx.guard_rule("a head who is made a student sits out the open meetings", former_heads_sit_out)

    // No mutation even tries to save what `invariants` would refuse.
    if not tx.skips_proof {
      proved require if before.is_valid() { after.is_valid() }
    }
  }

  // What's true of the rows themselves. A new release also tests these on the rows that it finds.
  fn invariants(before: State, after: State, edit checks: saved_state.Checks) {
    State { meetings, keys, first_answers, second_answers, absences, .. } = after

    has_owners = keys.all_changes(before.keys, (id, _, key) => key is none or key?.owner == id)
      and have_owners(before.first_answers, first_answers)
      and have_owners(before.second_answers, second_answers)
    checks.guard_rule("a key or a sheet is saved under its owner", has_owners)

    is_theirs =
      absences.all_changes(before.absences, (key, _, row) => row is none or row?.owner == key.1)
    checks.guard_rule("an absence is saved under its student", is_theirs)

    in_parts = meetings.all_changes(before.meetings, (id, _, _) => after.is_well_divided(id))
    checks.guard_rule("each question belongs to just one part", in_parts)

    // This can be broken by saving either a meeting or its key.
    is_solved = meetings.all_changes(before.meetings, (id, _, _) => after.is_solved(id))
      and keys.all_changes(before.keys, (id, _, _) => after.is_solved(id))
    checks.guard_rule("each question's solution is one of its choices", is_solved)

    // At a start, `before` is empty. This repeats the guards above, in a way that a proof follows.
    starts_valid = before.meetings.size() > 0 or after.has_valid_rows()
    checks.guard_rule("the saved rows are valid", starts_valid)
    proved require if before.is_valid() and starts_valid and checks.have_passed() {
      after.is_valid()
    }
  }
}

fn State.stage_of(self, meeting_id: Str) -> Stage? { @meetings.get(meeting_id)?.stage }

// Whether this person has gone over to someone else's name. A clash that they keep doesn't count.
fn State.takes_a_name(self, id: Str, was: UserName?, now: UserName?) -> Bool {
  name = now else return false
  wanted = name_key(name)
  if was is some(earlier) and name_key(earlier) == wanted { return false }
  @names.keys_in(:all).any(other => {
    other != id and @names.get(other) is some(theirs) and name_key(theirs) == wanted
  })
}

fn State.sits_out_open_meetings(self, user_id: Str) -> Bool {
  @meetings.all().values().all(saved => saved.stage is :closed or saved.sitting_out.has(user_id))
}

fn State.closes_with_presenters(self, id: Str, was: Meeting?, now: Meeting?) -> Bool {
  (some(earlier), some(later)) = (was, now) else return true
  if earlier.stage is :closed or later.stage is not :closed { return true }
  later.parts.all(part => {
    presenter_id = part.outline.presenter_id else return true
    stored = @absences.get((id, presenter_id)) else return true
    absence = stored.read(private_rows.read_as(stored.owner)) else return true
    not (part.is_given and absence.part_ids.has(part.id))
  })
}

fn key_in(row: Private<Key>?) -> Key {
  stored = row else return Key {}
  stored.read(private_rows.read_as(stored.owner)) else panic("a row's owner can read it")
}

// For a closed meeting, `keeps_closing_key` sees to it that this is what its name says.
pub fn right_at_closing(key: Key, question: Question) -> Int? {
  if key.at_closing.get(question.id) is some(choice_id) { return choice_id }
  key.solutions.get(question.id)?.choice_id
}

// Nothing is noted until the meeting has closed, and from then on the same choice is remembered.
fn keeps_closing_key(meeting: Meeting?, was: Key, now: Key) -> Bool {
  if meeting is some(saved) and saved.stage is :closed {
    saved.questions.all(it => right_at_closing(now, it) == right_at_closing(was, it))
  } else {
    now.at_closing.size <= was.at_closing.size
  }
}

// For a closed meeting, `keeps_closing_strikes` sees to it that this is what its name says.
pub fn struck_at_closing(key: Key, question: Question) -> Bool {
  if key.struck_at_closing.get(question.id) is some(noted) { return noted }
  key.struck.get(question.id) is not none
}

fn keeps_closing_strikes(meeting: Meeting?, was: Key, now: Key) -> Bool {
  if meeting is some(saved) and saved.stage is :closed {
    return saved.questions.all(it => struck_at_closing(now, it) == struck_at_closing(was, it))
  }

  now.struck_at_closing.size <= was.struck_at_closing.size
    and (meeting?.stage is some(:talks | :second_round) or now.struck.size <= was.struck.size)
}

// Whether each sheet that was added or edited is the caller's, and the caller is a student.
fn are_own(before: Sheets, after: Sheets, tx: saved_state.Tx) -> Bool {
  after.all_changes(before, (key, _, sheet) => {
    saved = sheet else return true
    key.1 == tx.user_id and saved.owner == tx.user_id and tx.role < Role.head.rank()
  })
}

// Whether nobody whose sheet was added or edited is a head as the change ends.
fn are_of_students(before: Sheets, after: Sheets, tx: saved_state.Tx) -> Bool {
  after.all_changes(before, (key, _, sheet) => {
    member = tx.members.get(key.1) else return true
    sheet is none or member.role < Role.head.rank()
  })
}

// Whether nobody whose sheet was added or edited is sitting that meeting out.
fn are_taking_part(state: State, before: Sheets, after: Sheets) -> Bool {
  after.all_changes(before, (key, _, sheet) => {
    sheet is none or state.meetings.get(key.0)?.sitting_out.has(key.1) == false
  })
}

// In each of these, `was` is none for a meeting that's being added, and `now` for one that's being
// deleted.

fn is_in_order(was: Meeting?, now: Meeting?) -> Bool {
  match (was?.stage, now?.stage) {
    (none, some(:draft))
      | (some(:draft), some(:first_round))
      | (some(:first_round), some(:talks))
      | (some(:talks), some(:second_round))
      | (some(:second_round), some(:closed))
      | (some(:draft | :first_round), none) => true
    (old_stage, new_stage) => old_stage == new_stage
  }
}

fn keeps_history(was: Meeting?, now: Meeting?) -> Bool {
  (some(earlier), some(later)) = (was, now) else return true
  match earlier.stage {
    :draft | :first_round => true
    :talks | :second_round => later.questions == earlier.questions and keeps_parts(earlier, later)
    :closed => later.questions == earlier.questions and later.parts == earlier.parts
  }
}

// The talks may be reordered, renamed or given to a stand-in, but none comes, goes or is left
// without a presenter.
fn keeps_parts(earlier: Meeting, later: Meeting) -> Bool {
  later.parts.size == earlier.parts.size
    and earlier.parts.all(
      was => later.parts.any(
        now => now.id == was.id and (has_presenter(now) or not has_presenter(was))
      )
    )
}

fn has_presenter(part: Part) -> Bool { part.outline.presenter_id is not none }

// This doesn't call `gaps`, or a mistake there would change the rule along with the code.
fn is_ready_to_move(was: Meeting?, now: Meeting?) -> Bool {
  (some(earlier), some(later)) = (was, now) else return true
  if later.stage == earlier.stage { return true }
  not later.parts.is_empty() and later.parts.all(part => {
    has_presenter(part) and later.questions.any(question => question.part_id == part.id)
  })
}

fn starts_with_students(was: Meeting?, now: Meeting?, tx: saved_state.Tx) -> Bool {
  (some(earlier), some(later)) = (was, now) else return true
  if later.stage == earlier.stage or later.stage is :second_round | :closed { return true }
  later.parts.all(part => {
    id = part.outline.presenter_id else return true
    member = tx.members.get(id) else return true
    not member.disabled and member.role < Role.head.rank()
  })
}

fn marks_once_open(was: Meeting?, now: Meeting?) -> Bool {
  later = now else return true
  later.parts.all(part => part.is_given)
    or (was is some(earlier)
      and (earlier.stage.has_opened() or earlier.parts.any(part => not part.is_given)))
}

fn keeps_sitting_out(was: Meeting?, now: Meeting?) -> Bool {
  (some(earlier), some(later)) = (was, now) else return true
  earlier.sitting_out.all(id => later.sitting_out.has(id))
}

pub fn numbers_wordings(was: Meeting?, now: Meeting?) -> Bool {
  (some(earlier), some(later)) = (was, now) else return true
  later.questions == earlier.questions or later.questions.all(question => {
    previous = earlier.questions.first_where(it => it.id == question.id) else return true
    question == previous or question.version > previous.version
  })
}
