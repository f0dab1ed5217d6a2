// These tests break each rule in `State.rules` and `State.invariants` on purpose. The mutations
// never do, so nothing else would notice if a rule were weakened or removed. Each test names its
// rule, since a refusal by some other rule would hide that.
import ../share/stage { Stage }
import ./helpers { details_of, entry_of, outline_of }

fn meeting_at(stage: Stage) -> Meeting {
  Meeting {
    details: details_of("Vortices"),
    stage,
    parts: ["o", "p"].map(id => Part { id, outline: outline_of("Theory", "ann") }),
    questions: ["o", "p"].map(part_id => Question {
      id: "on {part_id}",
      part_id,
      wording: entry_of("Why?", 1).wording,
    }),
    sitting_out: ["di"],
  }
}

// A key for those questions, in which `right` is the second one's solution.
fn key_of(owner: Str, right: Int? = 1) -> Private<Key> {
  var key = Key {}
  key.solutions["on o"] = Solution { choice_id: 1, explanation: "" }
  if right is some(choice_id) {
    key.solutions["on p"] = Solution { choice_id, explanation: "" }
  }

  Private(owner, key)
}

fn sheet_of(owner: Str) -> Private<Sheet> { Private(owner, Sheet {}) }

fn state_at(stage: Stage) -> State {
  var db = State {}
  db.names.insert("cy", "Cy Wu")
  for id in ["wei", "other wei"] { db.names.insert(id, "Wei") }
  db.meetings.insert("m", meeting_at(stage))
  db.keys.insert("m", key_of("m"))
  db.first_answers.insert(("m", "cy"), sheet_of("cy"))
  db.second_answers.insert(("m", "cy"), sheet_of("cy"))
  db.absences.insert(("m", "cy"), absence_of("cy"))
  db
}

// A change by this user. The head's id is "head", and anyone else is a student.
fn tx_of(user_id: Str) -> saved_state.Tx {
  role = if user_id == "head" { Role.head } else { Role.student }
  saved_state.fake_tx(user_id, Moment.epoch(), role.rank())
}

// Adds a student's account, and returns its id.
fn add_member(edit tx: saved_state.Tx) -> Text {
  copy members.add_account(edit tx, "ed@example.com", members.no_password(), database).id
}

// Returns the rule that refuses this edit of `before`, or none if it's allowed.
fn refusal_in(before: State, take tx: saved_state.Tx, make_edit: fn(edit State)) -> Text? {
  var after = copy before
  make_edit(edit after)
  saved_state.run_rules(before, after, edit tx)
  tx.broken_rule.map(rule => Text(rule.text()))
}

// The same, for an edit by `user_id` while the meeting "m" is at `stage`.
fn refusal(user_id: Str, stage: Stage = :draft, make_edit: fn(edit State)) -> Text? {
  refusal_in(state_at(stage), tx_of(user_id), make_edit)
}

// The same, for a head who replaces the meeting.
fn refusal_to_save(stage: Stage, changed: Meeting) -> Text? {
  refusal("head", stage, db => db.meetings.put("m", changed))
}

fn unless(is_allowed: Bool, rule: Str) -> Text? {
  if is_allowed { none } else { rule }
}

// ## Names

test "only a head can set someone else's name" {
  user_id = each("ann", "head", "bo")
  expect refusal(user_id, db => db.names.put("ann", "Ann"))
    == unless(user_id != "bo", "only a head can set someone else's name")
}

const naming_rule = "nobody takes a name that someone else has"

test "nobody takes a name that someone else has" {
  (user_id, id) = each(("wei", "wei"), ("head", "wei"), ("head", "new"), ("new", "new"))
  expect refusal(user_id, db => db.names.put(id, " cy  WU")) == naming_rule
  expect refusal(user_id, db => db.names.put(id, "Cy Li")) is none
  expect refusal(user_id, db => db.names.put(id, "WEI")) == unless(id == "wei", naming_rule)
  expect refusal("head", db => {
    db.names.put(id, "Flo")
    db.names.put("flo", "Flo")
  }) == naming_rule
}

test "a head may only take someone's name as they're added" {
  is_new = each(false, true)
  var before = state_at(:draft)
  if not is_new { before.names.insert("head", "Prof. Onnes") }
  expect refusal_in(before, tx_of("head"), db => db.names.put("head", "Cy Wu"))
    == unless(is_new, naming_rule)
}

// ## Meetings

test "only a head can change a meeting or its key" {
  user_id = each("ann", "head")
  expected = unless(user_id == "head", "only a head can change a meeting or its key")
  renamed = Meeting { ..meeting_at(:draft), details: details_of("Pinning") }
  expect refusal(user_id, db => db.meetings.put("m", renamed)) == expected
  expect refusal(user_id, db => db.meetings.put("new", Meeting { details: renamed.details }))
    == expected
  expect refusal(user_id, db => db.meetings.remove("m")) == expected
  id = each("m", "new")
  expect refusal(user_id, db => db.keys.put(id, key_of(id, right: 2))) == expected
}

test "a meeting goes through its stages in order" {
  (from, to) = (Stage.all[each(0..5)], Stage.all[each(0..5)])
  rule = "a meeting goes through its stages in order"
  expect refusal_to_save(from, meeting_at(to)) == unless(Int(to) - Int(from) is 0 | 1, rule)
  expect refusal("head", db => db.meetings.put("new", Meeting {
    details: details_of("Pinning"),
    stage: to,
  })) == unless(to is :draft, rule)

  expect refusal("head", from, db => db.meetings.remove("m"))
    == unless(Int(from) < Int(Stage.talks), rule)
}

const fixing_rule = "opening fixes the parts and questions, and closing the presenters"

test "an opened meeting keeps its questions and its parts, each with a presenter" {
  stage = Stage.all[each(0..5)]
  var changed = meeting_at(stage)
  match each(0..6) {
    0 => changed.questions.clear()
    1 => changed.questions[1].version = 2
    2 => changed.questions[1] = Question { ..changed.questions[1], part_id: "o", version: 2 }
    3 => changed.parts.push(Part { id: "r", outline: outline_of("Data", "bo") })
    4 => _ = changed.remove_part("p")
    else => changed.parts[1].outline.presenter_id = none
  }

  expect refusal_to_save(stage, changed) == unless(stage is :draft | :first_round, fixing_rule)
}

test "an opened meeting can't lose a part even if its questions stay" {
  stage = each(Stage.talks, Stage.second_round, Stage.closed)
  var changed = meeting_at(stage)
  if each(false, true) { _ = changed.parts.pop() } else { changed.parts[1].id = "r" }
  expect refusal_to_save(stage, changed) == fixing_rule
}

test "the presenters and the order of the talks can change until the meeting closes" {
  stage = Stage.all[each(0..5)]
  var changed = meeting_at(stage)
  if each(false, true) {
    changed.parts[0].outline.presenter_id = "bo"
  } else {
    changed.parts.reverse()
  }

  expect refusal_to_save(stage, changed) == unless(stage is not :closed, fixing_rule)
}

test "a meeting only moves on with every part ready" {
  (from, to) = each((Stage.draft, Stage.first_round), (Stage.first_round, Stage.talks))
  var changed = meeting_at(to)
  match each(0..3) {
    0 => changed = Meeting { ..changed, parts: [], questions: [] }
    1 => _ = changed.questions.pop()
    else => changed.parts[1].outline.presenter_id = none
  }

  expect refusal_to_save(from, changed) == "a meeting only moves on with every part ready"
  expect refusal_to_save(from, Meeting { ..changed, stage: from }) is none
}

test "no presenter is disabled or a head at publishing or opening" {
  (at, standing) = (each(0..4), each("student", "disabled", "head"))
  var tx = tx_of("head")
  id = add_member(edit tx)
  match standing {
    "disabled" => members.disable(edit tx, id, members.allowed_by_app(), database)
    "head" => members.set_role(edit tx, id, Role.head.rank(), members.allowed_by_app(), database)
    else => {}
  }

  var before = state_at(Stage.all[at]), planned = meeting_at(Stage.all[at])
  planned.parts[1].outline.presenter_id = id
  before.meetings.put("m", planned)
  moved_on = Meeting { ..planned, stage: Stage.all[at + 1] }
  expect refusal_in(before, tx, db => db.meetings.put("m", moved_on)) == unless(
    standing == "student" or planned.stage is :talks | :second_round,
    "no presenter is disabled or a head at publishing or opening",
  )
}

test "a reworded question gets a new version" {
  var reworded = meeting_at(:first_round)
  reworded.questions[0].wording.prompt = "Why not?"
  version = each(0, 1, 2)
  reworded.questions[0].version = version
  expect refusal_to_save(:first_round, reworded)
    == unless(version == 2, "a reworded question gets a new version")
}

// ## Keys

const closing_rule = "what was right at closing is never forgotten"

// The key in which `right` is the second solution, and `noted` is what that was at closing.
fn corrected_key(right: Int, noted: Int?) -> Private<Key> {
  var key = key_in(key_of("m", right: right))
  if noted is some(choice_id) { key.at_closing["on p"] = choice_id }
  Private("m", key)
}

test "a correction notes what was right at closing, and nothing is noted before then" {
  (stage, noted) = (Stage.all[each(0..5)], each(none, some(1), some(2), some(3)))
  expect refusal("head", stage, db => db.keys.put("m", corrected_key(2, noted)))
    == unless(if stage is :closed { noted == 1 } else { noted is none }, closing_rule)
}

test "a second correction keeps what the first noted" {
  noted = each(none, some(1), some(2))
  var before = state_at(:closed)
  before.keys.put("m", corrected_key(2, 1))
  expect refusal_in(before, tx_of("head"), db => db.keys.put("m", corrected_key(3, noted)))
    == unless(noted == 1, closing_rule)
}

const striking_rule = "strikes begin at opening, and those at closing are never forgotten"

// The key in which the second question may be struck, and `noted` is whether it was at closing.
fn struck_key(is_struck: Bool, noted: Bool?) -> Private<Key> {
  var key = key_in(key_of("m"))
  if is_struck { key.struck["on p"] = "Ambiguous" }
  if noted is some(was_struck) { key.struck_at_closing["on p"] = was_struck }
  Private("m", key)
}

test "nothing is struck before opening, and a strike after closing notes that it's new" {
  (stage, noted) = (Stage.all[each(0..5)], each(none, some(false), some(true)))
  is_allowed = if stage is :closed { noted == false } else { stage.has_opened() and noted is none }
  expect refusal("head", stage, db => db.keys.put("m", struck_key(true, noted)))
    == unless(is_allowed, striking_rule)
}

test "restoring a question after closing keeps whether it was struck then" {
  (earlier, noted) = (each(none, some(false)), each(none, some(false), some(true)))
  var before = state_at(:closed)
  before.keys.put("m", struck_key(true, earlier))
  expect refusal_in(before, tx_of("head"), db => db.keys.put("m", struck_key(false, noted)))
    == unless((noted == true) == (earlier is none), striking_rule)
}

// ## Marks

fn absence_of(owner: Str) -> Private<Absence> { Private(owner, Absence { part_ids: ["p"] }) }

test "only a head marks a missed talk, from opening until closing" {
  (stage, user_id) = (Stage.all[each(0..5)], each("cy", "head"))
  expected = unless(
    user_id == "head" and stage is :talks | :second_round,
    "only a head marks a missed talk, from opening until closing",
  )

  expect refusal(user_id, stage, db => db.absences.put(("m", "bo"), absence_of("bo"))) == expected
  expect refusal(user_id, stage, db => db.absences.remove(("m", "cy"))) == expected
}

test "a talk is only marked “Not given” from opening until closing" {
  stage = Stage.all[each(0..5)]
  var changed = meeting_at(stage)
  changed.parts[1].is_given = false
  early_rule = "no talk is marked “Not given” before opening"
  expect refusal_to_save(stage, changed) == unless(
    stage is :talks | :second_round,
    if stage is :closed { fixing_rule } else { early_rule },
  )
  expect refusal("head", db => db.meetings.put("new", Meeting { ..changed, stage: :draft }))
    == early_rule
}

test "no presenter has missed their own talk at closing" {
  (at, is_given, absent_id) = (each(2, 3), each(true, false), each("ann", "bo"))
  var before = state_at(Stage.all[at]), held = meeting_at(Stage.all[at])
  held.parts[1].is_given = is_given
  before.meetings.put("m", held)
  before.absences.put(("m", absent_id), absence_of(absent_id))
  moved_on = Meeting { ..held, stage: Stage.all[at + 1] }
  expect refusal_in(before, tx_of("head"), db => db.meetings.put("m", moved_on)) == unless(
    held.stage is :talks or not is_given or absent_id == "bo",
    "no presenter has missed their own talk at closing",
  )
}

// ## Answers

const first_rule = "first answers lock when the meeting opens"
const second_rule = "second answers are given during the second round"

test "each round's answers change only while it's open" {
  stage = Stage.all[each(0..5)]
  key: (Text, Text) = ("m", "ann")
  expect refusal("ann", stage, db => db.first_answers.put(key, sheet_of("ann")))
    == unless(stage is :first_round, first_rule)
  expect refusal("ann", stage, db => db.second_answers.put(key, sheet_of("ann")))
    == unless(stage is :second_round, second_rule)
}

test "a sheet is only removed along with its meeting" {
  (stage, user_id) = (Stage.all[each(0..5)], each("cy", "head"))
  expect refusal(user_id, stage, db => db.first_answers.remove(("m", "cy"))) == first_rule
  expect refusal(user_id, stage, db => db.second_answers.remove(("m", "cy"))) == second_rule
}

// The refusals in the first round and the second, if `user_id` saves `owner`'s sheet under `id`.
fn refusals_to_answer(user_id: Str, id: Str, owner: Str) -> List<Text?> {
  [
    refusal(user_id, :first_round, db => db.first_answers.put(("m", id), sheet_of(owner))),
    refusal(user_id, :second_round, db => db.second_answers.put(("m", id), sheet_of(owner))),
  ]
}

test "only a student answers, and only for themselves" {
  (user_id, id, owner) =
    each(("bo", "ann", "ann"), ("bo", "ann", "bo"), ("bo", "bo", "ann"), ("head", "head", "head"))
  for rule in refusals_to_answer(user_id, id, owner) {
    expect rule == "only a student answers, and only for themselves"
  }
}

test "no answer is saved for someone who is a head by then" {
  (role, round) = (each(Role.student, Role.head), each(Round.first, Round.second))
  var earlier = tx_of("head")
  id = add_member(edit earlier)
  if role is :head {
    members.set_role(edit earlier, id, role.rank(), members.allowed_by_app(), database)
  }

  // Their request began while they were a student.
  var tx = tx_of(id)
  tx.members = earlier.members
  before = state_at(if round is :first { :first_round } else { :second_round })
  rule = refusal_in(before, tx, db => match round {
    :first => db.first_answers.put(("m", id), sheet_of(id))
    :second => db.second_answers.put(("m", id), sheet_of(id))
  })

  expect rule == unless(role is :student, "no answer is saved for someone who is a head by then")
}

// ## Sitting out

test "a student who is sitting out doesn't answer" {
  for rule in refusals_to_answer("di", "di", "di") {
    expect rule == "a student who is sitting out doesn't answer"
  }
}

test "nobody stops sitting a meeting out" {
  (stage, id) = (Stage.all[each(0..5)], each("di", "flo"))
  expect refusal_to_save(stage, Meeting { ..meeting_at(stage), sitting_out: ["ed", id] })
    == unless(id == "di", "nobody stops sitting a meeting out")
}

test "a head who is made a student sits out the open meetings" {
  (stage, role, sits_out) = (Stage.all[each(0..5)], Role.all[each(0..2)], each(false, true))
  var tx = tx_of("head")
  id = add_member(edit tx)
  members.set_role(edit tx, id, role.rank(), members.allowed_by_app(), database)

  // Sitting out the first meeting isn't enough.
  var db = state_at(stage)
  db.meetings.insert("a", Meeting { details: details_of("Pinning"), sitting_out: [id] })
  if sits_out {
    db.meetings.put("m", Meeting { ..meeting_at(stage), sitting_out: [id] })
  }

  expect refusal_in(db, tx, _ => {}) == unless(
    role is :head or stage is :closed or sits_out,
    "a head who is made a student sits out the open meetings",
  )
}

// ## Invariants

// Returns the rule that refuses a head's edit of a draft. A start has to refuse those rows too.
fn broken_invariant(make_edit: fn(edit State)) -> Text? {
  var rows = state_at(:draft)
  expect rows.has_valid_rows()
  make_edit(edit rows)
  expect not rows.has_valid_rows()
  refusal("head", make_edit)
}

test "a key is saved under its owner" {
  expect broken_invariant(db => db.keys.put("m", key_of("other")))
    == "a key or a sheet is saved under its owner"
}

test "an absence is saved under its student" {
  var rows = state_at(:talks)
  rows.absences.put(("m", "cy"), absence_of("bo"))
  expect not rows.has_valid_rows()
  expect refusal("head", :talks, db => db.absences.put(("m", "cy"), absence_of("bo")))
    == "an absence is saved under its student"
}

test "each question belongs to just one part" {
  var changed = meeting_at(:draft)
  match each(0..3) {
    0 => _ = changed.parts.pop()
    1 => changed.parts.push(changed.parts[0])
    else => changed.questions.push(changed.questions[0])
  }

  expect broken_invariant(db => db.meetings.put("m", changed))
    == "each question belongs to just one part"
}

test "each question's solution is one of its choices" {
  var added = meeting_at(:draft), reworded = meeting_at(:draft)
  added.questions.push(Question { ..added.questions[0], id: "new" })
  reworded.questions[1].version = 2
  reworded.questions[1].wording.choices =
    reworded.questions[1].wording.choices.filter(it => it.id != 1)
  slip = each(0..5)
  expect broken_invariant(db => match slip {
    0 => db.meetings.put("m", added)
    1 => db.meetings.put("m", reworded)
    2 => db.keys.remove("m")
    3 => db.keys.put("m", key_of("m", right: none))
    else => db.keys.put("m", key_of("m", right: 4))
  }) == "each question's solution is one of its choices"
}
