// These tests break each rule in `State.rules` on purpose. The mutations never do, so nothing else
// would notice if a rule were weakened or removed.
import ../share/question { Question }
import ../share/stage { Stage }
import ./meeting { Part }
import ./meetings { details_of }
import ./parts { outline_of }
import ./questions { entry_of }

fn meeting_at(stage: Stage) -> Meeting {
  Meeting {
    details: details_of("Vortices"),
    stage,
    parts: ["o", "p"].map(id => Part { id, outline: outline_of("Theory", "ann") }),
    questions: ["o", "p"].map(part_id => Question {
      id: "on {part_id}",
      part_id,
      wording: entry_of("Why?", 1).wording,
    }),
    sitting_out: ["di"],
  }
}

// Returns whether the rules let `user_id` make this edit while the meeting "m" is at `stage`. The
// head's id is "head".
fn is_allowed(user_id: Str, stage: Stage = :draft, make_edit: fn(edit State)) -> Bool {
  var before = State {}
  before.meetings.insert("m", meeting_at(stage))
  before.first_answers.insert(("m", "cy"), sheet_of("cy"))
  before.second_answers.insert(("m", "cy"), sheet_of("cy"))
  role = if user_id == "head" { Role.head } else { Role.student }
  var after = copy before, tx = saved_state.fake_tx(user_id, Moment.epoch(), role.rank())
  make_edit(edit after)
  saved_state.run_rules(before, after, edit tx)
  tx.broken_rule is none
}

test "only a head can set someone else's name" {
  expect is_allowed(each("ann", "head"), db => db.names.put("ann", "Ann"))
  expect not is_allowed("bo", db => db.names.put("ann", "Ann"))
}

test "only a head can change a meeting or its key" {
  (id, renamed) =
    (each("m", "new"), Meeting { ..meeting_at(:draft), details: details_of("Pinning") })
  expect is_allowed("head", db => db.meetings.put(id, renamed))
  expect not is_allowed("ann", db => db.meetings.put(id, renamed))
  expect not is_allowed("ann", db => db.meetings.remove("m"))
  expect is_allowed("head", db => db.keys.put(id, Private(id, Key {})))
  expect not is_allowed("ann", db => db.keys.put(id, Private(id, Key {})))
}

test "a meeting goes through its stages in order" {
  (from, to) = (Stage.all[each(0..5)], Stage.all[each(0..5)])
  expect is_allowed("head", from, db => db.meetings.put("m", meeting_at(to)))
    == (Int(to) - Int(from) is 0 | 1)
  expect is_allowed("head", db => db.meetings.put("new", meeting_at(to))) == (to is :draft)
  expect is_allowed("head", from, db => db.meetings.remove("m")) == (Int(from) < Int(Stage.talks))
}

test "opening fixes the parts and questions, and closing the presenters" {
  stage = Stage.all[each(0..5)]
  var emptied = meeting_at(stage), reassigned = meeting_at(stage)
  emptied.questions.clear()
  reassigned.parts[0].outline.presenter_id = "bo"
  expect is_allowed("head", stage, db => db.meetings.put("m", emptied))
    == (stage is :draft | :first_round)
  expect is_allowed("head", stage, db => db.meetings.put("m", reassigned)) == (stage is not :closed)
}

test "an opened meeting doesn't gain or lose a part, or lose a presenter" {
  stage = Stage.all[each(0..5)]
  var changed = meeting_at(stage)
  match each(0..4) {
    0 => changed.parts.push(Part { id: "r", outline: outline_of("Data", "bo") })
    1 => _ = changed.parts.pop()
    2 => changed.parts[1].id = "r"
    else => changed.parts[1].outline.presenter_id = none
  }

  expect is_allowed("head", stage, db => db.meetings.put("m", changed))
    == (stage is :draft | :first_round)
}

test "a meeting only moves on with every part ready" {
  (from, to) = each((Stage.draft, Stage.first_round), (Stage.first_round, Stage.talks))
  var changed = meeting_at(to)
  match each(0..3) {
    0 => changed = Meeting { ..changed, parts: [], questions: [] }
    1 => _ = changed.questions.pop()
    else => changed.parts[1].outline.presenter_id = none
  }

  expect not is_allowed("head", from, db => db.meetings.put("m", changed))
  expect is_allowed("head", from, db => db.meetings.put("m", Meeting { ..changed, stage: from }))
}

test "a reworded question gets a new version" {
  var reworded = meeting_at(:first_round)
  reworded.questions[0].wording.prompt = "Why not?"
  expect not is_allowed("head", :first_round, db => db.meetings.put("m", reworded))
  reworded.questions[0].version = 2
  expect is_allowed("head", :first_round, db => db.meetings.put("m", reworded))
}

fn sheet_of(owner: Str) -> Private<Sheet> { Private(owner, Sheet {}) }

test "each round's answers change only while it's open" {
  stage = Stage.all[each(0..5)]
  key: (Text, Text) = ("m", "ann")
  expect is_allowed("ann", stage, db => db.first_answers.put(key, sheet_of("ann")))
    == (stage is :first_round)
  expect is_allowed("ann", stage, db => db.second_answers.put(key, sheet_of("ann")))
    == (stage is :second_round)
}

test "a sheet is only removed along with its meeting" {
  (stage, user_id) = (Stage.all[each(0..5)], each("cy", "head"))
  expect not is_allowed(user_id, stage, db => db.first_answers.remove(("m", "cy")))
  expect not is_allowed(user_id, stage, db => db.second_answers.remove(("m", "cy")))
}

test "only a student answers, and only for themselves" {
  (user_id, id, owner) =
    each(("bo", "ann", "ann"), ("bo", "ann", "bo"), ("bo", "bo", "ann"), ("head", "head", "head"))
  expect not is_allowed(
    user_id,
    :first_round,
    db => db.first_answers.put(("m", id), sheet_of(owner)),
  )
  expect not is_allowed(
    user_id,
    :second_round,
    db => db.second_answers.put(("m", id), sheet_of(owner)),
  )
}

test "a student who is sitting out doesn't answer" {
  expect not is_allowed("di", :first_round, db => db.first_answers.put(("m", "di"), sheet_of("di")))
  expect not is_allowed(
    "di",
    :second_round,
    db => db.second_answers.put(("m", "di"), sheet_of("di")),
  )
}

test "nobody stops sitting a meeting out" {
  stage = Stage.all[each(0..5)]
  for (ids, keeps_di) in [(["ed", "di"], true), (["ed", "flo"], false)] {
    changed = Meeting { ..meeting_at(stage), sitting_out: ids.map(id => Text(id)) }
    expect is_allowed("head", stage, db => db.meetings.put("m", changed)) == keeps_di
  }
}

test "a head who is made a student sits out the open meetings" {
  (stage, role, sits_out) = (Stage.all[each(0..5)], Role.all[each(0..2)], each(false, true))
  var tx = saved_state.fake_tx("head", Moment.epoch(), Role.head.rank())
  id = copy members.add_account(edit tx, "ed@example.com", members.no_password(), database).id
  members.set_role(edit tx, id, role.rank(), members.allowed_by_app(), database)

  // Sitting out the first meeting isn't enough.
  var db = State {}
  db.meetings.insert("a", Meeting { ..meeting_at(:draft), sitting_out: [id] })
  db.meetings.insert("m", Meeting {
    ..meeting_at(stage),
    sitting_out: if sits_out { [id] } else { [] },
  })

  saved_state.run_rules(db, db, edit tx)
  expect (tx.broken_rule is none) == (role is :head or stage is :closed or sits_out)
}
