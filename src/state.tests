// These tests break each rule in `State.rules` on purpose. The mutations never do, so nothing else
// would notice if a rule were weakened or removed.
import ./meetings { details_of }

// Returns whether the rules let `user_id` make this edit. The head's id is "head".
fn is_allowed(user_id: Str, make_edit: fn(edit State)) -> Bool {
  var before = State {}
  before.meetings.insert("m", Meeting { details: details_of("Vortices") })
  role = if user_id == "head" { Role.head } else { Role.student }
  var after = copy before, tx = saved_state.fake_tx(user_id, Moment.epoch(), role.rank())
  make_edit(edit after)
  saved_state.run_rules(before, after, edit tx)
  tx.broken_rule is none
}

test "only a head can set someone else's name" {
  expect is_allowed(each("ann", "head"), db => db.names.put("ann", "Ann"))
  expect not is_allowed("bo", db => db.names.put("ann", "Ann"))
}

test "only a head can change a meeting or its key" {
  (id, renamed) = (each("m", "new"), Meeting { details: details_of("Pinning") })
  expect is_allowed("head", db => db.meetings.put(id, renamed))
  expect not is_allowed("ann", db => db.meetings.put(id, renamed))
  expect not is_allowed("ann", db => db.meetings.remove("m"))
  expect is_allowed("head", db => db.keys.put(id, Private(id, Key {})))
  expect not is_allowed("ann", db => db.keys.put(id, Private(id, Key {})))
}
