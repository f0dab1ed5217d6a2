// The rules on people's names.
part of state

fn keep_name_rules(before: State, after: State, edit tx: saved_state.Tx) {
  names_are_own = tx.keeps_rule(
    "only a head can set someone else's name",
    after.names.all_changes(before.names, (id, _, _) => id == tx.user_id) or is_by_head(tx),
  )
  proved require names_are_own

  no_name_is_taken = tx.keeps_rule(
    "nobody takes a name that someone else has",
    after.names.all_changes(before.names, (id, was, now) => {
      // Only a head who is added at a start gives themselves their first name.
      (was is none and id == tx.user_id and is_by_head(tx)) or not after.takes_a_name(id, was, now)
    }),
  )
  proved require no_name_is_taken
}

// Whether this person has gone over to someone else's name. A clash that they keep doesn't count.
fn State.takes_a_name(self, id: Str, was: UserName?, now: UserName?) -> Bool {
  name = now else return false
  wanted = name_key(name)
  if was is some(earlier) and name_key(earlier) == wanted { return false }
  @names.keys_in(:all).any(other => {
    other != id and @names.get(other) is some(theirs) and name_key(theirs) == wanted
  })
}
