// The rules on sitting out. These call nothing in src/sitting_out.stet, or a mistake there would
// change the rule along with the code.
part of state

fn keep_sitting_out_rules(before: State, after: State, edit tx: saved_state.Tx) {
  answerers_take_part = tx.keeps_rule(
    "a student who is sitting out doesn't answer",
    are_taking_part(before, before.first_answers, after.first_answers)
      and are_taking_part(before, before.second_answers, after.second_answers),
  )
  proved require answerers_take_part

  sitting_out_lasts = tx.keeps_rule(
    "nobody stops sitting a meeting out",
    after.meetings.all_changes(before.meetings, (_, was, now) => keeps_sitting_out(was, now)),
  )
  proved require sitting_out_lasts

  // This can't see the role that someone had, so don't make a student a student again. It's only
  // guarded, since a proof doesn't know that `new_roles` starts empty. people.give_role proves it.
  former_heads_sit_out = tx.members.new_roles().all(given => {
    given.role >= Role.head.rank() or after.sits_out_open_meetings(given.id)
  })

  tx.guard_rule("a head who is made a student sits out the open meetings", former_heads_sit_out)
}

// Whether nobody whose sheet was added or edited is sitting that meeting out.
fn are_taking_part(state: State, before: Sheets, after: Sheets) -> Bool {
  after.all_changes(before, (key, _, sheet) => {
    sheet is none or state.meetings.get(key.0)?.sitting_out.has(key.1) == false
  })
}

fn keeps_sitting_out(was: Meeting?, now: Meeting?) -> Bool {
  (some(earlier), some(later)) = (was, now) else return true
  earlier.sitting_out.all(id => later.sitting_out.has(id))
}

fn State.sits_out_open_meetings(self, user_id: Str) -> Bool {
  @meetings.all().values().all(saved => saved.stage is :closed or saved.sitting_out.has(user_id))
}
