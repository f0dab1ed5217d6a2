// The rules on who changes a meeting, and what its stages fix. In each test of one, `was` is none
// if it's being added, and `now` if it's being deleted.
part of state

fn keep_meeting_rules(before: State, after: State, edit tx: saved_state.Tx) {
  only_heads_change = tx.keeps_rule(
    "only a head can change a meeting or its key",
    after.meetings.all_changes(before.meetings, (_, _, _) => is_by_head(tx))
      and after.keys.all_changes(before.keys, (_, _, _) => is_by_head(tx)),
  )
  proved require only_heads_change

  stages_are_in_order = tx.keeps_rule(
    "a meeting goes through its stages in order",
    after.meetings.all_changes(before.meetings, (_, was, now) => is_in_order(was, now)),
  )
  proved require stages_are_in_order

  history_is_kept = tx.keeps_rule(
    "opening fixes the parts and questions, and closing the presenters",
    after.meetings.all_changes(before.meetings, (_, was, now) => keeps_history(was, now)),
  )
  proved require history_is_kept

  parts_are_ready = tx.keeps_rule(
    "a meeting only moves on with every part ready",
    after.meetings.all_changes(before.meetings, (_, was, now) => is_ready_to_move(was, now)),
  )
  proved require parts_are_ready

  presenters_are_students = tx.keeps_rule(
    "no presenter is disabled or a head at publishing or opening",
    after.meetings.all_changes(
      before.meetings,
      (_, was, now) => starts_with_students(was, now, tx),
    ),
  )
  proved require presenters_are_students

  // This can't use `keeps_rule`, since its proof needs valid rows, where no two questions share an
  // id.
  wordings_are_numbered =
    after.meetings.all_changes(before.meetings, (_, was, now) => numbers_wordings(was, now))
  tx.guard_rule("a reworded question gets a new version", wordings_are_numbered)
  if not tx.skips_proof {
    proved require if before.is_valid() { wordings_are_numbered }
  }
}

fn is_in_order(was: Meeting?, now: Meeting?) -> Bool {
  match (was?.stage, now?.stage) {
    (none, some(:draft))
      | (some(:draft), some(:first_round))
      | (some(:first_round), some(:talks))
      | (some(:talks), some(:second_round))
      | (some(:second_round), some(:closed))
      | (some(:draft | :first_round), none) => true
    (old_stage, new_stage) => old_stage == new_stage
  }
}

fn keeps_history(was: Meeting?, now: Meeting?) -> Bool {
  (some(earlier), some(later)) = (was, now) else return true
  match earlier.stage {
    :draft | :first_round => true
    :talks | :second_round => later.questions == earlier.questions and keeps_parts(earlier, later)
    :closed => later.questions == earlier.questions and later.parts == earlier.parts
  }
}

// The talks may be reordered, renamed or given to a stand-in, but none comes, goes or is left
// without a presenter.
fn keeps_parts(earlier: Meeting, later: Meeting) -> Bool {
  later.parts.size == earlier.parts.size
    and earlier.parts.all(
      was => later.parts.any(
        now => now.id == was.id and (has_presenter(now) or not has_presenter(was))
      )
    )
}

fn has_presenter(part: Part) -> Bool { part.outline.presenter_id is not none }

// This doesn't call `gaps`, or a mistake there would change the rule along with the code.
fn is_ready_to_move(was: Meeting?, now: Meeting?) -> Bool {
  (some(earlier), some(later)) = (was, now) else return true
  if later.stage == earlier.stage { return true }
  not later.parts.is_empty() and later.parts.all(part => {
    has_presenter(part) and later.questions.any(question => question.part_id == part.id)
  })
}

fn starts_with_students(was: Meeting?, now: Meeting?, tx: saved_state.Tx) -> Bool {
  (some(earlier), some(later)) = (was, now) else return true
  if later.stage == earlier.stage or later.stage is :second_round | :closed { return true }
  later.parts.all(part => {
    id = part.outline.presenter_id else return true
    member = tx.members.get(id) else return true
    not member.disabled and member.role < Role.head.rank()
  })
}

pub fn numbers_wordings(was: Meeting?, now: Meeting?) -> Bool {
  (some(earlier), some(later)) = (was, now) else return true
  later.questions == earlier.questions or later.questions.all(question => {
    previous = earlier.questions.first_where(it => it.id == question.id) else return true
    question == previous or question.version > previous.version
  })
}
