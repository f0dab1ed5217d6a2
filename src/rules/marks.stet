// The rules on missed talks and "Not given". Strikes are saved in the key, so keys.stet has theirs.
part of state

fn keep_mark_rules(before: State, after: State, edit tx: saved_state.Tx) {
  absences_are_in_time = tx.keeps_rule(
    "only a head marks a missed talk, from opening until closing",
    after.absences.all_changes(before.absences, (key, _, _) => {
      is_by_head(tx) and before.stage_of(key.0) is some(:talks | :second_round)
    }),
  )
  proved require absences_are_in_time

  // `keeps_history` makes the mark final at closing.
  not_given_is_in_time = tx.keeps_rule(
    "no talk is marked “Not given” before opening",
    after.meetings.all_changes(before.meetings, (_, was, now) => marks_once_open(was, now)),
  )
  proved require not_given_is_in_time

  presenters_attended = tx.keeps_rule(
    "no presenter has missed their own talk at closing",
    after.meetings.all_changes(
      before.meetings,
      (id, was, now) => after.closes_with_presenters(id, was, now),
    ),
  )
  proved require presenters_attended
}

fn marks_once_open(was: Meeting?, now: Meeting?) -> Bool {
  later = now else return true
  later.parts.all(part => part.is_given)
    or (was is some(earlier)
      and (earlier.stage.has_opened() or earlier.parts.any(part => not part.is_given)))
}

fn State.closes_with_presenters(self, id: Str, was: Meeting?, now: Meeting?) -> Bool {
  (some(earlier), some(later)) = (was, now) else return true
  if earlier.stage is :closed or later.stage is not :closed { return true }
  later.parts.all(part => {
    presenter_id = part.outline.presenter_id else return true
    stored = @absences.get((id, presenter_id)) else return true
    absence = stored.read(private_rows.read_as(stored.owner)) else return true
    not (part.is_given and absence.part_ids.has(part.id))
  })
}
