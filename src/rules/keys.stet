// The rules on what a key remembers of its meeting's closing, which is how results can tell that
// they've been corrected.
part of state

fn keep_key_rules(before: State, after: State, edit tx: saved_state.Tx) {
  // This can't use `keeps_rule`, since its proof needs valid rows, where every question has a
  // solution.
  right_at_closing_is_kept = after.keys.all_changes(before.keys, (id, was, now) => {
    keeps_closing_key(before.meetings.get(id), key_in(was), key_in(now))
  })

  tx.guard_rule("what was right at closing is never forgotten", right_at_closing_is_kept)
  if not tx.skips_proof {
    proved require if before.is_valid() { right_at_closing_is_kept }
  }

  struck_at_closing_is_kept = tx.keeps_rule(
    "strikes begin at opening, and those at closing are never forgotten",
    after.keys.all_changes(before.keys, (id, was, now) => {
      keeps_closing_strikes(before.meetings.get(id), key_in(was), key_in(now))
    }),
  )
  proved require struck_at_closing_is_kept
}

fn key_in(row: Private<Key>?) -> Key {
  stored = row else return Key {}
  stored.read(private_rows.read_as(stored.owner)) else panic("a row's owner can read it")
}

// For a closed meeting, `keeps_closing_key` sees to it that this is what its name says.
pub fn right_at_closing(key: Key, question: Question) -> Int? {
  if key.at_closing.get(question.id) is some(choice_id) { return choice_id }
  key.solutions.get(question.id)?.choice_id
}

// Nothing is noted until the meeting has closed, and from then on the same choice is remembered.
fn keeps_closing_key(meeting: Meeting?, was: Key, now: Key) -> Bool {
  if meeting is some(saved) and saved.stage is :closed {
    saved.questions.all(it => right_at_closing(now, it) == right_at_closing(was, it))
  } else {
    now.at_closing.size <= was.at_closing.size
  }
}

// For a closed meeting, `keeps_closing_strikes` sees to it that this is what its name says.
pub fn struck_at_closing(key: Key, question: Question) -> Bool {
  if key.struck_at_closing.get(question.id) is some(noted) { return noted }
  key.struck.get(question.id) is not none
}

fn keeps_closing_strikes(meeting: Meeting?, was: Key, now: Key) -> Bool {
  if meeting is some(saved) and saved.stage is :closed {
    return saved.questions.all(it => struck_at_closing(now, it) == struck_at_closing(was, it))
  }

  now.struck_at_closing.size <= was.struck_at_closing.size
    and (meeting?.stage is some(:talks | :second_round) or now.struck.size <= was.struck.size)
}
