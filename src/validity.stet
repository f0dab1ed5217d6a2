// What's always true of the saved rows. state.stet proves that every change and every start leaves
// `is_valid` true, so other proofs may suppose it.
part of state

pub spec fn State.is_valid(self) -> Bool {
  @has_right_owners() and every id: Text {
    if @meetings.row(id) is some(saved) {
      saved.is_well_divided() and every question in saved.questions { @solves(id, question) }
    }
  }
}

pub proof fn new_state_is_valid() { claim State {}.is_valid() }

spec fn State.has_right_owners(self) -> Bool {
  owns_each_sheet(@first_answers)
    and owns_each_sheet(@second_answers)
    and (every key: (Text, Text) {
      if @absences.row(key) is some(stored) { stored.owner == key.1 }
    })
    and every id: Text {
      if @keys.row(id) is some(stored) { stored.owner == id }
    }
}

spec fn owns_each_sheet(sheets: Sheets) -> Bool {
  every key: (Text, Text) {
    if sheets.row(key) is some(stored) { stored.owner == key.1 }
  }
}

spec fn State.solves(self, meeting_id: Str, question: Question) -> Bool {
  @saved_solution(meeting_id, question.id) is some(solution)
    and question.wording.has_choice(solution.choice_id)
}

// ## The same, as `State.invariants` tests it

fn State.has_valid_rows(self) -> Bool {
  claim if result { @is_valid() }

  @keys.keys_in(:all).all(id => @keys.get(id)?.owner == id)
    and @first_answers.keys_in(:all).all(key => @first_answers.get(key)?.owner == key.1)
    and @second_answers.keys_in(:all).all(key => @second_answers.get(key)?.owner == key.1)
    and @absences.keys_in(:all).all(key => @absences.get(key)?.owner == key.1)
    and @meetings.keys_in(:all).all(id => @is_well_divided(id) and @is_solved(id))
}

fn have_owners(before: Sheets, after: Sheets) -> Bool {
  after.all_changes(before, (key, _, sheet) => sheet is none or sheet?.owner == key.1)
}

fn State.is_well_divided(self, meeting_id: Str) -> Bool {
  saved = @meetings.get(meeting_id) else return true
  saved.is_well_divided()
}

fn State.is_solved(self, meeting_id: Str) -> Bool {
  claim result
    == if @meetings.row(meeting_id) is some(saved) {
      every question in saved.questions { @solves(meeting_id, question) }
    }

  saved = @meetings.get(meeting_id) else return true
  stored = @keys.get(meeting_id) else return saved.questions.is_empty()
  key = stored.read(private_rows.read_as(stored.owner)) else return false
  saved.questions.all(question => {
    key.solutions.get(question.id) is some(solution)
      and question.wording.has_choice(solution.choice_id)
  })
}
