// Which answers count, and what they add up to. Every figure that the app shows comes from here.
import ../share/question { Key, Question }
import ../share/tally { Change, Tally }
import ./figures
import ./meeting { Meeting, Part }
import ./sheet { Pick, Sheet }

// All that one student answered at one meeting, and the ids of the parts that they missed.
pub data Student { id: Text, first: Sheet, second: Sheet, missed: List<Text> }

// One listener's answers to one question.
pub data Pair { first: Pick, second: Pick }

// Returns none unless these answers count.
pub fn counted_pair(student: Student, part: Part, question: Question, key: Key) -> Pair? {
  if key.is_struck(question) { none } else { heard_pair(student, part, question) }
}

// Returns none if the talk wasn't given, or the student presented it, missed it or didn't answer
// the question in both rounds.
fn heard_pair(student: Student, part: Part, question: Question) -> Pair? {
  if not part.is_given or part.is_presented_by(student.id) or student.missed.has(part.id) {
    return none
  }

  Pair {
    first: try student.first.pick_for(question),
    second: try student.second.pick_for(question),
  }
}

pub fn change_on(student: Student, part: Part, question: Question, key: Key) -> Change? {
  claim every change: Change {
    (result == change) == counts_as(student, part, question, key, change)
  }

  pair = try counted_pair(student, part, question, key)
  right = Pick.choice(key.solution_to(question).choice_id)
  match (pair.first == right, pair.second == right) {
    (false, true) => :gained
    (true, false) => :lost
    (true, true) => :stayed_right
    (false, false) => :stayed_wrong
  }
}

pub fn question_tally(students: [Student], part: Part, question: Question, key: Key) -> Tally {
  claim every change: Change {
    result.count(change)
      == students.count(student => counts_as(student, part, question, key, change))
  }

  Tally.of(students.map(student => change_on(student, part, question, key)))
}

// A presenter's result. `questions` are those on their part.
pub fn part_tally(students: [Student], part: Part, questions: [Question], key: Key) -> Tally {
  claim every change: Change {
    result.count(change) == questions.sum(
      question => students.count(student => counts_as(student, part, question, key, change))
    )
  }

  Tally.sum(questions.map(question => question_tally(students, part, question, key)))
}

// A listener's gains on one part, which are empty if it's their own.
pub fn gains_on(student: Student, part: Part, questions: [Question], key: Key) -> Tally {
  claim every change: Change {
    result.count(change)
      == questions.count(question => counts_as(student, part, question, key, change))
  }

  Tally.of(questions.map(question => change_on(student, part, question, key)))
}

pub fn listener_tally(student: Student, meeting: Meeting, key: Key) -> Tally {
  claim every change: Change {
    result.count(change) == figures.of_listener(student, meeting, key, change)
  }

  Tally.sum(meeting.parts.map(part => gains_on(student, part, meeting.questions_on(part), key)))
}

pub fn counted_at_closing(student: Student, meeting: Meeting, key: Key) -> Bool {
  claim result == figures.was_listener(student, meeting, key)

  meeting.parts.any(part => {
    meeting.questions_on(part)
      .any(it => not key.was_struck(it) and heard_pair(student, part, it) is not none)
  })
}

// How many students have an answer that counts toward this part's result.
pub fn count_listeners(students: [Student], part: Part, questions: [Question], key: Key) -> Size {
  claim result
    == students.count(student => questions.any(question => counts(student, part, question, key)))

  students.count(
    student => questions.any(question => counted_pair(student, part, question, key) is not none)
  )
}

// ## The rules, for the prover

// This student heard the talk as a listener, and answered in both rounds.
pub spec fn heard(student: Student, part: Part, question: Question) -> Bool {
  part.is_given
    and part.outline.presenter_id != student.id
    and not student.missed.has(part.id)
    and student.first.pick_for(question) is not none
    and student.second.pick_for(question) is not none
}

// The rule for which answers count.
pub spec fn counts(student: Student, part: Part, question: Question, key: Key) -> Bool {
  heard(student, part, question) and not key.struck.has(question.id)
}

// The rule behind every figure: this student's answers to the question count, and count as this
// change, going by the key as it is now.
pub spec fn counts_as(
  student: Student,
  part: Part,
  question: Question,
  key: Key,
  change: Change,
) -> Bool {
  part.is_given
    and part.outline.presenter_id != student.id
    and not student.missed.has(part.id)
    and not key.struck.has(question.id)
    and student.first.pick_for(question) is some(first)
    and student.second.pick_for(question) is some(second)
    and key.solutions.get(question.id) is some(solution)
    and (first is :choice(id) and id == solution.choice_id) == (change is :lost | :stayed_right)
    and (second is :choice(id) and id == solution.choice_id) == (change is :gained | :stayed_right)
}

// A presenter can't raise their result by answering, and someone who missed the talk or a round
// can't move it either way. The result is just what it would be if their sheets had never been
// handed in.
pub proof fn only_listeners_matter(
  students: [Student],
  part: Part,
  questions: [Question],
  key: Key,
) {
  spec others = students.filter(student => {
    part.outline.presenter_id != student.id
      and not student.missed.has(part.id)
      and not student.first.answers.is_empty()
      and not student.second.answers.is_empty()
  })

  claim if part_tally(students, part, questions, key) returns with_everyone {
    if part_tally(others, part, questions, key) returns without {
      every change: Change { with_everyone.count(change) == without.count(change) }
    }
  }
}
