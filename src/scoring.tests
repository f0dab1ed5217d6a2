import ../share/question { Solution }
import ./helpers { details_of, entry_of, outline_of }
import ./sheet { Answer }

// Student "0" presents the first two questions, and student "1" the third. Choice 1 is always
// right.
fn sample() -> (Meeting, Key) {
  wording = entry_of("Why?", 1).wording
  meeting = Meeting {
    details: details_of("Vortices"),
    parts: ["0", "1"].map(id => Part { id, outline: outline_of("Part", id) }),
    questions: List.filled_by(3, i => Question {
      id: "{i}",
      part_id: "{i / 2}",
      wording,
      version: 2,
    }),
  }

  solution = Solution { choice_id: 1, explanation: "" }
  (meeting, Key { solutions: Map.of(meeting.questions, question => (question.id, solution)) })
}

// `outdated` is the right choice, given to an earlier wording.
type Response = right | wrong | unsure | skipped | outdated

fn sheet_of(responses: [Response]) -> Sheet {
  var sheet = Sheet {}
  for i, response in responses {
    sheet.answers["{i}"] = match response {
      :right => Answer { version: 2, pick: :choice(1) }
      :wrong => Answer { version: 2, pick: :choice(2) }
      :unsure => Answer { version: 2, pick: :unsure }
      :outdated => Answer { version: 1, pick: :choice(1) }
      :skipped => continue
    }
  }

  sheet
}

fn count_by_hand(edit tally: Tally, first: Response, second: Response) {
  match (first, second) {
    (:skipped | :outdated, _) | (_, :skipped | :outdated) => {}
    (:right, :right) => tally.stayed_right += 1
    (:right, _) => tally.lost += 1
    (_, :right) => tally.gained += 1
    else => tally.stayed_wrong += 1
  }
}

test "results match a count by hand" (
  rounds: List<([Response; 3], [Response; 3], [Bool; 2])>,
  struck: [Bool; 3],
) {
  (meeting, unstruck) = sample()
  var key = copy unstruck
  for i, is_struck in struck {
    if is_struck { key.struck["{i}"] = "Ambiguous" }
  }

  var students = List<Student>()
  var by_part = [Tally {}, Tally {}]
  var listeners = [Set<Int>(), Set<Int>()]
  for number, (first, second, is_away) in rounds {
    missed = [0, 1].filter(part => is_away[part]).map(part => Text("{part}"))
    student = Student { id: "{number}", first: sheet_of(first), second: sheet_of(second), missed }
    var own = Tally {}
    for i in 0..3 {
      if i / 2 == number or is_away[i / 2] or struck[i] { continue }
      counted_before = own.total()
      count_by_hand(edit own, first[i], second[i])
      count_by_hand(edit by_part[i / 2], first[i], second[i])
      if own.total() > counted_before { listeners[i / 2].add(number) }
    }

    expect listener_tally(student, meeting, key) == own
    students.push(student)
  }

  for i, part in meeting.parts {
    expect part_tally(students, part, meeting.questions_on(part), key) == by_part[i]
    expect count_listeners(students, part, meeting.questions_on(part), key) == listeners[i].size
  }
}
