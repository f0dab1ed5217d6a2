// A presenter's result, question by question. It has counts, and no listener's name.
import ../share/question { Key, Question, Solution }
import ../share/tally { Tally }
import ./finished { Finished }
import ./meeting { Part }
import ./scoring { Student }
import ./sheet { Pick }

// How many of the listeners who count gave this answer in each round.
pub data Votes { pick: Pick, before: Size, after: Size }

pub data QuestionReport { question: Question, solution: Solution, tally: Tally, votes: List<Votes> }

pub data PartReport {
  key part_id: Text,
  listeners: Size,
  tally: Tally,
  questions: List<QuestionReport>,
}

pub fn on_part(finished: Finished, part: Part) -> PartReport {
  Finished { meeting, students, key, .. } = finished
  questions = meeting.questions_on(part)
  PartReport {
    part_id: part.id,
    listeners: scoring.count_listeners(students, part, questions),
    tally: finished.talk_tally(part),
    questions: questions.map(question => on_question(part, question, students, key)),
  }
}

fn on_question(part: Part, question: Question, students: [Student], key: Key) -> QuestionReport {
  pairs = students.filter_map(student => scoring.counted_pair(student, part, question))
  picks = question.wording.choices.map(choice => Pick.choice(choice.id)) + [Pick.unsure]
  QuestionReport {
    question,
    solution: key.solution_to(question),
    tally: scoring.question_tally(students, part, question, key),
    votes: picks.map(pick => Votes {
      pick,
      before: pairs.count(pair => pair.first == pick),
      after: pairs.count(pair => pair.second == pick),
    }),
  }
}
