// A presenter's result, question by question. It has counts, and no listener's name.
import ../share/question { Key, Question, Solution, Strike }
import ../share/tally { Change, Tally }
import ./figures
import ./finished { Finished }
import ./meeting { Part }
import ./scoring { Student, counts, counts_as }
import ./sheet { Pick }
import ./state { State }

// How many of the listeners who count gave this answer in each round.
pub data Votes { pick: Pick, before: Size, after: Size }

pub data QuestionReport {
  question: Question,
  solution: Solution,
  corrected_from: Int?,  // the choice that was right at closing, if another is now
  strike: Strike?,
  tally: Tally,
  votes: List<Votes>,
}

pub data PartReport {
  key part_id: Text,
  listeners: Size,
  tally: Tally,
  questions: List<QuestionReport>,
}

pub fn on_part(finished: Finished, part: Part) -> PartReport {
  claim every db: State {
    if finished.is_read_from(db) { result.is_of(db, finished.id, part) }
  }

  Finished { meeting, students, key, .. } = finished
  questions = meeting.questions_on(part)
  PartReport {
    part_id: part.id,
    listeners: scoring.count_listeners(students, part, questions, key),
    tally: finished.talk_tally(part),
    questions: questions.map(question => on_question(part, question, students, key)),
  }
}

fn on_question(part: Part, question: Question, students: [Student], key: Key) -> QuestionReport {
  claim result.is_of(part, question, students, key)

  pairs = students.map(student => scoring.counted_pair(student, part, question, key))
  picks = question.wording.choices.map(choice => Pick.choice(choice.id)) + [Pick.unsure]
  QuestionReport {
    question,
    solution: key.solution_to(question),
    corrected_from: key.corrected_from(question),
    strike: key.strike_on(question),
    tally: scoring.question_tally(students, part, question, key),
    votes: picks.map(pick => Votes {
      pick,
      before: pairs.count(pair => pair?.first == pick),
      after: pairs.count(pair => pair?.second == pick),
    }),
  }
}

// ## What a report has to say

pub spec fn PartReport.is_of(self, db: State, id: Str, part: Part) -> Bool {
  saved = db.meetings.row(id) else return false
  (asked, students) = (figures.asked_on(saved, part), db.saved_students(id))
  @part_id == part.id
    and figures.is_talk_result(@tally, db, id, part)
    and @listeners == students.count(
      student => asked.any(question => counts(student, part, question, db.saved_key(id)))
    )
    and @questions.size == asked.size
    and every i, question in asked {
      @questions[i].is_of(part, question, students, db.saved_key(id))
    }
}

pub spec fn QuestionReport.is_of(
  self,
  part: Part,
  question: Question,
  students: [Student],
  key: Key,
) -> Bool {
  opaque
  @question == question
    and @solution == key.solutions.get(question.id)
    and @corrected_from == figures.correction(key, question)
    and @strike == figures.strike(key, question)
    and (every change: Change {
      @tally.count(change)
        == students.count(student => counts_as(student, part, question, key, change))
    })
    and @votes.map(votes => votes.pick)
      == question.wording.choices.map(choice => Pick.choice(choice.id)) + [Pick.unsure]
    and every votes in @votes {
      votes.before == students.count(
        it => counts(it, part, question, key) and it.first.pick_for(question) == votes.pick
      )
        and votes.after == students.count(
          it => counts(it, part, question, key) and it.second.pick_for(question) == votes.pick
        )
    }
}

// Two reports that agree on each change and each pick have identical tallies and votes.
pub proof fn same_counts(a: QuestionReport, b: QuestionReport) {
  require every change: Change { a.tally.count(change) == b.tally.count(change) }
  require a.votes.map(it => it.pick) == b.votes.map(it => it.pick)
  require every x in a.votes {
    every y in b.votes {
      x.pick != y.pick or (x.before == y.before and x.after == y.after)
    }
  }

  claim identical(a.tally, b.tally) and identical(a.votes, b.votes)
}
