// One student's answers in one round.
import ../share/question { Question }

// `unsure` is "I don't know". It's an answer, and a wrong one, which a skipped question isn't.
pub type Pick = choice(Int) | unsure

pub data Answer { version: Int, pick: Pick }

pub data Sheet { answers: Map<Text, Answer> = Map() }  // by question id

// Returns none if the question was skipped, or has been reworded since it was answered.
pub fn Sheet.pick_for(self, question: Question) -> Pick? {
  claim (result is none) == (@answers.get(question.id)?.version != question.version)
  claim if result is some(pick) { @answers.get(question.id)?.pick == pick }

  answer = try @answers.get(question.id)
  if answer.version == question.version { answer.pick } else { none }
}

// Whether the question was answered, but only in an earlier wording.
pub fn Sheet.has_discarded(self, question: Question) -> Bool {
  @answers.has(question.id) and @pick_for(question) is none
}

pub fn Sheet.count_answered(self, questions: [Question]) -> Size {
  questions.count(question => @pick_for(question) is not none)
}
