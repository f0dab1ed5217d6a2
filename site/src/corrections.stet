// How results say that a right answer has changed since the meeting closed.
import ../../share/question { Question }
import ./choices { describe }

pub fn corrected_text(count: Int) -> Text {
  "{count.with_noun("question was", "questions were")} corrected after closing"
}

// Goes at the top of a meeting's results.
pub view CorrectionNotice(count: Int) {
  if count > 0 {
    <p class="alert warning">"{corrected_text(count)}. These results follow the corrected key."</p>
  }
}

// Goes with a question, wherever a result shows it.
pub view CorrectionMark(question: Question, corrected_from: Int?) {
  choice_id = corrected_from else return
  (letter, text) = describe(question.wording, :choice(choice_id))

  <p class="correction">
    <span class="badge warning">"Corrected after closing"</span>
    " At closing, the right answer was {letter}, “{text}”."
  </p>
}
