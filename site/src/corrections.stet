// How results say that a question is struck, or has been corrected since the meeting closed.
import ../../share/question { Question, Strike }
import ./choices { describe }

pub fn corrected_text(count: Int) -> Text {
  "{count.with_noun("question was", "questions were")} corrected after closing"
}

// Goes at the top of a meeting's results.
pub view CorrectionNotice(count: Int) {
  if count > 0 {
    <p class="alert warning">"{corrected_text(count)}. These results follow the corrected key."</p>
  }
}

// Goes with a question, wherever a result shows it.
pub view QuestionLabels(question: Question, corrected_from: Int?, strike: Strike?) {
  <StrikeLabel strike={strike}/>
  <CorrectionLabel question={question} corrected_from={corrected_from}/>
}

pub fn is_struck(strike: Strike?) -> Bool { strike is some(:struck(_) | :struck_after_closing(_)) }

pub view StrikeLabel(strike: Strike?) {
  shown = strike else return
  (label, detail): (Str, Str) = match shown {
    :struck(reason) => ("Struck", reason)
    :struck_after_closing(reason) => ("Struck after closing", reason)
    :restored_after_closing =>
      ("Restored after closing", "It was struck at closing, and counts again.")
  }

  <p class="strike"><span class="badge warning">{label}</span>" {detail}"</p>
}

view CorrectionLabel(question: Question, corrected_from: Int?) {
  choice_id = corrected_from else return
  (letter, text) = describe(question.wording, :choice(choice_id))

  <p class="correction">
    <span class="badge warning">"Corrected after closing"</span>
    " At closing, the right answer was {letter}, “{text}”."
  </p>
}
