// What a presenter should explain better: the questions that listeners left with wrong.
import icons { Icon }
import locale
import ../../src/reports { QuestionReport }
import ./choices { describe }
import ./corrections { QuestionLabels }

pub view Advice(title: Str, questions: [QuestionReport]) {
  // A talk that took a right answer away misled someone, which is worse than not reaching them.
  live weak =
    questions.filter(it => wrong_after(it) > 0).sorted_by(it => (-it.tally.lost, -wrong_after(it)))

  if @weak.is_empty() {
    <p class="alert success">"Every answer that counts was right afterward."</p>
  } else {
    <div class="advice">
      <h3><Icon name={icons.lightbulb}/>{title}</h3>
      <ol>
        for it in @weak key it.question.id {
          <li>
            <strong>{it.question.wording.prompt}</strong>
            <QuestionLabels
              question={it.question}
              corrected_from={it.corrected_from}
              strike={it.strike}
            />
            <p>{diagnosis(it)}</p>
          </li>
        }
      </ol>
    </div>
  }
}

fn wrong_after(report: QuestionReport) -> Int { report.tally.lost + report.tally.stayed_wrong }

fn diagnosis(report: QuestionReport) -> Text {
  var text = "{wrong_after(report)} of {report.tally.total()} had it wrong afterward"
  if report.tally.lost > 0 {
    text += ", including {report.tally.lost} who had it right before"
  }

  wrong = report.votes.filter(votes => votes.pick != :choice(report.solution.choice_id))
  most = wrong.map(votes => votes.after).max() else 0
  commonest = wrong
    .filter(votes => votes.after == most)
    .map(votes => "“{describe(report.question.wording, votes.pick).1}”")

  if most == wrong_after(report) {
    "{text}. They answered {commonest[0]}."
  } else if commonest.size == 1 {
    "{text}. The commonest wrong answer was {commonest[0]}."
  } else {
    "{text}. The commonest wrong answers were {locale.list(commonest)}."
  }
}
