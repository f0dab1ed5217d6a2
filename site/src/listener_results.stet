// A student's own gains, and their answers beside the key.
import ../../src/meetings { Agenda, Talk }
import ../../src/results { MyResults, Reviewed }
import ../../src/sheet { Pick }
import ./choices { ChoiceLabel, Why }
import ./corrections { QuestionLabels, is_struck }
import ./talks { TalkHeading }
import ./tally_views { ChangeBadge, TallyCard }

pub view ListenerResults(agenda: Agenda, results: MyResults) {
  <div class="with-aside">
    <aside class="stack">
      if results.gains.total() > 0 {
        <TallyCard title="Your gains as a listener" tally={results.gains}/>
      } else {
        <p class="empty">{why_no_gains(agenda, results)}</p>
      }
    </aside>
    <div class="sections">
      for talk in agenda.talks key talk.part.id {
        <div class="stack">
          <TalkHeading talk={talk}/>
          if not talk.part.is_given {
            <p class="muted">
              "Its questions count for nobody, and their key is kept for another week."
            </p>
          }
          for reviewed in results.review
              if reviewed.question.part_id == talk.part.id
              key reviewed.question.id {
            <ReviewedQuestion reviewed={reviewed} talk={talk}/>
          }
        </div>
      }
    </div>
  </div>
}

fn why_no_gains(agenda: Agenda, results: MyResults) -> Str {
  if agenda.talks.any(talk => talk.is_missed or not talk.part.is_given)
      or results.review.any(it => is_struck(it.strike))
      or results.review.any(it => is_lost_to_rewording(it) and not is_on_own_part(agenda, it)) {
    return "None of your answers count, so you have no score as a listener."
  }

  "None of your answers count, since you didn't answer any question on another's part in both rounds."
}

fn why_not_counted(reviewed: Reviewed, talk: Talk) -> Str {
  if talk.is_mine { return "your part" }
  if talk.is_missed { return "missed this talk" }
  if is_struck(reviewed.strike) { return "struck" }
  if is_lost_to_rewording(reviewed) { "reworded after you answered" } else { "skipped a round" }
}

// With no second answer, they skipped a round whatever became of their first.
fn is_lost_to_rewording(reviewed: Reviewed) -> Bool {
  reviewed.is_first_discarded and reviewed.second is not none
}

fn is_on_own_part(agenda: Agenda, reviewed: Reviewed) -> Bool {
  agenda.talks.any(talk => talk.is_mine and talk.part.id == reviewed.question.part_id)
}

view ReviewedQuestion(reviewed: Reviewed, talk: Talk) {
  <div class="card question">
    <div class="question-top">
      <h3 class="prompt">{reviewed.question.wording.prompt}</h3>
      if reviewed.change is some(change) {
        <ChangeBadge change={change}/>
      } else {
        <small class="muted">"Not counted: {why_not_counted(reviewed, talk)}"</small>
      }
    </div>
    <QuestionLabels
      question={reviewed.question}
      corrected_from={reviewed.corrected_from}
      strike={reviewed.strike}
    />
    <ul class="choices">
      for choice in reviewed.question.wording.choices {
        <li>
          <ChoiceLabel
            wording={reviewed.question.wording}
            solution={reviewed.solution}
            pick={:choice(choice.id)}
          />
          <PickBadges reviewed={reviewed} pick={:choice(choice.id)}/>
        </li>
      }
      if reviewed.first == :unsure or reviewed.second == :unsure {
        <li>
          <ChoiceLabel
            wording={reviewed.question.wording}
            solution={reviewed.solution}
            pick={:unsure}
          />
          <PickBadges reviewed={reviewed} pick={:unsure}/>
        </li>
      }
    </ul>
    <Why solution={reviewed.solution}/>
  </div>
}

view PickBadges(reviewed: Reviewed, pick: Pick) {
  match (reviewed.first == pick, reviewed.second == pick) {
    (true, true) => <span class="badge primary end">"You, both times"</span>
    (true, false) => <span class="badge end">"You, before"</span>
    (false, true) => <span class="badge primary end">"You, after"</span>
    (false, false) => {}
  }
}
