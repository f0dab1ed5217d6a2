// A student's own gains, and their answers beside the key.
import ../../src/meetings { Agenda }
import ../../src/results { MyResults, Reviewed }
import ../../src/sheet { Pick }
import ./choices { ChoiceLabel, Why }
import ./corrections { CorrectionMark }
import ./talks { TalkHeading }
import ./tally_views { ChangeBadge, TallyCard }

pub view ListenerResults(agenda: Agenda, results: MyResults) {
  <div class="with-aside">
    <aside class="stack">
      if results.gains.total() > 0 {
        <TallyCard title="Your gains as a listener" tally={results.gains}/>
      } else {
        <p class="empty">
          "None of your answers count, since you didn't answer any question on another's part in both rounds."
        </p>
      }
    </aside>
    <div class="sections">
      for talk in agenda.talks key talk.part.id {
        <div class="stack">
          <TalkHeading talk={talk}/>
          for reviewed in results.review
              if reviewed.question.part_id == talk.part.id
              key reviewed.question.id {
            <ReviewedQuestion reviewed={reviewed} is_own_part={talk.is_mine}/>
          }
        </div>
      }
    </div>
  </div>
}

view ReviewedQuestion(reviewed: Reviewed, is_own_part: Bool) {
  <div class="card question">
    <div class="question-top">
      <h3 class="prompt">{reviewed.question.wording.prompt}</h3>
      if reviewed.change is some(change) {
        <ChangeBadge change={change}/>
      } else {
        <small class="muted">
          if is_own_part { "Not counted: your part" } else { "Not counted: skipped a round" }
        </small>
      }
    </div>
    <CorrectionMark question={reviewed.question} corrected_from={reviewed.corrected_from}/>
    <ul class="choices">
      for choice in reviewed.question.wording.choices {
        <li>
          <ChoiceLabel
            wording={reviewed.question.wording}
            solution={reviewed.solution}
            pick={:choice(choice.id)}
          />
          <PickMarks reviewed={reviewed} pick={:choice(choice.id)}/>
        </li>
      }
      if reviewed.first == :unsure or reviewed.second == :unsure {
        <li>
          <ChoiceLabel
            wording={reviewed.question.wording}
            solution={reviewed.solution}
            pick={:unsure}
          />
          <PickMarks reviewed={reviewed} pick={:unsure}/>
        </li>
      }
    </ul>
    <Why solution={reviewed.solution}/>
  </div>
}

view PickMarks(reviewed: Reviewed, pick: Pick) {
  match (reviewed.first == pick, reviewed.second == pick) {
    (true, true) => <span class="badge primary end">"You, both times"</span>
    (true, false) => <span class="badge end">"You, before"</span>
    (false, true) => <span class="badge primary end">"You, after"</span>
    (false, false) => {}
  }
}
