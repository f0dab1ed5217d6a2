// Where a meeting has got to, and the head's button that moves it on.
import icons { Icon }
import locale
import widgets/dialog
import ../../share/stage { Stage }
import ../../src/meetings { Agenda }
import ../../src/planning

pub view StageSteps(stage: Stage) {
  <ol class="steps" aria-label="Stages">
    for step in Stage.all if step is not :draft {
      is_done = Int(step) < Int(stage)
      <li class.done={is_done} aria-current={if step == stage { "step" }}>
        <span class="dot">
          if is_done { <Icon name={icons.check}/> } else { "{Int(step)}" }
        </span>
        {step.label}
      </li>
    }
  </ol>
}

pub view StageBadge(stage: Stage) {
  <span class="badge" class.primary={stage is not :draft and stage is not :closed}>
    {stage.label}
  </span>
}

// The button that starts each stage, and what a head is told before it's pressed.
table wording_for(next: Stage) -> (Str, Str) {
  :draft or :first_round => ("Publish", "Students will see the meeting and its questions, and can start answering.")
  :talks                 => ("Open the meeting", "First answers will lock, and the questions can no longer change.")
  :second_round          => ("Start the second round", "Do this once the last talk is over. Students will answer again.")
  :closed                => ("Close and show results", "Second answers will lock, and students will see the key and their results.")
}

// `unfinished` names the students who haven't answered everything.
pub view NextStageButton(agenda: Agenda, gaps: List<Text>, unfinished: List<Text> = []) {
  // `next` is what the button said when it was pressed, so that two heads can't skip a stage.
  action move_to(next: Stage) {
    skip if running

    (verb, consequence) = wording_for(next)
    var detail = "{consequence} This can't be undone."
    if not unfinished.is_empty() { detail += " Not finished: {locale.list(unfinished)}." }
    if await dialog.confirm("{verb}?", detail: detail, accept: "Yes, go on", decline: "Not yet") {
      await Server.planning.move_to(agenda.id, next)
    }
  }

  if agenda.stage.next() is some(next) {
    <button class="primary" disabled={not gaps.is_empty()} on.click={move_to(next)}>
      {wording_for(next).0}
    </button>
  }
}

pub view Gaps(gaps: List<Text>) {
  if not gaps.is_empty() {
    <p class="alert warning">"Still to do: {gaps.join(" ")}"</p>
  }
}
