// Where a meeting has got to, and the head's button that moves it on.
import calls
import icons { Icon }
import locale
import widgets/dialog
import ../../share/stage { Stage }
import ../../src/attendance { Attendee }
import ../../src/meetings { Agenda }
import ../../src/planning { Asked, Final }
import ./talks { RunningOrder }

pub view StageSteps(stage: Stage) {
  <ol class="steps" aria-label="Stages">
    for step in Stage.all if step is not :draft {
      is_done = Int(step) < Int(stage)
      <li class.done={is_done} aria-current={if step == stage { "step" }}>
        <span class="dot">
          if is_done { <Icon name={icons.check}/> } else { "{Int(step)}" }
        </span>
        {step.label}
      </li>
    }
  </ol>
}

pub view StageBadge(stage: Stage) {
  <span class="badge" class.primary={stage is not :draft and stage is not :closed}>
    {stage.label}
  </span>
}

// The button that starts each stage, and what a head is told before it's pressed.
table wording_for(next: Stage) -> (Str, Str) {
  :draft or :first_round => ("Publish", "Students will see the meeting and its questions, and can start answering.")
  :talks                 => ("Open the meeting", "First answers will lock, and the questions can no longer change.")
  :second_round          => ("Start the second round", "Do this once the last talk is over. Students will answer again.")
  :closed                => ("Close and show results", "Second answers will lock, and students will see the key and their results.")
}

fn warning_for(next: Stage, unfinished: [Text]) -> Text {
  var warning = "{wording_for(next).1} This can't be undone."
  if not unfinished.is_empty() { warning += " Not finished: {locale.list(unfinished)}." }
  warning
}

// `unfinished` names the students who haven't answered everything, and `absent` has those who
// missed a talk.
pub view NextStageButton(
  agenda: Agenda,
  gaps: List<Text>,
  unfinished: List<Text> = [],
  absent: List<Attendee> = [],
) {
  var is_opening = false
  var is_closing = false

  // `next` is what the button said when it was pressed, so that two heads can't skip a stage.
  action move_to(next: Stage) {
    skip if running

    (verb, detail) = (wording_for(next).0, warning_for(next, unfinished))
    if await dialog.confirm("{verb}?", detail: detail, accept: "Yes, go on", decline: "Not yet") {
      await Server.planning.move_to(agenda.id, next)
    }
  }

  if agenda.stage.next() is some(next) {
    <button
      class="primary"
      disabled={not gaps.is_empty()}
      on.click={match next {
        :talks => @is_opening = true
        :closed => @is_closing = true
        else => move_to(next)
      }}
    >
      {wording_for(next).0}
    </button>
  }
  if @is_opening {
    <OpeningDialog agenda={agenda} unfinished={unfinished} on.close={@is_opening = false}/>
  }
  if @is_closing {
    <ClosingDialog
      agenda={agenda}
      unfinished={unfinished}
      absent={absent}
      on.close={@is_closing = false}
    />
  }
}

view OpeningDialog(agenda: Agenda, unfinished: List<Text>, on.close) {
  // Only a change since this opened should stop the head.
  live decision = calls.deciding_on(Asked {
    versions: agenda.talks.flat_map(talk => talk.questions).map(it => (it.id, it.version)).sorted(),
  })

  live title = "{wording_for(:talks).0}?"

  <dialog.AlertDialog aria-label={@title} on.close={on.close()}>
    <form
      on.submit={
        await Server.planning.open(agenda.id, @decision.seen) catch refusal {
          if refusal.code != "changed_elsewhere" { fail refusal }
          fail calls.invalid(
            "The questions have changed since you were asked. Check who hasn't finished, and go on if you still want to."
          )
        }

        on.close()
      }
    >
      <h2>{@title}</h2>
      <p>{warning_for(:talks, unfinished)}</p>
      <GoOnButtons on.close={on.close()}/>
    </form>
  </dialog.AlertDialog>
}

view ClosingDialog(agenda: Agenda, unfinished: List<Text>, absent: List<Attendee>, on.close) {
  // The head checks these here, so only a change since this opened should stop them.
  live decision = calls.deciding_on(Final {
    parts: agenda.talks.map(talk => talk.part),
    missed: Map.of(absent, it => (it.id, it.missed)),
  })

  live title = "{wording_for(:closed).0}?"

  <dialog.AlertDialog aria-label={@title} on.close={on.close()}>
    <form on.submit={await Server.planning.close(agenda.id, @decision.seen)}>
      // With the focus on a button, a long list would open scrolled to its end.
      <h2 tabindex="-1" autofocus>{@title}</h2>
      <p>
        "Check who presented each part. The presenters can't change afterward. "
        "Nor can who missed a talk, or whether it was given."
      </p>
      <RunningOrder agenda={agenda}>
        view more(talk) {
          names = absent.filter(it => it.missed.has(talk.part.id)).map(it => it.name).sorted()
          if not names.is_empty() {
            <small class="warning">"Missed by {locale.list(names)}"</small>
          }
        }
      </RunningOrder>
      <p>{warning_for(:closed, unfinished)}</p>
      <GoOnButtons on.close={on.close()}/>
    </form>
  </dialog.AlertDialog>
}

view GoOnButtons(on.close) {
  <footer>
    <button type="button" on.click={on.close()}>"Not yet"</button>
    <button class="primary">"Yes, go on"</button>
  </footer>
}

pub view Gaps(gaps: List<Text>) {
  if not gaps.is_empty() {
    <p class="alert warning">"Still to do: {gaps.join(" ")}"</p>
  }
}
