// Where a meeting has got to, and the head's button that moves it on.
import calls
import icons { Icon }
import locale
import widgets/dialog
import ../../share/stage { Stage }
import ../../src/attendance { Attendee }
import ../../src/meetings { Agenda }
import ../../src/planning { ShownBeforeOpening, ShownBeforeClosing }
import ./talks { RunningOrder }

pub view StageSteps(stage: Stage) {
  <ol class="steps" aria-label="Stages">
    for step in Stage.all if step is not :draft {
      is_done = Int(step) < Int(stage)
      <li class.done={is_done} aria-current={if step == stage { "step" }}>
        <span class="dot">
          if is_done { <Icon name={icons.check}/> } else { "{Int(step)}" }
        </span>
        {step.label}
      </li>
    }
  </ol>
}

pub view StageBadge(stage: Stage) {
  <span class="badge" class.primary={stage is not :draft and stage is not :closed}>
    {stage.label}
  </span>
}

// A move to the next stage: its button, and what a head is told before they say yes.
table Move           | to: Stage     | button: Str              | effect: Str {
  publish            | :first_round  | "Publish"                | "Students will see the meeting and its questions, and can start answering."
  open               | :talks        | "Open the meeting"       | "First answers will lock, and the questions can no longer change."
  start_second_round | :second_round | "Start the second round" | "Do this once the last talk is over. Students will answer again."
  close              | :closed       | "Close and show results" | "Second answers will lock, and students will see the key and their results."
}

// Whether the server checks that what the head was shown is still true.
fn Move.is_checked(self) -> Bool { self is :open | :close }

fn Move.question(self) -> Text { "{@button}?" }

fn Move.warning(self, unfinished: [Text]) -> Text {
  var warning = "{@effect} This can't be undone."
  if not unfinished.is_empty() { warning += " Not finished: {locale.list(unfinished)}." }
  warning
}

const yes = "Yes, go on"
const no = "Not yet"

// `gaps` are those that stop the next move. `unfinished` names the students who haven't answered
// everything, and `absent` has those who missed a talk.
pub view NextStageButton(
  agenda: Agenda,
  gaps: List<Text>,
  unfinished: List<Text> = [],
  absent: List<Attendee> = [],
) {
  // Here and in `confirm`, the move is the one that the button offered when it was pressed, so that
  // two heads can't skip a stage.
  var checking: Move? = none

  action confirm(move: Move) {
    skip if running

    detail = move.warning(unfinished)
    if await dialog.confirm(move.question(), detail: detail, accept: yes, decline: no) {
      await Server.planning.move_to(agenda.id, move.to)
    }
  }

  if Move.all.first_where(it => it.to == agenda.stage.next()) is some(move) {
    <button
      class="primary"
      disabled={not gaps.is_empty()}
      on.click={if move.is_checked() { @checking = move } else { confirm(move) }}
    >
      {move.button}
    </button>
  }
  if @checking is some(move) {
    <CheckedQuestion
      move={move}
      agenda={agenda}
      unfinished={unfinished}
      absent={absent}
      on.close={@checking = none}
    />
  }
}

// The question before opening or closing. Unlike `dialog.confirm`, it follows the meeting, and
// stays open if the head is stopped, so that they can look again.
view CheckedQuestion(
  move: Move,
  agenda: Agenda,
  unfinished: List<Text>,
  absent: List<Attendee>,
  on.close,
) {
  // These are declared here, so that only a change since the question opened stops the head.
  live opening = calls.deciding_on(ShownBeforeOpening {
    versions: agenda.talks.flat_map(talk => talk.questions).map(it => (it.id, it.version)).sorted(),
  })

  live closing = calls.deciding_on(ShownBeforeClosing {
    parts: agenda.talks.map(talk => talk.part),
    missed: Map.of(absent, it => (it.id, it.missed)),
  })

  <dialog.AlertDialog aria-label={move.question()} on.close={on.close()}>
    <form
      on.submit={
        if move is :close {
          await Server.planning.close(agenda.id, @closing.seen)
        } else {
          await open(agenda.id, @opening.seen)
        }

        on.close()
      }
    >
      if move is :close {
        // With the focus on a button, a long list would open scrolled to its end.
        <h2 tabindex="-1" autofocus>{move.question()}</h2>
        <ListBeforeClosing agenda={agenda} absent={absent}/>
      } else {
        <h2>{move.question()}</h2>
      }
      <p>{move.warning(unfinished)}</p>
      <footer>
        <button type="button" on.click={on.close()}>{no}</button>
        <button class="primary">{yes}</button>
      </footer>
    </form>
  </dialog.AlertDialog>
}

fn open(meeting_id: Text, seen: calls.Seen<ShownBeforeOpening>) {
  await Server.planning.open(meeting_id, seen) catch refusal {
    if refusal.code != "changed_elsewhere" { fail refusal }
    fail calls.invalid(
      "The questions have changed since you were asked. Check who hasn't finished, and go on if you still want to."
    )
  }
}

view ListBeforeClosing(agenda: Agenda, absent: List<Attendee>) {
  <p>
    "Check who presented each part. The presenters can't change afterward. "
    "Nor can who missed a talk, or whether it was given."
  </p>
  <RunningOrder agenda={agenda}>
    view more(talk) {
      names = absent.filter(it => it.missed.has(talk.part.id)).map(it => it.name).sorted()
      if not names.is_empty() {
        <small class="warning">"Missed by {locale.list(names)}"</small>
      }
    }
  </RunningOrder>
}

pub view Gaps(gaps: List<Text>) {
  if not gaps.is_empty() {
    <p class="alert warning">"Still to do: {gaps.join(" ")}"</p>
  }
}
