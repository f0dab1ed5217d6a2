// A student's screen from the first round to the second. Each answer is saved as it's picked.
import icons { Icon }
import ../../share/question { Question }
import ../../share/stage { Round, Stage }
import ../../src/answers { MyAnswers, Picks, Slot }
import ../../src/meetings { Agenda, Talk }
import ../../src/sheet { Pick }
import ./choices { letter }
import ./talks { RunningOrder, TalkHeading }

pub view AnswerSheet(agenda: Agenda, answers: MyAnswers) {
  // The first answers stay on show during the talks, and are put away for the second round.
  live round = agenda.stage.open_round() else Round.first
  live picks = if @round is :first { answers.first } else { answers.second }
  live is_locked = agenda.stage.open_round() is none

  <div class="with-aside">
    <aside class="stack">
      <SheetStatus agenda={agenda} picks={@picks}/>
      <div class="wide-only"><RunningOrder agenda={agenda}/></div>
    </aside>
    <div class="sections" key={@round}>
      for talk in agenda.talks if not talk.questions.is_empty() key talk.part.id {
        <div class="stack">
          <TalkHeading talk={talk}/>
          if not talk.part.is_given {
            <p class="muted">
              "This talk wasn't given, so the second round leaves out its questions."
            </p>
          } else if talk.is_mine {
            <p class="muted">
              "This is your part, so your answers here don't count toward any result."
            </p>
          } else if talk.is_missed {
            <p class="muted">
              "You missed this talk, so your answers here don't count, and you needn't give them."
            </p>
          }
          for question in asked_on(talk, agenda.stage) {
            slot = Slot {
              meeting_id: agenda.id,
              round: @round,
              question_id: question.id,
              version: question.version,
            }
            <QuestionField question={question} slot={slot} picks={@picks} is_locked={@is_locked}/>
          }
        </div>
      }
      <p class="muted" aria-hidden="true">{progress_text(agenda, @picks)}</p>
    </div>
  </div>
}

table guidance(stage: Stage) -> (Str, Str) {
  :talks        => ("Time to listen", "Your first answers are locked. You'll answer again after the talks.")
  :second_round => ("Answer again", "Only questions that you answer in both rounds count. You can change your answers until the round closes.")
  else          => ("Answer before the meeting", "Nobody expects you to know it all yet. You can change your answers until the meeting opens.")
}

fn asked_on(talk: Talk, stage: Stage) -> List<Question> {
  if stage is :second_round and not talk.part.is_given { [] } else { talk.questions }
}

// How many of the sheet's questions have an answer that the server has saved, and how many there
// are.
fn count_saved(agenda: Agenda, picks: Picks) -> (Size, Size) {
  questions = agenda.talks.flat_map(talk => asked_on(talk, agenda.stage))
  (questions.count(question => picks.by_question.has(question.id)), questions.size)
}

fn progress_text(agenda: Agenda, picks: Picks) -> Text {
  (answered, asked) = count_saved(agenda, picks)
  "{answered} of {asked.with_noun("answer", "answers")} saved"
}

view SheetStatus(agenda: Agenda, picks: Picks) {
  live answered = count_saved(agenda, picks).0
  live asked = count_saved(agenda, picks).1
  live is_saving = not Server.answers.pick.pending.is_empty()

  <div class="card stack sheet-status">
    <h2>
      if agenda.stage is :talks { <Icon name={icons.lock}/> }
      {guidance(agenda.stage).0}
    </h2>
    <p class="muted">{guidance(agenda.stage).1}</p>
    <progress aria-label="Questions answered" value={@answered} max={max(1, @asked)}></progress>
    <p role="status" class.right={@answered == @asked and not @is_saving}>
      if @is_saving { "Saving…" } else { {progress_text(agenda, picks)} }
    </p>
  </div>
}

view QuestionField(question: Question, slot: Slot, picks: Picks, is_locked: Bool) {
  // A pick shows at once, and goes back if the server refuses it.
  live picked = Server.answers.pick.pending_for(slot)?.pick else picks.by_question.get(question.id)
  live was_reworded = @picked is none and picks.reworded.has(question.id)

  <div class="card question" role="radiogroup" aria-label={question.wording.prompt}>
    <h3 class="prompt">{question.wording.prompt}</h3>
    if @was_reworded and not is_locked {
      <p class="status warning">"This has been reworded since you answered it."</p>
    }
    <div class="options">
      for i, choice in question.wording.choices {
        <Option
          slot={slot}
          pick={:choice(choice.id)}
          picked={@picked}
          choice_letter={letter(i)}
          disabled={is_locked}
        >
          {choice.text}
        </Option>
      }
      <Option slot={slot} pick={:unsure} picked={@picked} choice_letter="?" disabled={is_locked}>
        "I don't know"
      </Option>
    </div>
  </div>
}

view Option(
  slot: Slot,
  pick: Pick,
  picked: Pick?,
  choice_letter: Str,
  disabled: Bool,
  children: view(),
) {
  <label class="option" class.unsure={pick is :unsure}>
    <input
      type="radio"
      name="answer-{slot.question_id}"
      checked={picked == pick}
      disabled={disabled}
      on.change={Server.answers.pick(slot, pick)}
    />
    <span class="letter" aria-hidden="true">{choice_letter}</span>
    <span>children()</span>
  </label>
}
