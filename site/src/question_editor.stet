// The editor's questions on one part, with their key.
import calls
import icons { Icon }
import widgets/dialog
import ../../src/meetings { Agenda, Talk }
import ../../src/questions { Entry, Written }
import ./carry_over { CarryOver }
import ./choices { Choices, Why }
import ./question_forms { NewQuestionForm, QuestionForm }
import ./strike_controls { StrikeControls }

pub view PartQuestions(agenda: Agenda, talk: Talk, questions: List<Written>) {
  live outline = talk.part.outline
  var is_adding = false

  <div class="stack">
    <hgroup>
      <h2 class="part-title">{@outline.title}</h2>
      if not @outline.pages.is_blank() { <p>{@outline.pages}</p> }
      if not talk.part.is_given {
        <p>
          "This talk wasn't given, so this meeting's results won't show its key or its strikes."
        </p>
      }
    </hgroup>
    if not talk.part.is_given { <CarryOver meeting_id={agenda.id} part={talk.part}/> }
    for written in questions if written.part_id == talk.part.id {
      <QuestionCard agenda={agenda} written={written}/>
    }
    if @is_adding {
      <NewQuestionForm meeting_id={agenda.id} part_id={talk.part.id} on.close={@is_adding = false}/>
    } else if not agenda.stage.has_opened() {
      <button
        class="add"
        aria-label="Add a question on {@outline.title}"
        on.click={@is_adding = true}
      >
        <Icon name={icons.plus}/>
        "Add a question"
      </button>
    }
  </div>
}

view QuestionCard(agenda: Agenda, written: Written) {
  live prompt = written.entry.wording.prompt
  live decision = calls.deciding_on(written)
  var is_editing = false

  action remove() {
    skip if running

    if await dialog.confirm(
      "Remove this question?",
      detail: @prompt,
      accept: "Remove",
      is_destructive: true,
    ) {
      await Server.questions.remove(agenda.id, @decision.seen)
    }
  }

  if @is_editing {
    <QuestionForm
      meeting_id={agenda.id}
      written={written}
      is_fixed={agenda.stage.has_opened()}
      on.close={@is_editing = false}
    />
  } else {
    <div class="card question">
      <div class="question-top">
        <h3 class="prompt">{@prompt}</h3>
        <button class="ghost icon" aria-label="Edit {@prompt}" on.click={@is_editing = true}>
          <Icon name={icons.pencil}/>
        </button>
        if not agenda.stage.has_opened() {
          <button class="ghost icon" aria-label="Remove {@prompt}" on.click={remove()}>
            <Icon name={icons.trash_2}/>
          </button>
        }
      </div>
      Entry { wording, solution } = written.entry
      <Choices wording={wording} solution={solution}/>
      <Why solution={solution}/>
      if agenda.stage.has_opened() {
        <StrikeControls meeting_id={agenda.id} written={written}/>
      }
    </div>
  }
}
