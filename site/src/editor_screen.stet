// Where a head writes a meeting.
import calls
import icons { Icon }
import router
import widgets/dialog
import ../../share/stage { Stage }
import ../../src/meetings { Agenda }
import ../../src/people
import ../../src/planning { ShownBeforeDeleting }
import ../../src/questions { Written }
import ./details_forms { DetailsDialog }
import ./layout { Shell }
import ./paper_heading { PaperHeading }
import ./part_editor { PartList }
import ./question_editor { PartQuestions }
import ./stage_controls { Gaps, NextStageButton }

view EditorScreen(id: Text) at "/meetings/{id}/edit" in Shell {
  live agenda = await Server.meetings.agenda(id)
  live people = await Server.people.list()
  live questions = await Server.questions.list(id)
  live presenter_gaps = await Server.planning.presenter_gaps(id)
  live gaps = @agenda.gaps + @presenter_gaps
  var is_editing_details = false

  <title>"Editing {@agenda.details.title}"</title>
  <PaperHeading details={@agenda.details}>
    if not @agenda.stage.has_opened() { <DeleteButton agenda={@agenda} questions={@questions}/> }
    <button on.click={@is_editing_details = true}><Icon name={icons.pencil}/>"Edit details"</button>
    if @agenda.stage is :draft {
      <NextStageButton agenda={@agenda} gaps={@gaps}/>
    } else {
      <a class="button primary" href="/meetings/{id}">"Go to the meeting"</a>
    }
  </PaperHeading>
  <p class="alert">{what_may_change(@agenda.stage)}</p>
  if not @agenda.talks.is_empty() { <Gaps gaps={@gaps}/> }
  <div class="with-aside">
    <aside><PartList agenda={@agenda} people={@people} questions={@questions}/></aside>
    <div class="sections">
      for talk in @agenda.talks key talk.part.id {
        <PartQuestions agenda={@agenda} talk={talk} questions={@questions}/>
      }
    </div>
  </div>
  if @is_editing_details {
    <DetailsDialog id={id} details={@agenda.details} on.close={@is_editing_details = false}/>
  }
}

table what_may_change(stage: Stage) -> Str {
  :draft                  => "This is a draft. Students can't see it until it's published."
  :first_round            => "Students are answering. If you reword a question or its choices, they'll have to answer it again."
  :talks or :second_round => "The questions are fixed. You can still correct the key, strike a question, or give a part to a stand-in."
  :closed                 => "The results are out. If you change a right answer, or strike or restore a question, they'll follow it, and say that it was corrected."
}

view DeleteButton(agenda: Agenda, questions: List<Written>) {
  live decision = calls.deciding_on(ShownBeforeDeleting {
    id: agenda.id,
    title: agenda.details.title,
    stage: agenda.stage,
    parts: agenda.talks.map(talk => talk.part),
    written: questions,
  })

  <button
    class="ghost"
    on.click={
      detail = "Its parts, its questions and any answers go with it."
      if await dialog.confirm(
        "Delete this meeting?",
        detail: detail,
        accept: "Delete",
        is_destructive: true,
      ) {
        await Server.planning.delete(@decision.seen)
        router.replace("/")
      }
    }
  >
    "Delete meeting"
  </button>
}
