// One meeting, which shows each person what they can do at its present stage.
import icons { Icon }
import ../../src/account
import ../../src/meetings { Agenda }
import ./layout { Named, Shell }
import ./paper_heading { PaperHeading }
import ./stage_controls { Gaps, NextStageButton, StageSteps }

view MeetingScreen(id: Text) at "/meetings/{id}" in Shell {
  live me = await Server.account.me()
  live agenda = await Server.meetings.agenda(id)

  <title>{@agenda.details.title}</title>
  <PaperHeading details={@agenda.details}>
    if @me.role is :head {
      <a class="button" href="/meetings/{id}/edit">
        <Icon name={icons.key_round}/>"Questions and key"
      </a>
      <NextStageButton agenda={@agenda}/>
    }
  </PaperHeading>
  <StageSteps stage={@agenda.stage}/>
  if @me.role is :head { <Gaps agenda={@agenda}/> }
  <RunningOrder agenda={@agenda}/>
}

view RunningOrder(agenda: Agenda) {
  <div class="stack">
    <h2>"Talks"</h2>
    <ol class="list running-order">
      for talk in agenda.talks key talk.part.id {
        <li>
          <div>
            <strong>{talk.part.outline.title}</strong>
            <small>{talk.part.outline.pages}</small>
          </div>
          if talk.is_mine {
            <span class="badge primary">"You present"</span>
          } else if talk.presenter is some(name) {
            <Named name={name}/>
          }
        </li>
      }
    </ol>
  </div>
}
