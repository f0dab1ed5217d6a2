// One meeting, which shows each person what they can do at its present stage.
import icons { Icon }
import ../../src/account
import ../../src/answers
import ../../src/meetings
import ./answer_sheet { AnswerSheet }
import ./head_results { HeadResults }
import ./layout { Shell }
import ./paper_heading { PaperHeading }
import ./roster_panel { RosterPanel }
import ./stage_controls { StageSteps }
import ./student_results { StudentResults }
import ./talks { MissedNotice, NotGivenNotice, RunningOrder }

view MeetingScreen(id: Text) at "/meetings/{id}" in Shell {
  live me = await Server.account.me()
  live agenda = await Server.meetings.agenda(id)
  live my_answers = await Server.answers.mine(id)

  <title>{@agenda.details.title}</title>
  <PaperHeading details={@agenda.details}>
    if @me.role is :head {
      <a class="button" href="/meetings/{id}/edit">
        <Icon name={icons.key_round}/>"Questions and key"
      </a>
    }
  </PaperHeading>
  <StageSteps stage={@agenda.stage}/>
  if @agenda.stage is :closed {
    <NotGivenNotice agenda={@agenda}/>
  } else if @me.role is :student {
    <MissedNotice agenda={@agenda}/>
  }
  match (@me.role, @agenda.stage) {
    (:head, :closed) => <HeadResults agenda={@agenda}/>
    (:head, _) => <RosterPanel agenda={@agenda}/>
    (:student, :closed) => <StudentResults agenda={@agenda}/>
    (:student, _) => if @agenda.why_no_answers is some(reason) {
      <p class="alert">{reason}</p>
      <RunningOrder agenda={@agenda}/>
    } else {
      <AnswerSheet agenda={@agenda} answers={@my_answers}/>
    }
  }
}
