// A head's screen until the results are out. It shows no key and no answers, so it can be
// projected.
import extra/data_table
import ../../share/stage { Round, Stage }
import ../../src/attendance { Attendee }
import ../../src/meetings { Agenda, Talk }
import ../../src/parts
import ../../src/planning
import ../../src/roster { RosterRow }
import ./attendance_dialog { AttendanceButton }
import ./layout { Named }
import ./stage_controls { Gaps, NextStageButton }
import ./talks { RunningOrder }

pub view RosterPanel(agenda: Agenda) {
  live roster = Server.roster.progress(agenda.id)
  live attendance = Server.attendance.list(agenda.id)
  live presenter_gaps = Server.planning.presenter_gaps(agenda.id)
  live next_move_gaps = Server.planning.next_move_gaps(agenda.id)
  live columns = [
    data_table.column("name", "Student"),
    data_table.column("first", "Round 1"),
    data_table.column("second", "Round 2", hidden: agenda.stage is not :second_round),
  ]
  live table = data_table.table(@roster, row => row.id, @columns, default_sort: "name")

  <Gaps gaps={agenda.gaps + (@presenter_gaps else [])}/>
  <div class="with-aside">
    <aside class="stack">
      if @roster is some(students) and @attendance is some(attendees) {
        gaps = @next_move_gaps else agenda.gaps
        <NextStep agenda={agenda} gaps={gaps} students={students} attendees={attendees}/>
      }
      if agenda.stage.has_opened() and @attendance is some(attendees) {
        <AttendanceButton agenda={agenda} attendees={attendees}/>
      }
      <RunningOrder agenda={agenda}>
        view more(talk) {
          if agenda.stage.has_opened() { <GivenButton meeting_id={agenda.id} talk={talk}/> }
        }
      </RunningOrder>
    </aside>
    <div class="stack">
      <hgroup>
        <h2>"Who has answered"</h2>
        <p>
          "Questions on a student's own part are left out."
          if agenda.stage is :second_round {
            " Round 2 also leaves out any talk that they didn't hear."
          }
        </p>
      </hgroup>
      <data_table.Table
        table={@table}
        label="Who has answered"
        cards={false}
        empty="Invite your students on the People screen."
      >
        view cell(row, field) {
          match field {
            "name" => <Named name={row.name}/>
            "first" => <Answered count={row.first} asked={row.asked_first}/>
            else => <Answered count={row.second} asked={row.asked_second}/>
          }
        }
      </data_table.Table>
      if @table.page_count > 1 { <data_table.Footer table={@table}/> }
    </div>
  </div>
}

view GivenButton(meeting_id: Text, talk: Talk) {
  live mark = if talk.part.is_given { "not given" } else { "given" }

  <button
    class="link small given"
    aria-label="Mark {talk.part.outline.title} as {@mark}"
    on.click={await Server.parts.set_given(meeting_id, talk.part.id, not talk.part.is_given)}
  >
    "Mark as {@mark}"
  </button>
}

view Answered(count: Int, asked: Int) {
  <span class="answered" class.right={count == asked}>
    <progress aria-hidden="true" class="wide-only" value={count} max={max(1, asked)}></progress>
    "{count} of {asked}"
  </span>
}

table guidance(stage: Stage) -> Str {
  :draft       => "Students can't see this meeting until it's published."
  :first_round => "Open the meeting when everyone is in the room."
  :talks       => "First answers are locked. Start the second round after the last talk."
  else         => "Close the round when everyone has answered."
}

view NextStep(
  agenda: Agenda,
  gaps: List<Text>,
  students: List<RosterRow>,
  attendees: List<Attendee>,
) {
  live round = agenda.stage.open_round()
  live unfinished = if @round is some(open) { names_of_unfinished(students, open) } else { [] }

  <div class="card stack">
    if @round is not none {
      <p class="finished">
        <strong>"{students.size - @unfinished.size} of {students.size}"</strong>
        " have finished"
      </p>
    }
    <p class="muted">{guidance(agenda.stage)}</p>
    <NextStageButton
      agenda={agenda}
      gaps={gaps}
      unfinished={@unfinished}
      absent={attendees.filter(it => not it.missed.is_empty())}
    />
  </div>
}

fn names_of_unfinished(students: [RosterRow], round: Round) -> List<Text> {
  students
    .filter(it => if round is :first {
      it.first < it.asked_first
    } else {
      it.second < it.asked_second
    })
    .map(student => student.name)
    .sorted()
}
