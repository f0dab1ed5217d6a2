// Where a head marks who missed which talks. It stays shut until it's asked for, since the
// meeting's screen may be projected.
import icons { Icon }
import widgets/dialog
import ../../src/attendance { Attendee }
import ../../src/meetings { Agenda }
import ./layout { Named }

pub view AttendanceButton(agenda: Agenda, attendees: List<Attendee>) {
  var is_open = false

  <button on.click={@is_open = true}><Icon name={icons.user_x}/>"Mark who missed a talk"</button>
  if @is_open {
    <dialog.Dialog aria-label="Who missed a talk" on.close={@is_open = false}>
      <div class="stack">
        <div class="top">
          <h2>"Who missed a talk"</h2>
          <button class="primary" on.click={@is_open = false}>"Done"</button>
        </div>
        <p class="muted">
          "Everyone unmarked is present. A mark is saved at once, and its student sees it."
        </p>
        <ul class="list">
          for attendee in attendees.sorted_by(it => it.name.lower_ascii()) {
            <AttendeeRow agenda={agenda} attendee={attendee}/>
          }
        </ul>
      </div>
    </dialog.Dialog>
  }
}

view AttendeeRow(agenda: Agenda, attendee: Attendee) {
  live part_ids = agenda.talks.map(talk => talk.part.id)

  // A mark shows at once, and goes back if the server refuses it.
  live missed = @part_ids.filter(id => {
    Server.attendance.set_missed.pending.last_where(
      call => call.args.student_id == attendee.id and call.args.part_ids.has(id)
    )?.args.is_missed else attendee.missed.has(id)
  })

  <li class="attendee">
    <Named name={attendee.name}/>
    <Mark
      label="{attendee.name} missed all the talks"
      is_set={@missed == @part_ids}
      on.set={Server.attendance.set_missed(agenda.id, attendee.id, @part_ids, value)}
    >
      "All the talks"
    </Mark>
    <div class="talks">
      for talk in agenda.talks key talk.part.id {
        <Mark
          label="{attendee.name} missed {talk.part.outline.title}"
          is_set={@missed.has(talk.part.id)}
          on.set={Server.attendance.set_missed(agenda.id, attendee.id, [talk.part.id], value)}
        >
          {talk.part.outline.title}
        </Mark>
      }
    </div>
  </li>
}

view Mark(label: Str, is_set: Bool, on.set: Bool, children: view()) {
  <label class="mark">
    <input type="checkbox" aria-label={label} checked={is_set} on.change={on.set(checked)}/>
    <span>children()</span>
  </label>
}
