// Where a head strikes a question or restores it, on the key's screen.
import calls
import ../../src/questions { Written }
import ../../src/strikes
import ./corrections { StrikeLabel }
import ./layout { Field, FormButtons }

pub view StrikeControls(meeting_id: Text, written: Written) {
  live prompt = written.entry.wording.prompt
  live decision = calls.deciding_on(written.struck_for)
  var is_typing = false

  <StrikeLabel strike={written.struck_for.map(reason => :struck(reason))}/>
  if @is_typing {
    <form
      aria-label="Strike {@prompt}"
      key={written.id}
      on.submit={
        await Server.strikes.strike(meeting_id, written.id, @decision.seen, form)
        @is_typing = false
      }
    >
      <Field label="Reason" name="reason" value={written.struck_for else ""} required autofocus/>
      <small class="muted">
        "A struck question counts for nobody. Students read your reason once the meeting has closed."
      </small>
      <FormButtons
        save={if written.struck_for is none { "Strike" } else { "Save" }}
        on.cancel={@is_typing = false}
      />
    </form>
  } else {
    <div class="row">
      if written.struck_for is none {
        <button class="small" aria-label="Strike {@prompt}" on.click={@is_typing = true}>
          "Strike…"
        </button>
      } else {
        <button
          class="small"
          aria-label="Restore {@prompt}"
          on.click={await Server.strikes.restore(meeting_id, written.id, @decision.seen)}
        >
          "Restore"
        </button>
        <button
          class="small ghost"
          aria-label="Reword the reason for {@prompt}"
          on.click={@is_typing = true}
        >
          "Reword the reason"
        </button>
      }
    </div>
  }
}
