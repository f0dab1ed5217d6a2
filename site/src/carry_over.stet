// Where a head carries a talk that wasn't given over to another meeting, on the key's screen.
import icons { Icon }
import locale
import widgets/dialog
import ../../src/carrying
import ../../src/meeting { Part }
import ../../src/meetings { Listing }
import ./layout { FormButtons }

pub view CarryOver(meeting_id: Text, part: Part) {
  live carried = Server.carrying.carried_to(meeting_id, part.id)
  var is_picking = false

  <div role="status">
    match @carried {
      some(some(to)) => <p class="alert success carried">
        <span>"Carried over to " <a href="/meetings/{to.id}/edit">{to.title}</a> "."</span>
      </p>
      some(none) => <button
        aria-label="Carry over {part.outline.title}"
        on.click={@is_picking = true}
      >
        <Icon name={icons.calendar_plus}/>"Carry over"
      </button>
      none => {}
    }
  </div>
  if @is_picking {
    <CarryDialog meeting_id={meeting_id} part={part} on.close={@is_picking = false}/>
  }
}

view CarryDialog(meeting_id: Text, part: Part, on.close) {
  live listings = Server.meetings.list()
  live unopened = @listings.map(all => all.filter(listing => not listing.stage.has_opened()))
  live title = "Carry over “{part.outline.title}”"

  <dialog.AlertDialog aria-label={@title} on.close={on.close()}>
    // allow(unchecked-edit): The form only picks a meeting, and replaces nothing.
    <form
      data-never-store=""
      on.submit={
        await Server.carrying.carry_over(meeting_id, part.id, form)
        on.close()
      }
    >
      <h2>{@title}</h2>
      if @unopened is some(meetings) and not meetings.is_empty() {
        <MeetingChoices meetings={meetings}/>
        <small class="muted">
          "It gets a copy of the talk, with its questions and key, as its last part. "
          "A former head who could read this key will sit that meeting out."
        </small>
        <FormButtons save="Carry over" on.cancel={on.close()}/>
      } else {
        if @unopened is not none {
          <p>
            "There's no meeting that hasn't opened. "
            <a href="/">"Plan one"</a>
            ", and then carry this talk over."
          </p>
        }
        <footer><button type="button" on.click={on.close()}>"Close"</button></footer>
      }
    </form>
  </dialog.AlertDialog>
}

// If the picked meeting opens or is deleted meanwhile, a select would fall to another.
view MeetingChoices(meetings: List<Listing>) {
  <fieldset name="to_id">
    <legend>"To which meeting?"</legend>
    for listing in meetings {
      <label>
        <input type="radio" name="to_id" value={listing.id} required/>
        <span class="meeting">
          {listing.details.title}
          <small class="muted">{locale.date(listing.details.day)}</small>
        </span>
      </label>
    }
  </fieldset>
}
