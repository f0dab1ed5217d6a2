// The forms for a meeting's paper, day and place.
import editing { Draft }
import router
import widgets/dialog
import ../../src/meeting { Details }
import ../../src/planning
import ./layout { Field, FormButtons }

pub view NewMeetingDialog(on.close) {
  var draft = Draft<Details>.blank()

  <dialog.AlertDialog aria-label="New meeting" on.close={on.close()}>
    <form
      edits={edit @draft}
      key="new-meeting"
      on.submit={
        id = await Server.planning.add(form)
        router.push("/meetings/{id}/edit")
      }
    >
      <h2>"New meeting"</h2>
      <DetailsFields details={edit @draft}/>
      <FormButtons save="Start the draft" on.cancel={on.close()}/>
    </form>
  </dialog.AlertDialog>
}

pub view DetailsDialog(id: Text, details: Details, on.close) {
  var draft = Draft.of(details)

  <dialog.AlertDialog aria-label="Details" on.close={on.close()}>
    <form
      edits={edit @draft}
      key={id}
      on.submit={
        await Server.planning.set_details(id, form)
        on.close()
      }
    >
      <h2>"Details"</h2>
      <DetailsFields details={edit @draft}/>
      <FormButtons save="Save" on.cancel={on.close()}/>
    </form>
  </dialog.AlertDialog>
}

view DetailsFields(edit details: Draft<Details>) {
  <Field label="Paper's title" value={edit @details.title} required autofocus/>
  <Field label="Authors and journal" value={edit @details.citation} placeholder="Optional"/>
  <Field
    label="Link to the paper"
    value={edit @details.link}
    inputmode="url"
    placeholder="Optional"
  />
  <div class="field-row">
    <Field label="Day" type="date" value={edit @details.day} required/>
    <Field label="Time" type="time" value={edit @details.starts} required/>
  </div>
  <Field label="Room" value={edit @details.place} placeholder="Optional"/>
}
