// The forms that add a part and edit one.
import editing { Draft }
import widgets/dialog
import ../../src/meeting { Outline, Part }
import ../../src/parts
import ../../src/people { Person }
import ./layout { Field, FormButtons }

pub view NewPartDialog(meeting_id: Text, people: List<Person>, on.close) {
  var draft = Draft<Outline>.blank()

  <dialog.AlertDialog aria-label="New part" on.close={on.close()}>
    <form
      edits={edit @draft}
      key="new-part"
      on.submit={
        _ = await Server.parts.add(meeting_id, form)
        on.close()
      }
    >
      <h2>"New part"</h2>
      <OutlineFields outline={edit @draft} people={people}/>
      <FormButtons save="Add part" on.cancel={on.close()}/>
    </form>
  </dialog.AlertDialog>
}

pub view PartDialog(meeting_id: Text, part: Part, people: List<Person>, on.close) {
  var draft = Draft.of(part.outline)

  <dialog.AlertDialog aria-label="Edit part" on.close={on.close()}>
    <form
      edits={edit @draft}
      key={part.id}
      on.submit={
        await Server.parts.change(meeting_id, part.id, form)
        on.close()
      }
    >
      <h2>"Edit part"</h2>
      <OutlineFields outline={edit @draft} people={people}/>
      <FormButtons save="Save" on.cancel={on.close()}/>
    </form>
  </dialog.AlertDialog>
}

view OutlineFields(edit outline: Draft<Outline>, people: List<Person>) {
  // Whoever has the part stays on offer even if they've left, so that its title can still be
  // edited.
  live candidates = people
    .filter(person => person.may_present or @outline.presenter_id.text() == person.id)
    .sorted_by(person => person.name.lower_ascii())

  <Field label="Part's title" value={edit @outline.title} required autofocus/>
  <Field label="What to read" value={edit @outline.pages} placeholder="Section II and figure 3"/>
  <div>
    <label>
      "Presenter"
      <select value={edit @outline.presenter_id}>
        <option value="">"Nobody yet"</option>
        for person in @candidates {
          <option value={person.id}>"{person.name} ({person.email})"</option>
        }
      </select>
    </label>
  </div>
}
