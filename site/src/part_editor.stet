// The editor's list of parts, which a head drags into the order of the talks.
import calls
import icons { Icon }
import extra/sortable { Sortable }
import widgets/dialog
import ../../src/meetings { Agenda, Talk }
import ../../src/parts { ShownBeforeRemoving }
import ../../src/people { Person }
import ../../src/questions { Written }
import ./layout { Named }
import ./part_forms { NewPartDialog, PartDialog }

pub view PartList(agenda: Agenda, people: List<Person>, questions: List<Written>) {
  live talks = {
    var shown = copy agenda.talks
    for call in Server.parts.move.pending {
      move_before(edit shown, call.args.id, call.args.before)
    }

    shown
  }

  var is_adding = false

  <div class="stack">
    <h2>"Parts, in the order of the talks"</h2>
    if agenda.talks.is_empty() {
      <p class="empty">"Divide the paper into parts, and give each to a student."</p>
    }
    if agenda.stage is :closed {
      <ul class="list">
        for talk in agenda.talks key talk.part.id {
          <li><PartRow agenda={agenda} talk={talk} people={people} questions={questions}/></li>
        }
      </ul>
    } else {
      <Sortable
        items={@talks}
        id={talk => talk.part.id}
        name={talk => talk.part.outline.title}
        label="Parts"
        by_handle_only
        class="parts"
        on.move={Server.parts.move(agenda.id, value.id, value.before)}
      >
        view row(talk) {
          <PartRow agenda={agenda} talk={talk} people={people} questions={questions}/>
        }
      </Sortable>
    }
    if not agenda.stage.has_opened() {
      <button class="add" on.click={@is_adding = true}>
        <Icon name={icons.plus}/>"Add a part"
      </button>
    }
  </div>
  if @is_adding {
    <NewPartDialog meeting_id={agenda.id} people={people} on.close={@is_adding = false}/>
  }
}

// Shows a move that's still being saved, so that the part doesn't jump back meanwhile.
fn move_before(edit talks: List<Talk>, id: Str, before: Text?) {
  moved = talks.remove(talks.find_where(talk => talk.part.id == id) else return)
  talks.insert(talks.find_where(talk => before == talk.part.id) else talks.size, moved)
}

view PartRow(agenda: Agenda, talk: Talk, people: List<Person>, questions: List<Written>) {
  live title = talk.part.outline.title
  live written = questions.filter(it => it.part_id == talk.part.id)
  live decision = calls.deciding_on(ShownBeforeRemoving { part: talk.part, written: @written })
  var is_editing = false

  <div class="part">
    <div>
      <h3>{@title}</h3>
      if talk.presenter is some(name) {
        <Named name={name}/>
      } else {
        <span class="status warning">"No presenter yet"</span>
      }
    </div>
    if agenda.stage is not :closed {
      <button class="ghost icon" aria-label="Edit {@title}" on.click={@is_editing = true}>
        <Icon name={icons.pencil}/>
      </button>
    }
    if not agenda.stage.has_opened() {
      <button
        class="ghost icon"
        aria-label="Remove {@title}"
        on.click={
          if await dialog.confirm(
            "Remove “{@title}”?",
            detail: "Its questions go with it.",
            accept: "Remove",
            is_destructive: true,
          ) {
            await Server.parts.remove(agenda.id, @decision.seen)
          }
        }
      >
        <Icon name={icons.trash_2}/>
      </button>
    }
  </div>
  if @is_editing {
    <PartDialog
      meeting_id={agenda.id}
      part={talk.part}
      people={people}
      on.close={@is_editing = false}
    />
  }
}
