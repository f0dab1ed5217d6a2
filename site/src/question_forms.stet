// The forms that add a question and edit one.
import editing { Draft }
import icons { Icon }
import ../../src/questions { Entry, Written }
import ./choices { letter }
import ./layout { FormButtons }

pub view NewQuestionForm(meeting_id: Text, part_id: Text, on.close) {
  var draft = Draft<Entry>.blank().preset((edit new) => {
    for id in 1..=3 { new.wording.choices.add().id.set(id) }
  })

  <form
    class="card"
    aria-label="New question"
    edits={edit @draft}
    key={part_id}
    on.submit={
      _ = await Server.questions.add(meeting_id, part_id, form)
      on.close()
    }
  >
    <EntryFields entry={edit @draft}/>
    <FormButtons save="Add question" on.cancel={on.close()}/>
  </form>
}

pub view QuestionForm(meeting_id: Text, written: Written, is_fixed: Bool, on.close) {
  var draft = Draft.of(written.entry)

  <form
    class="card"
    aria-label="Edit question"
    edits={edit @draft}
    key={written.id}
    on.submit={
      await Server.questions.change(meeting_id, written.id, form)
      on.close()
    }
  >
    <EntryFields entry={edit @draft} is_fixed={is_fixed}/>
    <FormButtons save="Save" on.cancel={on.close()}/>
  </form>
}

// Once the wording is fixed, only the key can be edited.
view EntryFields(edit entry: Draft<Entry>, is_fixed: Bool = false) {
  live choice_count = @entry.wording.choices.size

  <div>
    <label>
      "Question"
      <textarea
        value={edit @entry.wording.prompt}
        readonly={is_fixed}
        required
        autofocus
      ></textarea>
    </label>
  </div>
  <fieldset>
    <legend>"Choices, with the right one marked"</legend>
    for i, choice in @entry.wording.choices {
      <div class="choice-field">
        <input
          type="radio"
          aria-label="{letter(i)} is right"
          value={choice.id.value() else 0}
          checked={edit @entry.solution.choice_id}
        />
        <div>
          <input
            aria-label="Choice {letter(i)}"
            placeholder="Choice {letter(i)}"
            readonly={is_fixed}
            value={edit @entry.wording.choices[i].text}
          />
        </div>
        <button
          type="button"
          class="ghost icon"
          aria-label="Remove choice {letter(i)}"
          disabled={is_fixed or @choice_count <= 2}
          on.click={_ = @entry.wording.choices.remove(i)}
        >
          <Icon name={icons.x}/>
        </button>
      </div>
    }
    <div class="row">
      <button
        type="button"
        class="small"
        disabled={is_fixed or @choice_count >= 6}
        on.click={@entry.wording.choices.add().id.set(Random.below(1 << 50))}
      >
        "Add a choice"
      </button>
      <small class="muted">"Students can always answer “I don't know”."</small>
    </div>
  </fieldset>
  <div>
    <label>
      "Why it's right"
      <textarea
        value={edit @entry.solution.explanation}
        placeholder="Optional. Students read this with their results."
      ></textarea>
    </label>
  </div>
}
