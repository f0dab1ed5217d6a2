// How a question's choices are named and shown.
import icons { Icon }
import ../../share/question { Solution, Wording }
import ../../src/sheet { Pick }

// Choices are lettered by their place, so that people can talk about them.
pub fn letter(place: Size) -> Str { ["A", "B", "C", "D", "E", "F"][place] }

// Returns a pick's letter and its text.
pub fn describe(wording: Wording, pick: Pick) -> (Text, Text) {
  :choice(id) = pick else return ("?", "I don't know")
  place =
    wording.choices.find_where(choice => choice.id == id) else panic("it's one of the choices")
  (letter(place), wording.choices[place].text)
}

// A choice, with a tick if it's the right one.
pub view ChoiceLabel(wording: Wording, solution: Solution, pick: Pick) {
  live description = describe(wording, pick)
  live is_right = pick == :choice(solution.choice_id)

  <span class="choice" class.right={@is_right}>
    <span class="letter">{@description.0}</span>
    <span>{@description.1}</span>
    if @is_right {
      <Icon name={icons.check} role="img" aria-label="The right answer"/>
    }
  </span>
}

pub view Choices(wording: Wording, solution: Solution) {
  <ul class="choices">
    for choice in wording.choices {
      <li><ChoiceLabel wording={wording} solution={solution} pick={:choice(choice.id)}/></li>
    }
  </ul>
}

pub view Why(solution: Solution) {
  if not solution.explanation.is_blank() {
    <p class="why">{solution.explanation}</p>
  }
}
