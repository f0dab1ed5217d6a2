// How a question's choices are named and shown.
import icons { Icon }
import ../../share/question { Solution, Wording }

// Choices are lettered by their place, so that people can talk about them.
pub fn letter(place: Size) -> Str { ["A", "B", "C", "D", "E", "F"][place] }

// The choices with the right one marked, and why it's right.
pub view MarkedChoices(wording: Wording, solution: Solution) {
  <ul class="choices">
    for i, choice in wording.choices {
      is_right = choice.id == solution.choice_id
      <li class.right={is_right}>
        <span class="letter">{letter(i)}</span>
        <span>{choice.text}</span>
        if is_right {
          <Icon name={icons.check} role="img" aria-label="The right answer"/>
        }
      </li>
    }
  </ul>
  <Why solution={solution}/>
}

pub view Why(solution: Solution) {
  if not solution.explanation.is_blank() { <p class="why">{solution.explanation}</p> }
}
