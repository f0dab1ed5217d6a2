// A question as students see it, and its solution, which is saved apart from it.

pub type Prompt = Text
  where not it.is_blank() and it.char_count() <= 1_000,
    "Enter a question of up to 1,000 characters."

pub type ChoiceText = Text
  where not it.is_blank() and it.char_count() <= 300, "Enter a choice of up to 300 characters."

pub type Explanation = Text where it.char_count() <= 2_000, "Keep this to 2,000 characters."

pub data Choice { key id: Int, text: ChoiceText }

pub type Choices = List<Choice>
  where 2 <= it.size <= 6 and it.all(choice => it.count(other => other.id == choice.id) == 1),
    "Give two to six choices."

pub data Wording { prompt: Prompt, choices: Choices }

// `version` goes up with each new wording. An answer counts only for the version that it was given
// to.
pub data Question { key id: Text, part_id: Text, wording: Wording, version: Int = 1 }

pub data Solution { choice_id: Int, explanation: Explanation }

// A meeting's key. Both maps are by question id.
pub data Key {
  solutions: Map<Text, Solution> = Map(),

  // The choice that was right at closing, for each solution that has been saved since. Any other
  // is still as it was then, so a meeting that closed before these were kept needs no upgrade.
  at_closing: Map<Text, Int> = Map(),
}

pub fn Wording.has_choice(self, id: Int) -> Bool { @choices.any(choice => choice.id == id) }

pub fn Key.solution_to(self, question: Question) -> Solution {
  @solutions.get(question.id) else panic("a question is always saved with its solution")
}

// The choice that was right at closing, or none if it still is.
pub fn Key.corrected_from(self, question: Question) -> Int? {
  earlier = try @at_closing.get(question.id)
  if earlier == @solution_to(question).choice_id { none } else { earlier }
}
