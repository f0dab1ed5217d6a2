// A question as students see it, and its solution, which is saved apart from it.

pub type Prompt = Text
  where not it.is_blank() and it.char_count() <= 1_000,
    "Enter a question of up to 1,000 characters."

pub type ChoiceText = Text
  where not it.is_blank() and it.char_count() <= 300, "Enter a choice of up to 300 characters."

pub type Explanation = Text where it.char_count() <= 2_000, "Keep this to 2,000 characters."

pub data Choice { key id: Int, text: ChoiceText }

pub type Choices = List<Choice>
  where 2 <= it.size <= 6 and it.all(choice => it.count(other => other.id == choice.id) == 1),
    "Give two to six choices."

pub data Wording { prompt: Prompt, choices: Choices }

// `version` goes up with each new wording. An answer counts only for the version that it was given
// to.
pub data Question { key id: Text, part_id: Text, wording: Wording, version: Int = 1 }

pub data Solution { choice_id: Int, explanation: Explanation }

pub type Reason = Text
  where not it.is_blank() and it.char_count() <= 200, "Enter a reason of up to 200 characters."

// How a result labels a question that's struck, or that was at closing.
pub type Strike = struck(Reason) | struck_after_closing(Reason) | restored_after_closing

// A meeting's key. Every map is by question id.
pub data Key {
  solutions: Map<Text, Solution> = Map(),

  // The choice that was right at closing, for each solution that has been saved since. Any other
  // is still as it was then, so a meeting that closed before these were kept needs no upgrade.
  at_closing: Map<Text, Int> = Map(),

  // These are kept with the key, since a reason may give it away.
  struck: Map<Text, Reason> = Map(),

  // Whether a question was struck at closing, for each that has been struck or restored since.
  struck_at_closing: Map<Text, Bool> = Map(),
}

pub fn Wording.has_choice(self, id: Int) -> Bool { @choices.any(choice => choice.id == id) }

pub fn Key.solution_to(self, question: Question) -> Solution {
  @solutions.get(question.id) else panic("a question is always saved with its solution")
}

// The choice that was right at closing, or none if it still is.
pub fn Key.corrected_from(self, question: Question) -> Int? {
  earlier = try @at_closing.get(question.id)
  if earlier == @solution_to(question).choice_id { none } else { earlier }
}

pub fn Key.is_struck(self, question: Question) -> Bool { @struck.has(question.id) }

pub fn Key.was_struck(self, question: Question) -> Bool {
  @struck_at_closing.get(question.id) else @is_struck(question)
}

pub fn Key.strike_on(self, question: Question) -> Strike? {
  match (@struck.get(question.id), @was_struck(question)) {
    (some(reason), true) => :struck(reason)
    (some(reason), false) => :struck_after_closing(reason)
    (none, true) => :restored_after_closing
    (none, false) => none
  }
}

pub fn Key.is_corrected(self, question: Question) -> Bool {
  @corrected_from(question) is not none or @is_struck(question) != @was_struck(question)
}
