// A meeting, as it's saved. Every student may see all of this once it has been published, so the
// key and the answers are kept elsewhere.
import calls
import time
import ../share/question { Question }

// A form shows the message that follows each `where`.
pub type Title = Text
  where not it.is_blank() and it.char_count() <= 200, "Enter a title of up to 200 characters."

pub type Line = Text where it.char_count() <= 200, "Keep this to 200 characters."

pub type Link = Text
  where (it.starts_with("https://") or it.starts_with("http://")) and it.size <= 500,
    "Enter a link that starts with https://, of up to 500 characters."

// The day and time are only a plan, on the lab's own clock. Nothing happens when they pass.
pub data Details {
  title: Title,
  citation: Line,
  link: Link?,
  day: time.Date,
  starts: time.TimeOfDay,
  place: Line,
}

pub data Outline { title: Title, pages: Line, presenter_id: Text? }
pub data Part { key id: Text, outline: Outline }

// The parts are in the order of the talks.
pub data Meeting { details: Details, parts: List<Part> = [], questions: List<Question> = [] }

pub fn Part.is_presented_by(self, user_id: Str) -> Bool { @outline.presenter_id == user_id }

pub fn Meeting.place_of_part(self, id: Str) -> Size {
  @parts.find_where(part => part.id == id) else fail calls.not_found("That part has been removed.")
}

pub fn Meeting.place_of_question(self, id: Str) -> Size {
  @questions.find_where(question => question.id == id)
    else fail calls.not_found("That question has been removed.")
}

pub fn Meeting.questions_on(self, part: Part) -> List<Question> {
  @questions.filter(question => question.part_id == part.id)
}
