// A meeting, as it's saved. Every student may see all of this once it has been published, so the
// key, the answers and who missed a talk are kept elsewhere.
import calls
import time
import server/store
import ../share/question { Question }
import ../share/stage { Round, Stage }
import ./figures
import ./sitting_out { Reader }

// A form shows the message that follows each `where`.
pub type Title = Text
  where not it.is_blank() and it.char_count() <= 200, "Enter a title of up to 200 characters."

pub type Line = Text where it.char_count() <= 200, "Keep this to 200 characters."

pub type Link = Text
  where (it.starts_with("https://") or it.starts_with("http://")) and it.size <= 500,
    "Enter a link that starts with https://, of up to 500 characters."

// The day and time are only a plan, on the lab's own clock. Nothing happens when they pass.
pub data Details {
  title: Title,
  citation: Line,
  link: Link?,
  day: time.Date,
  starts: time.TimeOfDay,
  place: Line,
}

pub data Outline { title: Title, pages: Line, presenter_id: Text? }

// `is_given` is false while a head has the talk marked "Not given". A copy that's carried over to
// another meeting has the same id.
pub data Part { key id: Text, outline: Outline, is_given: Bool = true }

// The parts are in the order of the talks.
pub data Meeting {
  details: Details,
  stage: Stage = :draft,
  parts: List<Part> = [],
  questions: List<Question> = [],

  // sitting_out.stet keeps these two.
  sitting_out: List<Text> = [],  // the ids of students who could read the key as heads
  readers: List<Reader> = [],
}

// Earlier releases didn't save when someone was made a student, and took whoever sat out a meeting
// to have read all of its talks' keys. That stands for the talks that it had by then.
pub Meeting is store.Row {
  version = 2

  fn upgrade(take old: MeetingV1) -> Meeting {
    readers = old.parts.flat_map(part => {
      old.sitting_out.map(user_id => Reader { part_id: part.id, user_id })
    })

    Meeting {
      details: old.details,
      stage: old.stage,
      parts: old.parts,
      questions: old.questions,
      sitting_out: old.sitting_out,
      readers,
    }
  }
}

data MeetingV1 {
  details: Details,
  stage: Stage = :draft,
  parts: List<Part> = [],
  questions: List<Question> = [],
  sitting_out: List<Text> = [],
}

pub MeetingV1 is store.Row

pub fn Part.is_presented_by(self, user_id: Str) -> Bool { @outline.presenter_id == user_id }

pub fn Meeting.place_of_part(self, id: Str) -> Size {
  @parts.find_where(part => part.id == id) else fail calls.not_found("That part has been removed.")
}

pub fn Meeting.place_of_question(self, id: Str) -> Size {
  @questions.find_where(question => question.id == id)
    else fail calls.not_found("That question has been removed.")
}

// Puts a part just before the one whose id is `before`, or else last.
pub fn Meeting.move_part(edit self, id: Str, before: Text?) {
  claim if succeeds { is_permutation(@parts, old @parts) }
  claim identical(self, Meeting { ..old self, parts: @parts })
  claim if succeeds and (old self).is_well_divided() { @is_well_divided() }

  moved = @parts.remove(@place_of_part(id))
  at = if before is some(next_id) { @place_of_part(next_id) } else { @parts.size }
  @parts.insert(at, moved)
  prove is_permutation(@parts, old @parts)
  prove every part in @parts {
    (old @parts).has(part)
      and @parts.count(other => other.id == part.id)
        == (old @parts).count(other => other.id == part.id)
  }

  prove every part in old @parts { @parts.has(part) }
}

// Returns the part, and its questions, which go with it.
pub fn Meeting.remove_part(edit self, id: Str) -> (Part, List<Question>) {
  claim identical(self, Meeting { ..old self, parts: @parts, questions: @questions })
  claim if succeeds {
    @questions == (old @questions).filter(question => question.part_id != id)
  }

  claim if succeeds and (old self).is_well_divided() {
    @is_well_divided() and every kept in @questions {
      every gone in result.1 { kept.id != gone.id }
    }
  }

  part = @parts.remove(@place_of_part(id))
  its_questions = @questions_on(part)
  @questions.retain(question => question.part_id != id)
  (part, its_questions)
}

pub fn Meeting.parts_of(self, presenter_id: Str) -> List<Part> {
  @parts.filter(part => part.is_presented_by(presenter_id))
}

// Their parts, without any talk that wasn't given.
pub fn Meeting.talks_by(self, presenter_id: Str) -> List<Part> {
  @parts.filter(part => part.is_given and part.is_presented_by(presenter_id))
}

pub fn Meeting.given_parts(self) -> List<Part> {
  claim identical(result, figures.given(self))

  @parts.filter(part => part.is_given)
}

pub fn Meeting.questions_on(self, part: Part) -> List<Question> {
  claim identical(result, figures.asked_on(self, part))

  @questions.filter(question => question.part_id == part.id)
}

// What a student has to answer to finish a round. Answers on their own parts don't count. Nor do
// those on a talk that wasn't given or that they `missed`, but the first round was over by then.
pub fn Meeting.questions_for(
  self,
  student_id: Str,
  round: Round,
  missed: [Text],
) -> List<Question> {
  @parts
    .filter(part => not part.is_presented_by(student_id))
    .filter(part => round is :first or (part.is_given and not missed.has(part.id)))
    .flat_map(part => @questions_on(part))
}

// Whether each question belongs to a part, and no two parts or questions have the same id.
pub fn Meeting.is_well_divided(self) -> Bool {
  @parts.all(part => @parts.count(other => other.id == part.id) == 1)
    and @questions.all(question => @parts.any(part => part.id == question.part_id))
    and every i, question in @questions {
      every j, other in @questions { i == j or other.id != question.id }
    }
}

// What a head still has to do before the meeting can move on, as sentences.
pub fn Meeting.gaps(self) -> List<Text> {
  claim result.is_empty() == (not @parts.is_empty() and @parts.all(part => @is_ready(part)))

  if @parts.is_empty() { return ["Add a part."] }

  var gaps = List<Text>()
  for part in @parts {
    title = part.outline.title
    if part.outline.presenter_id is none { gaps.push("Choose a presenter for “{title}”.") }
    if @questions_on(part).is_empty() { gaps.push("Write a question on “{title}”.") }
  }

  gaps
}

spec fn Meeting.is_ready(self, part: Part) -> Bool {
  part.outline.presenter_id is not none and @questions.any(question => question.part_id == part.id)
}

// `consequence` finishes the refusal's sentence.
pub fn Meeting.check_not_opened(self, consequence: Str) {
  if @stage.has_opened() {
    fail calls.invalid("The meeting has opened, so {consequence}.")
  }
}

pub fn Meeting.check_opened(self) {
  if not @stage.has_opened() {
    fail calls.invalid("Nothing can be marked until the meeting has opened.")
  }
}

// After closing, a presenter could compare their counts from before a mark and after it, and so
// learn one person's answers.
pub fn Meeting.check_under_way(self) {
  @check_opened()
  if @stage is :closed {
    fail calls.invalid("The meeting has closed, so who heard each talk can't change.")
  }
}

pub fn Meeting.check_not_closed(self) {
  if @stage is :closed {
    fail calls.invalid("The meeting has closed, so its parts can't change.")
  }
}
