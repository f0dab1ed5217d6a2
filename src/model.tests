// Plays generated meetings on the real server and on a plain model of NOTES.md, and compares them.
// This covers what the proofs leave out: the routes, the lab's standings and a restart.
import calls { Edit }
import server/scenarios { TestClient, kill, start }
import ../share/question { Prompt }
import ../share/stage { Round, Stage }
import ../share/tally { Tally }
import ./answers { Slot }
import ./helpers { Lab }
import ./history { Standing }
import ./main { play }
import ./parts { outline_of }
import ./people { id_of }
import ./questions { entry_of }
import ./sheet { Pick }
import ./meetings
import ./overview
import ./results

// The number of a student, a question or a choice, less one.
type Index = Int where 0 <= it <= 2

type Step =
  | pick(student: Index, round: Round, question: Index, choice: Index?)
  | reword(question: Index)
  | correct(question: Index, choice: Index)
  | reassign(question: Index, student: Index)  // the part that has this question
  | promote_and_demote(student: Index)
  | restart

type Steps = List<Step> where it.size <= 6

data Model {
  stage: Stage = :first_round,
  presenters: [Int; 2] = [0, 1],
  right: [Int; 3] = [1, 2, 3],
  right_at_closing: [Int; 3] = [1, 2, 3],
  versions: [Int; 3] = [1, 1, 1],
  sits_out: [Bool; 3] = [false; 3],
  picks: Map<(Int, Round, Int), Pick> = Map(),  // by student, round and question
}

// Counts these students' answers to these questions.
fn Model.tally(self, students: [Int], questions: [Int]) -> Tally {
  var tally = Tally {}
  for student in students {
    for question in questions {
      if @presenters[question / 2] == student { continue }
      first = @picks.get((student, :first, question)) else continue
      second = @picks.get((student, :second, question)) else continue
      match (first == :choice(@right[question]), second == :choice(@right[question])) {
        (false, true) => tally.gained += 1
        (true, false) => tally.lost += 1
        (true, true) => tally.stayed_right += 1
        (false, false) => tally.stayed_wrong += 1
      }
    }
  }

  tally
}

fn Model.mark(self, question: Int) -> Int? {
  if @right[question] == @right_at_closing[question] { none } else { @right_at_closing[question] }
}

const all: [Int] = [0, 1, 2]
const names: [Str] = ["ann", "bo", "cy"]

fn client(lab: Lab, student: Int) -> TestClient {
  copy [copy lab.ann, copy lab.bo, copy lab.cy][student]
}

// Takes the step in both. A request is accepted just when the model says so.
fn take_step(lab: Lab, edit model: Model, step: Step) {
  head = lab.head
  match step {
    :pick(student, round, question, choice) => {
      pick: Pick = if choice is some(index) { :choice(index + 1) } else { :unsure }
      slot = Slot { ..lab.slot(round, question + 1), version: model.versions[question] }
      is_open = (model.stage, round) is (:first_round, :first) | (:second_round, :second)
      status = client(lab, student).post_call(Server.answers.pick(slot, pick)).status()
      expect status == if model.sits_out[student] { 403 } else if is_open { 200 } else { 400 }
      if status == 200 { model.picks[(student, round, question)] = pick }
    }
    :reword(question) => {
      version = model.versions[question]
      entry = entry_of(prompt_of(question, version + 1), model.right[question])
      if model.stage is not :first_round {
        expect lab.change_question(question + 1, entry) fails e and e.kind is :invalid
        return
      }

      lab.change_question(question + 1, entry)
      model.versions[question] += 1
      model.picks.retain((key, _) => key.2 != question)
    }
    :correct(question, choice) => {
      lab.change_question(
        question + 1,
        entry_of(prompt_of(question, model.versions[question]), choice + 1),
      )
      model.right[question] = choice + 1
    }
    :reassign(question, student) => {
      part = head.send(Server.meetings.agenda(lab.id)).talks[question / 2].part
      outline = outline_of(part.outline.title, id_of(head, names[student]))
      reply = head.post_call(Server.parts.change(lab.id, part.id, Edit.of(part.outline, outline)))
      expect reply.status() == if model.stage is :closed { 400 } else { 200 }
      if model.stage is not :closed { model.presenters[question / 2] = student }
    }
    :promote_and_demote(student) => {
      head.send(Server.people.set_role(id_of(head, names[student]), :head))
      head.send(Server.people.set_role(id_of(head, names[student]), :student))
      if model.stage is not :closed { model.sits_out[student] = true }
    }
    :restart => {
      kill()
      start([])
    }
  }
}

fn prompt_of(question: Int, version: Int) -> Prompt { "Q{question + 1}{"?".repeat(version - 1)}" }

fn tally_in(standings: [Standing], student: Int) -> Tally {
  standings.first_where(it => it.name == names[student])?.tally else Tally {}
}

fn compare_results(lab: Lab, model: Model) {
  standings = lab.head.send(Server.history.of_lab())
  room = lab.head.send(Server.overview.of_meeting(lab.id))
  expect room.tally == model.tally(all, all)

  marks = all.map(question => model.mark(question))
  corrected = marks.count(mark => mark is not none)
  expect room.reports.flat_map(report => report.questions).map(it => it.corrected_from) == marks
  expect room.corrected == corrected

  for student in all {
    own_parts = [0, 1].filter(part => model.presenters[part] == student)
    talks = own_parts.map(part => model.tally(all, all.filter(question => question / 2 == part)))
    all_talks = model.tally(all, all.filter(question => own_parts.has(question / 2)))
    gains = model.tally([student], all)

    results = client(lab, student).send(Server.results.mine(lab.id))
    expect results.gains == gains and results.presented.map(report => report.tally) == talks
    expect results.review.map(it => it.corrected_from) == marks and results.corrected == corrected
    expect tally_in(standings.listeners, student) == gains
    expect tally_in(standings.presenters, student) == all_talks
  }
}

// Everyone answers as each round starts, since the steps alone would seldom answer a question
// twice.
test "a meeting goes as a plain model says" (choices: [[Index?; 9]; 2], steps: [Steps; 4])
    with scenarios {
  set_time_limit(2m)
  play(() => {
    lab = Lab(:first_round)
    var model = Model {}
    for at, stage in Stage.all[1..] {
      lab.move_on_to(stage)
      model.stage = stage
      if stage is :closed { model.right_at_closing = model.right }
      if stage.open_round() is some(round) {
        skipped = if round is :first { 6 } else { 4 }  // Cy's first answer, and then Bo's second
        for i, choice in choices[Int(round)] {
          if i != skipped {
            take_step(lab, edit model, :pick(i / 3, round, i % 3, choice))
          }
        }
      }

      for step in steps[at] { take_step(lab, edit model, step) }
    }

    compare_results(lab, model)
  })
}
