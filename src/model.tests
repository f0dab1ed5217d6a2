// Plays generated meetings on the real server and on a plain model of NOTES.md, and compares them.
// This covers what the proofs leave out: the routes, the lab's standings and a restart.
import calls { Edit }
import server/scenarios { TestClient, kill, start }
import ../share/question { Prompt, Reason, Strike }
import ../share/stage { Round, Stage }
import ../share/tally { Tally }
import ./answers { Slot }
import ./attendance
import ./carrying
import ./helpers { Lab, TestMeeting, entry_of, id_of, outline_of, seen_before_removing }
import ./history { Standing }
import ./main { play }
import ./meetings
import ./overview
import ./parts
import ./people
import ./questions { Entry }
import ./results
import ./sheet { Pick }

// The number of a student, a question or a choice, less one.
type Index = Int where 0 <= it <= 2

type Step =
  | pick(student: Index, round: Round, question: Index, choice: Index?)
  | reword(question: Index)
  | correct(question: Index, choice: Index)
  | reassign(question: Index, student: Index)  // the part that has this question
  | promote_and_demote(student: Index)
  | miss(student: Index, question: Index, is_missed: Bool)  // the talk that has this question
  | give(question: Index, is_given: Bool)
  | strike(question: Index, is_struck: Bool)
  | carry(question: Index)
  | remove_copy(question: Index)
  | restart

type Steps = List<Step> where it.size <= 9

data Carried { part: Int, presenter: Int, entries: List<Entry> }

data Model {
  draft_id: Text,  // a later meeting, to which talks are carried
  copies: List<Carried> = [],
  stage: Stage = :first_round,
  presenters: [Int; 2] = [0, 1],
  right: [Int; 3] = [1, 2, 3],
  right_at_closing: [Int; 3] = [1, 2, 3],
  versions: [Int; 3] = [1, 1, 1],
  sits_out: [Bool; 3] = [false; 3],
  missed: [[Bool; 2]; 3] = [[false; 2]; 3],  // by student and part
  is_given: [Bool; 2] = [true; 2],
  struck: [Bool; 3] = [false; 3],
  struck_at_closing: [Bool; 3] = [false; 3],
  picks: Map<(Int, Round, Int), Pick> = Map(),  // by student, round and question
}

// Counts these students' answers to these questions.
fn Model.tally(self, students: [Int], questions: [Int]) -> Tally {
  var tally = Tally {}
  for student in students {
    for question in questions {
      if @presenters[question / 2] == student or @missed[student][question / 2] { continue }
      if not @is_given[question / 2] or @struck[question] { continue }
      first = @picks.get((student, :first, question)) else continue
      second = @picks.get((student, :second, question)) else continue
      match (first == :choice(@right[question]), second == :choice(@right[question])) {
        (false, true) => tally.gained += 1
        (true, false) => tally.lost += 1
        (true, true) => tally.stayed_right += 1
        (false, false) => tally.stayed_wrong += 1
      }
    }
  }

  tally
}

fn Model.corrected_from(self, question: Int) -> Int? {
  if @right[question] == @right_at_closing[question] { none } else { @right_at_closing[question] }
}

fn Model.strike(self, question: Int) -> Strike? {
  match (@struck_at_closing[question], @struck[question]) {
    (false, false) => none
    (false, true) => :struck_after_closing("Unclear")
    (true, false) => :restored_after_closing
    (true, true) => :struck("Unclear")
  }
}

fn Model.is_corrected(self, question: Int) -> Bool {
  @corrected_from(question) is not none or @struck[question] != @struck_at_closing[question]
}

fn Model.place_of_copy(self, question: Int) -> Size? {
  @copies.find_where(it => it.part == question / 2)
}

const all: [Int] = [0, 1, 2]
const names: [Str] = ["ann", "bo", "cy"]
const titles: [Str] = ["Theory", "Method"]

fn client(lab: Lab, student: Int) -> TestClient {
  copy [copy lab.ann, copy lab.bo, copy lab.cy][student]
}

// Takes the step in both. A request is accepted just when the model says so.
fn take_step(lab: Lab, vortices: TestMeeting, edit model: Model, step: Step) {
  (head, is_under_way) = (lab.head, model.stage is :talks | :second_round)
  match step {
    :pick(student, round, question, choice) => {
      pick: Pick = if choice is some(index) { :choice(index + 1) } else { :unsure }
      slot = Slot { ..vortices.slot(round, question + 1), version: model.versions[question] }
      is_open = (model.stage, round) is (:first_round, :first) | (:second_round, :second)
      status = client(lab, student).post_call(Server.answers.pick(slot, pick)).status()
      expect status == if model.sits_out[student] { 403 } else if is_open { 200 } else { 400 }
      if status == 200 { model.picks[(student, round, question)] = pick }
    }
    :reword(question) => {
      version = model.versions[question]
      entry = entry_of(prompt_of(question, version + 1), model.right[question])
      if model.stage is not :first_round {
        expect vortices.change_question(question + 1, entry) fails e and e.kind is :invalid
        return
      }

      vortices.change_question(question + 1, entry)
      model.versions[question] += 1
      model.picks.retain((key, _) => key.2 != question)
    }
    :correct(question, choice) => {
      vortices.change_question(
        question + 1,
        entry_of(prompt_of(question, model.versions[question]), choice + 1),
      )
      model.right[question] = choice + 1
    }
    :reassign(question, student) => {
      part = head.send(Server.meetings.agenda(vortices.id)).talks[question / 2].part
      outline = outline_of(part.outline.title, id_of(head, names[student]))
      reply =
        head.post_call(Server.parts.change(vortices.id, part.id, Edit.of(part.outline, outline)))
      expect reply.status() == if model.stage is :closed { 400 } else { 200 }
      if model.stage is not :closed { model.presenters[question / 2] = student }
    }
    :promote_and_demote(student) => {
      head.send(Server.people.set_role(id_of(head, names[student]), :head))
      head.send(Server.people.set_role(id_of(head, names[student]), :student))
      if model.stage is not :closed { model.sits_out[student] = true }
    }
    :miss(student, question, is_missed) => {
      part_ids = [vortices.part_id(titles[question / 2])]
      marking =
        Server.attendance.set_missed(vortices.id, id_of(head, names[student]), part_ids, is_missed)
      expect head.post_call(marking).status() == if is_under_way { 200 } else { 400 }
      if is_under_way { model.missed[student][question / 2] = is_missed }
    }
    :give(question, is_given) => {
      marking =
        Server.parts.set_given(vortices.id, vortices.part_id(titles[question / 2]), is_given)
      is_allowed = is_under_way and not (is_given and model.place_of_copy(question) is not none)
      expect head.post_call(marking).status() == if is_allowed { 200 } else { 400 }
      if is_allowed { model.is_given[question / 2] = is_given }
    }
    :strike(question, is_struck) => {
      reason: Reason? = if is_struck { "Unclear" } else { none }
      if model.stage is :first_round {
        expect vortices.strike(question + 1, reason) fails e and e.kind is :invalid
        return
      }

      vortices.strike(question + 1, reason)
      model.struck[question] = is_struck
    }
    :carry(question) => {
      part = question / 2
      call = Server.carrying.carry_over(vortices.id, vortices.part_id(titles[part]), model.draft_id)
      is_allowed = not model.is_given[part] and model.place_of_copy(question) is none
      expect head.post_call(call).status() == if is_allowed { 200 } else { 400 }
      entries = all
        .filter(it => it / 2 == part)
        .map(it => entry_of(prompt_of(it, model.versions[it]), model.right[it]))
      if is_allowed {
        model.copies.push(Carried { part, presenter: model.presenters[part], entries })
      }
    }
    :remove_copy(question) => {
      place = model.place_of_copy(question) else return
      head.send(
        Server.parts.remove(model.draft_id, seen_before_removing(head, model.draft_id, place))
      )
      _ = model.copies.remove(place)
    }
    :restart => {
      kill()
      start([])
    }
  }
}

fn prompt_of(question: Int, version: Int) -> Prompt { "Q{question + 1}{"?".repeat(version - 1)}" }

fn tally_in(standings: [Standing], student: Int) -> Tally {
  standings.first_where(it => it.name == names[student])?.tally else Tally {}
}

fn compare_results(lab: Lab, vortices: TestMeeting, model: Model) {
  standings = lab.head.send(Server.history.of_lab())
  room = lab.head.send(Server.overview.of_meeting(vortices.id))
  expect room.tally == model.tally(all, all)

  shown = all.filter(question => model.is_given[question / 2])
  labels = shown.map(question => (model.corrected_from(question), model.strike(question)))
  corrected = shown.count(question => model.is_corrected(question))
  expect room.reports.flat_map(report => report.questions).map(it => (it.corrected_from, it.strike))
    == labels
  expect standings.corrected.sum(it => it.questions) == corrected
  expect room.corrected == corrected

  for student in all {
    own_parts = [0, 1].filter(part => model.presenters[part] == student and model.is_given[part])
    talks = own_parts.map(part => model.tally(all, all.filter(question => question / 2 == part)))
    all_talks = model.tally(all, all.filter(question => own_parts.has(question / 2)))
    gains = model.tally([student], all)

    results = client(lab, student).send(Server.results.mine(vortices.id))
    expect results.gains == gains and results.presented.map(report => report.tally) == talks
    expect results.review.map(it => (it.corrected_from, it.strike)) == labels
      and results.corrected == corrected
    expect tally_in(standings.listeners, student) == gains
    expect tally_in(standings.presenters, student) == all_talks
    expect standings.presenters.filter(it => it.name == names[student]).sum(it => it.times)
      == own_parts.size

    at_closing = Model { ..model, struck: model.struck_at_closing }.tally([student], all)
    is_listed = not own_parts.is_empty() or gains.total() > 0 or at_closing.total() > 0
    history = client(lab, student).send(Server.history.mine())
    expect history.map(row => (row.listening, row.corrected))
      == if is_listed { [(gains, corrected)] } else { [] }
  }
}

fn compare_copies(lab: Lab, model: Model) {
  talks = lab.head.send(Server.meetings.agenda(model.draft_id)).talks
  expect talks.map(talk => "{talk.part.outline.title} by {talk.presenter else "nobody"}")
    == model.copies.map(it => "{titles[it.part]} by {names[it.presenter]}")
  written = lab.head.send(Server.questions.list(model.draft_id))
  expect written.map(it => it.entry) == model.copies.flat_map(it => it.entries)
  expect written.all(it => it.struck_for is none)
}

// Closing is refused until each given talk's presenter is no longer marked as missing it.
fn settle_absent_presenters(lab: Lab, vortices: TestMeeting, edit model: Model) {
  for part, presenter in copy model.presenters {
    if model.is_given[part] and model.missed[presenter][part] {
      expect vortices.move_on_to(:closed) fails e and e.message.contains("a student who was there")
      take_step(lab, vortices, edit model, :miss(presenter, part * 2, false))
    }
  }
}

// Everyone answers as each round starts, since the steps alone would seldom answer a question
// twice.
test "a meeting goes as a plain model says" (choices: [[Index?; 9]; 2], steps: [Steps; 4])
    with scenarios {
  set_time_limit(2m)
  play(() => {
    lab = Lab()
    vortices = lab.add_vortices(:first_round)
    var model = Model { draft_id: lab.add_meeting("Pinning").id }
    for at, stage in Stage.all[1..] {
      if stage is :closed { settle_absent_presenters(lab, vortices, edit model) }
      vortices.move_on_to(stage)
      model.stage = stage
      if stage is :closed {
        model.right_at_closing = model.right
        model.struck_at_closing = model.struck
      }

      if stage.open_round() is some(round) {
        skipped = if round is :first { 6 } else { 4 }  // Cy's first answer, and then Bo's second
        for i, choice in choices[Int(round)] {
          if i != skipped {
            take_step(lab, vortices, edit model, :pick(i / 3, round, i % 3, choice))
          }
        }
      }

      for step in steps[at] { take_step(lab, vortices, edit model, step) }
    }

    // The steps alone would seldom carry a talk that wasn't given.
    take_step(lab, vortices, edit model, :carry(0))
    compare_results(lab, vortices, model)
    compare_copies(lab, model)
  })
}
