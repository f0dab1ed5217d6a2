// Plays generated histories of meetings and talks, in which a head is made a student after every
// step, and compares who sits out each meeting with a plain model of NOTES.md.
import calls { Seen }
import server/scenarios { TestClient, kill, start }
import ./carrying
import ./helpers {
  details_of, entry_of, id_of, invited, outline_of, seen_before_deleting, seen_before_removing,
  signed_in,
}
import ./main { play }
import ./parts
import ./people
import ./planning
import ./questions
import ./roster
import ./state

with scenarios

// This picks one of the meetings, talks or people that a step can apply to, counting round.
type Index = Int where 0 <= it <= 5

type Step =
  | plan
  | add_talk(meeting: Index)
  | write(talk: Index)
  | erase(talk: Index)  // all of its questions
  | remove_talk(talk: Index)
  | open(meeting: Index)  // and give none of its talks
  | close(meeting: Index)
  | carry(talk: Index, meeting: Index)
  | promote_and_demote(person: Index)
  | restart

type Steps = List<Step> where it.size <= 12

data Held { id: Text, is_open: Bool = false, is_closed: Bool = false, out: List<Text> = [] }

// A talk at one meeting, which is given by its place in `World.meetings`.
data Talk { meeting: Int, id: Text, has_question: Bool = false }

// `knows` has the talks that had a question when they were last made a student.
data Former { id: Text, knows: List<Text> = [] }

data World {
  head: TestClient,
  presenter_id: Text,
  meetings: List<Held> = [],
  talks: List<Talk> = [],
  people: List<Former> = [],
}

fn choose(options: [Int], index: Int) -> Int? {
  if options.is_empty() { none } else { options[index % options.size] }
}

fn World.meetings_where(self, test: fn(Held) -> Bool) -> List<Int> {
  List.filled_by(@meetings.size, i => Int(i)).filter(i => test(@meetings[i]))
}

fn World.talks_where(self, is_open: Bool) -> List<Int> {
  List
    .filled_by(@talks.size, i => Int(i))
    .filter(i => @meetings[@talks[i].meeting].is_open == is_open)
}

fn World.plan(edit self) -> Int {
  @meetings.push(Held { id: @head.send(Server.planning.add(details_of("Vortices"))) })
  @meetings.size - 1
}

fn World.unopened(edit self, index: Int) -> Int {
  choose(@meetings_where(it => not it.is_open), index) else @plan()
}

fn World.add_talk(edit self, meeting: Int) {
  id = @head.send(Server.parts.add(@meetings[meeting].id, outline_of("Talk", @presenter_id)))
  @talks.push(Talk { meeting, id })
}

fn World.write(edit self, at: Int) {
  talk = @talks[at]
  _ = @head.send(Server.questions.add(@meetings[talk.meeting].id, talk.id, entry_of("Why?", 1)))
  @talks[at].has_question = true
}

fn World.open(edit self, meeting: Int) {
  if not @talks.any(talk => talk.meeting == meeting) { @add_talk(meeting) }
  for at, talk in copy @talks {
    if talk.meeting == meeting and not talk.has_question { @write(at) }
  }

  id = copy @meetings[meeting].id
  @head.send(Server.planning.move_to(id, :first_round))
  @head.send(Server.planning.move_to(id, :talks))
  for talk in @talks.filter(it => it.meeting == meeting) {
    @head.send(Server.parts.set_given(id, talk.id, false))
  }

  @meetings[meeting].is_open = true
}

fn World.carry(edit self, talk: Talk, to: Int) {
  @head.send(Server.carrying.carry_over(@meetings[talk.meeting].id, talk.id, @meetings[to].id))
  @talks.push(Talk { ..talk, meeting: to })
  @meetings[to].out += @people.filter(it => it.knows.has(talk.id)).map(it => it.id)
}

fn World.demote(edit self, person: Int) {
  id = copy @people[person].id
  @head.send(Server.people.set_role(id, :student))
  @people[person].knows = @talks.filter(talk => talk.has_question).map(talk => talk.id)
  for edit held in @meetings {
    if not held.is_closed { held.out.push(id) }
  }
}

fn World.add_former_head(edit self) {
  name: state.UserName = "head{@people.size}"
  @head.send(Server.people.invite(name, "{name}@example.com", :head))
  @people.push(Former { id: id_of(@head, name) })
  @demote(@people.size - 1)
}

fn World.take_step(edit self, step: Step) {
  match step {
    :plan => _ = @plan()
    :add_talk(index) => @add_talk(@unopened(index))
    :write(index) => @write(choose(@talks_where(false), index) else return)
    :erase(index) => {
      at = choose(@talks_where(false), index) else return
      id = copy @meetings[@talks[at].meeting].id
      for written in @head.send(Server.questions.list(id)) {
        if written.part_id == @talks[at].id {
          @head.send(Server.questions.remove(id, Seen.of(written)))
        }
      }

      @talks[at].has_question = false
    }
    :remove_talk(index) => {
      at = choose(@talks_where(false), index) else return
      talk = @talks.remove(at)
      (id, place) =
        (@meetings[talk.meeting].id, @talks[..at].count(it => it.meeting == talk.meeting))
      @head.send(Server.parts.remove(id, seen_before_removing(@head, id, place)))
    }
    :open(index) => @open(@unopened(index))
    :close(index) => {
      at = choose(@meetings_where(it => it.is_open and not it.is_closed), index) else return
      @head.send(Server.planning.move_to(@meetings[at].id, :second_round))
      @head.send(Server.planning.move_to(@meetings[at].id, :closed))
      @meetings[at].is_closed = true
    }
    :carry(index, to) => {
      due = @talks_where(false).map(at => @talks[at].id)
      at = choose(@talks_where(true).filter(it => not due.has(@talks[it].id)), index) else return
      talk = copy @talks[at]
      @carry(talk, @unopened(to))
    }
    :promote_and_demote(index) => {
      person = index % @people.size
      @head.send(Server.people.set_role(@people[person].id, :head))
      @demote(person)
    }
    :restart => {
      kill()
      start([])
    }
  }
}

// The roster has the students who may answer.
fn World.compare(self) {
  for held in @meetings.filter(it => not it.is_closed) {
    listed = @head.send(Server.roster.progress(held.id)).map(row => row.id)
    expect @people.map(it => listed.has(it.id)) == @people.map(it => not held.out.has(it.id))
  }
}

// At the end, each talk is carried from each meeting that has it to a new one, which shows who the
// server thinks has read its key.
fn play_history(steps: [Step]) {
  play(() => {
    var world = World { head: signed_in("head"), presenter_id: invited("ann").1 }
    world.add_former_head()
    for step in steps {
      world.take_step(step)
      world.add_former_head()
    }

    for at in world.meetings_where(it => not it.is_open) { world.open(at) }
    world.compare()
    for talk in world.talks {
      var later = copy world
      to = later.plan()
      later.carry(talk, to)
      later.compare()
      world.head.send(
        Server.planning.delete(seen_before_deleting(world.head, later.meetings[to].id))
      )
    }
  })
}

// The steps alone would seldom get as far as a talk that can be carried.
test "just those sit out whom a plain model says" (is_begun: Bool, steps: Steps) {
  set_time_limit(2m)
  start: List<Step> = if is_begun { [:add_talk(0), :open(0), :carry(0, 0)] } else { [] }
  play_history(start + steps)
}

test "a talk counts as read if it had a question at any meeting, even if that's gone since" {
  play_history([:add_talk(0), :write(0), :erase(0), :open(0), :close(0), :carry(0, 0), :erase(0)])
}

test "what counts is the last time that someone was made a student" {
  play_history([
    :add_talk(0), :write(0), :erase(0), :promote_and_demote(2), :write(0), :promote_and_demote(0),
  ])
}
