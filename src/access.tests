import calls { Edit, Seen }
import server/access_test { Customer }
import server/request_search
import server/scenarios { TestClient, anonymous }
import server/two_worlds
import ../share/stage { Stage }
import ./answers { Slot }
import ./attendance
import ./carrying
import ./helpers {
  Lab, details_of, entry_of, id_of, invited, outline_of, seen_before_closing, seen_before_deleting,
  seen_before_opening, seen_before_removing, signed_in,
}
import ./main { play }
import ./meetings
import ./parts
import ./people
import ./planning
import ./questions
import ./results
import ./roles { Role }
import ./strikes

// This fails if a user can see or change what's another's, or use what's only for heads. It finds
// each export by itself. What the whole lab is meant to see is listed as `:shared`.
test "each route keeps users apart" with scenarios {
  set_time_limit(5m)
  access_test.run(play, set_up_users, [
    :shared("/_calls/account/join"),
    :shared("/_calls/reset/*"),
    :shared("/_calls/meetings/*"),

    // Every student answers the same questions, and gets results on the same meetings.
    :shared_input("/_calls/answers/* /_calls/results/mine", "meeting_id"),
    :shared_input("/_calls/answers/pick", "question_id"),
  ])
}

// The proofs say nothing about a call that panics, or about the rule that's only guarded.
test "no request breaks a rule or gets a 500" (seed: request_search.Seed) with scenarios {
  set_time_limit(5m)

  // Nobody may join, and a password is only set with a mailed code.
  unsaved: [Str] = ["POST /_calls/account/join", "POST /_calls/reset/set_password"]
  request_search.run(play, seed, set_up_lab, except: unsaved, requests: 300)
}

// The search replays these requests in other orders, so this makes each kind of change. It only
// sends them as `people`, so the head has to be one of those.
fn set_up_lab(name: Str) -> Customer {
  ((student, student_id), (_, other_id), head) =
    (invited(name), invited("other-{name}"), signed_in("head"))
  _ = answered_meeting(head, student, student_id, :closed)
  id = answered_meeting(head, student, student_id, :first_round)
  (part, written) =
    (head.send(Server.meetings.agenda(id)).talks[0].part, head.send(Server.questions.list(id)))
  _ = head.send(
    Server.parts.change(id, part.id, Edit.of(part.outline, outline_of("Data", other_id)))
  )
  _ = head.send(
    Server.questions.change(id, written[0].id, Edit.of(written[0].entry, entry_of("How?", 2)))
  )
  extra_id = head.send(Server.questions.add(id, part.id, written[1].entry))
  head.send(Server.questions.remove(id, Seen.of(questions.Written { ..written[1], id: extra_id })))
  head.send(Server.parts.remove(id, seen_before_removing(head, id, 1)))
  unwanted_id = head.send(Server.planning.add(details_of("Pinning")))
  carry_a_talk(head, student, student_id, unwanted_id)
  head.send(Server.planning.delete(seen_before_deleting(head, unwanted_id)))

  for role in [Role.head, Role.student] { head.send(Server.people.set_role(other_id, role)) }
  head.send(Server.people.set_disabled(other_id, true))
  head.send(Server.people.invite("gone", "gone-{name}@example.com", :student))
  head.send(Server.people.withdraw(id_of(head, "gone-{name}")))
  Customer { people: [head, student] }
}

// The access test lets a `:shared` route send anything. This one plays a scene twice, changing only
// a secret, and fails if any route then sends an outsider something different.
test "only a head can tell what a member's email address is" with scenarios {
  set_time_limit(5m)
  two_worlds.run(play, worlds => {
    (head, (bo, _)) = (signed_in("head"), invited("bo"))
    _ = worlds.secretly_either(
      owner: head,
      outsiders: [bo, anonymous()],
      () => head.post_call(Server.people.invite("Ann", "ann@example.com", :student)),
      () => head.post_call(Server.people.invite("Ann", "amy@example.com", :student)),
    )
  })
}

test "a student can't tell that there's a draft" with scenarios {
  set_time_limit(5m)
  two_worlds.run(play, worlds => {
    (head, ann) = (signed_in("head"), invited("ann").0)
    _ = worlds.secretly(
      owner: head,
      outsiders: [ann],
      () => head.post_call(Server.planning.add(details_of("Pinning"))),
    )
  })
}

// Signing in is left out, since Bo would try it with Ann's password, which is meant to stop
// working.
test "a student can't tell that a presenter has been disabled" with scenarios {
  set_time_limit(5m)
  two_worlds.run(
    play,
    worlds => {
      lab = Lab()
      vortices = lab.add_vortices(:first_round)
      _ = worlds.secretly(
        owner: lab.head,
        outsiders: [lab.bo],
        () => lab.head.post_call(Server.people.set_disabled(lab.ann_id, true)),
      )

      vortices.answer(lab.bo, :first, "123")
    },
    except: ["POST /_calls/account/sign_in"],
  )
}

test "nothing that a student reads or does gives away the key while they can still answer"
    with scenarios {
  set_time_limit(5m)
  two_worlds.run(play, worlds => {
    lab = Lab()
    vortices = lab.add_vortices(:first_round)
    vortices.answer(lab.cy, :first, "123")
    written = lab.head.send(Server.questions.list(vortices.id))[0]
    _ = worlds.secretly_either(
      owner: lab.head,
      outsiders: [lab.ann, lab.cy, anonymous()],
      () => lab.head.post_call(
        Server.questions.change(vortices.id, written.id, Edit.of(written.entry, entry_of("Q1", 2)))
      ),
      () => lab.head.post_call(
        Server.questions.change(vortices.id, written.id, Edit.of(written.entry, entry_of("Q1", 3)))
      ),
    )

    vortices.move_on_to(:second_round)
    vortices.answer(lab.cy, :second, "223")
  })
}

// Cy's answer is on Ann's part. Before the meeting closes nobody else can tell what it is, and
// afterward Bo still can't, which also keeps Ann's result from him.
test "a listener's answer reaches only its part's presenter, once the meeting has closed"
    with scenarios {
  set_time_limit(5m)
  is_closed = each(false, true)
  two_worlds.run(play, worlds => {
    lab = Lab()
    vortices = lab.add_vortices(:first_round)
    vortices.answer(lab.cy, :first, "223")
    vortices.move_on_to(:second_round)
    outsiders: List<TestClient> = if is_closed { [lab.bo] } else { [lab.ann, lab.bo] }
    _ = worlds.secretly_either(
      owner: lab.cy,
      outsiders: outsiders,
      () => lab.cy.post_call(Server.answers.pick(vortices.slot(:second, 1), :choice(1))),
      () => lab.cy.post_call(Server.answers.pick(vortices.slot(:second, 1), :choice(3))),
    )

    vortices.answer(lab.bo, :second, "123")
    if is_closed { vortices.move_on_to(:closed) }
  })
}

// Before the meeting closes nobody else can tell, and afterward Bo still can't.
test "a student can't tell who else missed a talk" with scenarios {
  set_time_limit(5m)
  is_closed = each(false, true)
  two_worlds.run(play, worlds => {
    lab = Lab()
    vortices = lab.add_vortices(:first_round)
    vortices.answer(lab.cy, :first, "223")
    vortices.move_on_to(:second_round)
    vortices.answer(lab.cy, :second, "123")
    outsiders: List<TestClient> = if is_closed { [lab.bo] } else { [lab.ann, lab.bo] }
    _ = worlds.secretly(
      owner: lab.head,
      outsiders: outsiders,
      () => lab.head.post_call(
        Server.attendance.set_missed(vortices.id, lab.cy_id, [vortices.part_id("Theory")], true)
      ),
    )

    if is_closed { vortices.move_on_to(:closed) }
  })
}

test "a student can't tell of a strike before closing, or ever in a talk that wasn't given"
    with scenarios {
  set_time_limit(5m)
  is_given = each(true, false)
  two_worlds.run(play, worlds => {
    lab = Lab()
    vortices = lab.add_vortices(:second_round)
    vortices.set_given("Theory", is_given)
    if not is_given { vortices.move_on_to(:closed) }
    _ = worlds.secretly(
      owner: lab.head,
      outsiders: [lab.ann, lab.cy],
      () => lab.head.post_call(
        Server.strikes.strike(
          vortices.id,
          vortices.question_ids[0],
          Seen.of(none),
          "B is right too",
        )
      ),
    )

    if is_given { vortices.answer(lab.cy, :second, "123") }
  })
}

test "a student can't tell that a talk has been carried over to a draft" with scenarios {
  set_time_limit(5m)
  two_worlds.run(play, worlds => {
    lab = Lab()
    vortices = lab.add_vortices(:talks)
    vortices.set_given("Method", false)
    vortices.move_on_to(:closed)
    draft_id = lab.head.send(Server.planning.add(details_of("Pinning")))
    _ = worlds.secretly(
      owner: lab.head,
      outsiders: [lab.bo],
      () => lab.head.post_call(
        Server.carrying.carry_over(vortices.id, vortices.part_id("Method"), draft_id)
      ),
    )
  })
}

// This is called for each of two students, on one server. If the test can't make an export work, it
// prints a line to add here.
fn set_up_users(name: Str) -> Customer {
  ((student, student_id), signed_out, head) =
    (invited(name), invited("old-{name}").0, signed_in("head"))
  expect signed_out.post("/_calls/sign_out", "").status() == 204
  (leaver, leaver_id) = invited("left-{name}", :head)

  // One meeting is left open for each round's answers, and another goes on to its results.
  unopened = answered_meeting(head, student, student_id, :first_round)
  _ = answered_meeting(head, student, student_id, :second_round)
  finished = answered_meeting(head, student, student_id, :closed)
  _ = student.send(Server.results.mine(finished))
  carry_a_talk(head, student, student_id, unopened)
  Customer {
    people: [student],
    staff: [copy head],
    staff_only: [
      "/_calls/attendance/*", "/_calls/carrying/*", "/_calls/history/of_lab", "/_calls/overview/*",
      "/_calls/parts/*", "/_calls/people/*", "/_calls/planning/*", "/_calls/questions/*",
      "/_calls/roster/*", "/_calls/strikes/*",
    ],
    refused: [(signed_out, "/_calls/account/me")],
    leavers: [(leaver, head.new_call(Server.people.set_disabled(leaver_id, true)))],
  }
}

fn carry_a_talk(head: TestClient, student: TestClient, student_id: Text, to_id: Text) {
  id = answered_meeting(head, student, student_id, :talks)
  part_id = head.send(Server.meetings.agenda(id)).talks[0].part.id
  head.send(Server.parts.set_given(id, part_id, false))
  head.send(Server.carrying.carry_over(id, part_id, to_id))
}

fn answered_meeting(head: TestClient, student: TestClient, student_id: Text, last: Stage) -> Text {
  id = head.send(Server.planning.add(details_of("Vortices")))
  part_ids = ["Theory", "Method"].map(
    title => head.send(Server.parts.add(id, outline_of(title, student_id)))
  )
  question_ids =
    part_ids.map(part_id => head.send(Server.questions.add(id, part_id, entry_of("Why?", 1))))
  head.send(Server.parts.move(id, part_ids[1], part_ids[0]))
  for stage in Stage.all[1..Int(last) + 1] {
    if stage is :talks and last is :talks {
      head.send(Server.planning.open(id, seen_before_opening(head, id)))
    }

    if stage is :closed {
      head.send(Server.planning.close(id, seen_before_closing(head, id)))
    }

    head.send(Server.planning.move_to(id, stage))
    if stage is :talks {
      for is_set in [true, false] {
        head.send(Server.attendance.set_missed(id, student_id, [part_ids[0]], is_set))
        head.send(Server.parts.set_given(id, part_ids[1], not is_set))
      }

      head.send(Server.strikes.strike(id, question_ids[0], Seen.of(none), "Unclear"))
      head.send(Server.strikes.restore(id, question_ids[0], Seen.of(some("Unclear"))))
    }

    round = stage.open_round() else continue
    slot = Slot { meeting_id: id, round, question_id: question_ids[0], version: 1 }
    student.send(Server.answers.pick(slot, :unsure))
  }

  _ = student.send(Server.answers.mine(id))
  id
}
