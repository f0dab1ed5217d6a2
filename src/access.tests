import calls { Edit }
import server/access_test { Customer }
import server/scenarios { TestClient, anonymous }
import server/two_worlds
import ../share/stage { Stage }
import ./account { joined, signed_in }
import ./answers { Slot }
import ./helpers { Lab }
import ./main { play }
import ./meetings { details_of }
import ./parts { outline_of }
import ./people { invited }
import ./planning
import ./questions { entry_of }
import ./results

// This fails if a user can see or change what's another's, or use what's only for heads. It finds
// each export by itself. What the whole lab is meant to see is listed as `:shared`.
test "each route keeps users apart" with scenarios {
  set_time_limit(5m)
  access_test.run(play, set_up_users, [
    :shared("/_calls/account/join"),
    :shared("/_calls/reset/*"),
    :shared("/_calls/meetings/*"),

    // Every student answers the same questions, and gets results on the same meetings.
    :shared_input("/_calls/answers/* /_calls/results/mine", "meeting_id"),
    :shared_input("/_calls/answers/pick", "question_id"),
  ])
}

// The test above lets a `:shared` route send anything. This one plays a scene twice, changing only
// a secret, and fails if any route then sends an outsider something different.
test "only a head can tell what a member's email address is" with scenarios {
  set_time_limit(5m)
  two_worlds.run(play, worlds => {
    (head, (bo, _)) = (signed_in("head"), invited("bo"))
    _ = worlds.secretly_either(
      owner: head,
      outsiders: [bo, anonymous()],
      () => head.post_call(Server.people.invite("Ann", "ann@example.com", :student)),
      () => head.post_call(Server.people.invite("Ann", "amy@example.com", :student)),
    )
  })
}

test "a student can't tell that there's a draft" with scenarios {
  set_time_limit(5m)
  two_worlds.run(play, worlds => {
    (head, ann) = (signed_in("head"), joined("ann"))
    _ = worlds.secretly(
      owner: head,
      outsiders: [ann],
      () => head.post_call(Server.planning.add(details_of("Pinning"))),
    )
  })
}

test "nothing that a student reads or does gives away the key while they can still answer"
    with scenarios {
  set_time_limit(5m)
  two_worlds.run(play, worlds => {
    lab = Lab(:first_round)
    lab.answer(lab.cy, :first, "123")
    written = lab.head.send(Server.questions.list(lab.id))[0]
    _ = worlds.secretly_either(
      owner: lab.head,
      outsiders: [lab.ann, lab.cy, anonymous()],
      () => lab.head.post_call(
        Server.questions.change(lab.id, written.id, Edit.of(written.entry, entry_of("Q1", 2)))
      ),
      () => lab.head.post_call(
        Server.questions.change(lab.id, written.id, Edit.of(written.entry, entry_of("Q1", 3)))
      ),
    )

    lab.move_on_to(:second_round)
    lab.answer(lab.cy, :second, "223")
  })
}

// Cy's answer is on Ann's part. Before the meeting closes nobody else can tell what it is, and
// afterward Bo still can't, which also keeps Ann's result from him.
test "a listener's answer reaches only its part's presenter, once the meeting has closed"
    with scenarios {
  set_time_limit(5m)
  is_closed = each(false, true)
  two_worlds.run(play, worlds => {
    lab = Lab(:first_round)
    lab.answer(lab.cy, :first, "223")
    lab.move_on_to(:second_round)
    outsiders: List<TestClient> = if is_closed { [lab.bo] } else { [lab.ann, lab.bo] }
    _ = worlds.secretly_either(
      owner: lab.cy,
      outsiders: outsiders,
      () => lab.cy.post_call(Server.answers.pick(lab.slot(:second, 1), :choice(1))),
      () => lab.cy.post_call(Server.answers.pick(lab.slot(:second, 1), :choice(3))),
    )

    lab.answer(lab.bo, :second, "123")
    if is_closed { lab.move_on_to(:closed) }
  })
}

// This is called for each of two students, on one server. If the test can't make an export work, it
// prints a line to add here.
fn set_up_users(name: Str) -> Customer {
  ((student, student_id), signed_out, head) =
    (invited(name), joined("old-{name}"), signed_in("head"))
  expect signed_out.post("/_calls/sign_out", "").status() == 204
  (leaver, leaver_id) = invited("left-{name}", :head)

  // One meeting is left open for answers, and the other goes on to its results.
  _ = answered_meeting(head, student, student_id)
  finished = answered_meeting(head, student, student_id)
  for stage in [Stage.talks, Stage.second_round, Stage.closed] {
    head.send(Server.planning.move_to(finished, stage))
  }

  _ = student.send(Server.results.mine(finished))
  Customer {
    people: [student],
    staff: [copy head],
    staff_only: [
      "/_calls/history/of_lab", "/_calls/overview/*", "/_calls/parts/*", "/_calls/people/*",
      "/_calls/planning/*", "/_calls/questions/*", "/_calls/roster/*",
    ],
    refused: [(signed_out, "/_calls/account/me")],
    leavers: [(leaver, head.new_call(Server.people.set_disabled(leaver_id, true)))],
  }
}

fn answered_meeting(head: TestClient, student: TestClient, student_id: Text) -> Text {
  id = head.send(Server.planning.add(details_of("Vortices")))
  part_id = head.send(Server.parts.add(id, outline_of("Theory", student_id)))
  question_id = head.send(Server.questions.add(id, part_id, entry_of("Why?", 1)))
  head.send(Server.planning.move_to(id, :first_round))
  slot = Slot { meeting_id: id, round: :first, question_id, version: 1 }
  student.send(Server.answers.pick(slot, :unsure))
  _ = student.send(Server.answers.mine(id))
  id
}
