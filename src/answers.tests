import tasks
import test_tabs { BrowserTab, css }
import server/scenarios { becomes_true, kill, start, wait }
import ../share/stage { Stage }
import ./helpers { Lab, click_choice, saved_picks, seen_before_deleting }
import ./main { play }
import ./people
import ./planning
import ./questions

with scenarios, test_tabs

fn shown_picks(tab: BrowserTab) -> List<Text> { tab.texts(css(":checked ~ span:last-child")) }

test "a student answers, listens with their answers locked, and answers again from a blank sheet" {
  play(() => {
    lab = Lab()
    vortices = lab.add_vortices(:first_round)
    tab = lab.cy.open_tab(vortices.address)
    click_choice(tab, 1, "AOne")
    click_choice(tab, 1, "BTwo")
    click_choice(tab, 3, "?I don't know")
    tab.reload()
    expect shown_picks(tab) == ["Two", "I don't know"]
    expect tab.texts(css("aside [role=status]")) == ["2 of 3 answers saved"]

    vortices.move_on_to(:talks)
    expect becomes_true(15s, () => tab.is_visible("Time to listen"))
    expect shown_picks(tab) == ["Two", "I don't know"] and tab.count(css("input:enabled")) == 0

    vortices.move_on_to(:second_round)
    expect becomes_true(15s, () => tab.is_visible("Answer again"))
    expect shown_picks(tab).is_empty()
    click_choice(tab, 1, "AOne")
    expect saved_picks(vortices, lab.cy, :first) == [:choice(2), none, :unsure]
    expect saved_picks(vortices, lab.cy, :second) == [:choice(1), none, none]
  })
}

test "a student is shown who presents each part" {
  play(() => {
    lab = Lab()
    vortices = lab.add_vortices(:first_round)
    tab = lab.bo.open_tab(vortices.address)
    expect tab.texts(css(".running-order :is(strong, small)")) == ["Theory", "ann", "Method", "You"]
    expect tab.texts(css(".sections :is(.named > :last-child, .badge)")) == ["ann", "Your part"]
  })
}

test "a round takes answers only while it's open" {
  play(() => {
    (lab, round) = (Lab(), each(Round.first, Round.second))
    vortices = lab.add_vortices(stage.Stage.all[each(0..5)])
    is_open = (vortices.stage(), round) is (:first_round, :first) | (:second_round, :second)
    reply = lab.cy.post_call(Server.answers.pick(vortices.slot(round, 1), :unsure))
    expect (reply.status() == 200) == is_open
  })
}

test "a first answer that arrives during the second round counts for neither" {
  play(() => {
    lab = Lab()
    vortices = lab.add_vortices(:first_round)
    tab = lab.cy.open_tab(vortices.address)
    tab.set_network(:late_request(5s))
    click_choice(tab, 1, "AOne")
    vortices.move_on_to(:second_round)
    tab.set_network(:ok)
    expect becomes_true(
      10s,
      () => tab.screen().contains("First answers locked when the meeting opened."),
    )
    wait(10s)
    expect saved_picks(vortices, lab.cy, each(Round.first, Round.second)) == [none, none, none]
  })
}

test "the planned time passing locks nothing" {
  play(() => {
    lab = Lab()
    vortices = lab.add_vortices(:first_round)
    wait(96h)
    vortices.answer(lab.cy, :first, "1--")
    expect saved_picks(vortices, lab.cy, :first) == [:choice(1), none, none]
  })
}

test "a head can't answer, and nobody can pick what isn't on offer" {
  play(() => {
    lab = Lab()
    vortices = lab.add_vortices(:first_round)
    expect vortices.answer(lab.head, :first, "1--") fails e and e.kind is :forbidden
    expect vortices.answer(lab.cy, :first, "4--") fails e
      and e.message == "That isn't one of the choices."
    nowhere = Slot { ..vortices.slot(:first, 1), question_id: "none" }
    expect lab.cy.send(Server.answers.pick(nowhere, :unsure)) fails e and e.kind is :not_found
  })
}

// A request is signed in by its headers, and its body can be held back until the key has been read.
test "a pick that's still on its way when its student becomes a head isn't saved" {
  play(() => {
    (stage, round) = each((Stage.first_round, Round.first), (Stage.second_round, Round.second))
    lab = Lab()
    vortices = lab.add_vortices(stage)
    picking = Server.answers.pick(vortices.slot(round, 1), :choice(1))
    statuses = tasks.map_index(2, i => {
      if i == 0 {
        return lab.cy.with_slow_body(20s).post_call(picking).status()
      }

      wait(2s)
      lab.head.send(Server.people.set_role(lab.cy_id, :head))
      lab.cy.post_call(Server.questions.list(vortices.id)).status()
    })

    expect statuses == [403, 200]
    saved = lab.cy.send(Server.answers.mine(vortices.id))
    expect saved.first.by_question.is_empty() and saved.second.by_question.is_empty()
  })
}

test "the last pick stands, whatever the network does" {
  play(() => {
    lab = Lab()
    vortices = lab.add_vortices(:first_round)
    tab = lab.cy.open_tab(vortices.address)
    tab.set_network(each(:lost_request(1), :lost_reply(1), :late_request(5s), :repeat(5s)))
    click_choice(tab, 1, "AOne")
    tab.set_network(:ok)
    click_choice(tab, 1, "BTwo")
    wait(45s)
    expect saved_picks(vortices, lab.cy, :first) == [:choice(2), none, none]
    expect shown_picks(tab) == ["Two"]
  })
}

test "a pick that can't be saved is taken back, and never counted as saved" {
  play(() => {
    lab = Lab()
    vortices = lab.add_vortices(:first_round)
    tab = lab.cy.open_tab(vortices.address)
    tab.set_network(:offline)
    click_choice(tab, 1, "AOne")
    expect shown_picks(tab) == ["One"] and tab.is_visible("Saving…")
    wait(1m)
    expect shown_picks(tab).is_empty() and tab.screen().contains("The server can't be reached")
    expect tab.texts(css("aside [role=status]")) == ["0 of 3 answers saved"]
  })
}

test "when answers race the meeting's opening, just the accepted ones survive a restart" {
  play(() => {
    lab = Lab()
    vortices = lab.add_vortices(:first_round)
    students = [copy lab.ann, copy lab.bo, copy lab.cy]
    simulate(only: [], () => {
      // Each student answers all three questions at once, and the last call is the head's.
      statuses = tasks.map_index(10, i => {
        if i == 9 {
          return lab.head.post_call(Server.planning.move_to(vortices.id, :talks)).status()
        }

        students[i / 3].post_call(Server.answers.pick(vortices.slot(:first, i % 3 + 1), :unsure))
          .status()
      })

      kill()
      start([])
      saved = students.flat_map(student => saved_picks(vortices, student, :first))
      expect saved.map(pick => pick is not none) == statuses[..9].map(status => status == 200)
      expect vortices.stage() is :talks
    })
  })
}

test "an answer that was accepted is kept, even if the server crashes or its disk fails" {
  set_time_limit(2m)
  play(() => {
    lab = Lab()
    vortices = lab.add_vortices(:first_round)
    vortices.answer(lab.cy, :first, "1--")
    reply =
      simulate(() => lab.cy.post_call(Server.answers.pick(vortices.slot(:first, 2), :choice(3))))
    picks = saved_picks(vortices, lab.cy, :first)
    expect picks[0] == :choice(1) and picks[2] is none
    expect picks[1] == :choice(3) or (picks[1] is none and reply.end is not :status(200))
  })
}

test "a meeting can be deleted during its first round, answers and all" {
  play(() => {
    lab = Lab()
    vortices = lab.add_vortices(:first_round)
    vortices.answer(lab.cy, :first, "123")
    lab.head.send(Server.planning.delete(seen_before_deleting(lab.head, vortices.id)))
    expect vortices.answer(lab.cy, :first, "1--") fails e and e.kind is :not_found
  })
}
