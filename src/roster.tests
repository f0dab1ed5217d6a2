import test_tabs { css }
import server/scenarios { TestClient, becomes_true }
import ../share/stage { Round, Stage }
import ./helpers { Lab, invited }
import ./main { play }
import ./people

with scenarios, test_tabs

test "a head watches the answers come in, and is told who hasn't finished" {
  play(() => {
    (lab, (_, gone_id)) = (Lab(), invited("gone"))
    vortices = lab.add_vortices(:first_round)
    lab.head.send(Server.people.set_disabled(gone_id, true))
    tab = lab.head.open_tab(vortices.address)
    vortices.answer(lab.ann, :first, "--?")
    vortices.answer(lab.bo, :first, "1-3")
    expect becomes_true(15s, () => tab.texts(css(".answered")) == ["1 of 1", "1 of 2", "0 of 3"])
    expect tab.is_visible("1 of 3 have finished")
    tab.click("Open the meeting")
    expect tab.has_text(css("dialog"), "Not finished: bo and cy.")
    tab.click("Not yet")

    vortices.move_on_to(:second_round)
    vortices.answer(lab.bo, :second, "12-")
    vortices.answer(lab.cy, :second, "123")
    expect becomes_true(15s, () => tab.is_visible("2 of 3 have finished"))
    expect tab.texts(css("td:last-child .answered")) == ["0 of 1", "2 of 2", "3 of 3"]
  })
}

test "a student can't see who has answered" {
  play(() => {
    lab = Lab()
    vortices = lab.add_vortices(:first_round)
    expect lab.ann.send(Server.roster.progress(vortices.id)) fails e and e.kind is :forbidden
  })
}

// Ann presents the first two questions, Bo the third, and Cy none.
test "a student and the head are both told how many of the others' questions are answered" {
  play(() => {
    (stage, round) = each((Stage.first_round, Round.first), (Stage.second_round, Round.second))
    (lab, picks) = (Lab(), each("---", "1--", "--3", "12-", "-23", "123"))
    vortices = lab.add_vortices(stage)
    students: [(Str, TestClient, List<Int>)] = [
      ("ann", copy lab.ann, [2]),
      ("bo", copy lab.bo, [0, 1]),
      ("cy", copy lab.cy, [0, 1, 2]),
    ]
    for (name, student, asked) in students {
      vortices.answer(student, round, picks)
      answered = asked.count(question => picks[question] != '-')

      roster = lab.head.send(Server.roster.progress(vortices.id))
      row = roster.first_where(it => it.name == name) else panic("not listed")
      expect (if round is :first {
        (row.first, row.asked_first)
      } else {
        (row.second, row.asked_second)
      }) == (answered, asked.size)

      tab = student.open_tab("/")
      expect tab.has_text(css(".to-do"), "You've answered {answered} of {asked.size}")
      expect tab.is_visible("Answer the questions") == (answered < asked.size)
    }
  })
}
