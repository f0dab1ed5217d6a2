import tasks
import test_tabs { css }
import server/scenarios { becomes_true }
import ./helpers {
  Lab, TestMeeting, details_of, entry_of, invited, outline_of, say_yes_despite,
  seen_before_deleting, seen_before_removing, signed_in,
}
import ./main { play }
import ./meetings
import ./parts

test "a head starts a meeting, mends its link, moves it and deletes it" with scenarios, test_tabs {
  play(() => {
    tab = signed_in("head").open_tab("/")
    tab.click("New meeting")
    tab.type("Paper's title", "Vortices")
    tab.type("Link to the paper", "javascript:alert(1)")
    tab.type("Day", "2027-03-04")
    tab.type("Time", "16:00")
    tab.click("Start the draft")
    expect tab.has_text(css("dialog"), "Enter a link that starts with https://")
    tab.type("Link to the paper", "https://arxiv.example/abs/1")
    tab.click("Start the draft")
    expect tab.attribute("Read the paper", "href") == "https://arxiv.example/abs/1"

    tab.click("Edit details")
    tab.type("Day", "2027-03-11")
    tab.type("Room", "B12")
    tab.click("Save")
    expect tab.texts(css(".facts span")) == ["Mar 11, 2027, 4:00 PM", "B12"]

    tab.click("Delete meeting")
    tab.click("Delete")
    expect tab.address() == "/" and signed_in("head").send(Server.meetings.list()).is_empty()
  })
}

test "a head's screen that's out of date doesn't undo another's edit" with scenarios {
  play(() => {
    (head, first) = (signed_in("head"), details_of("Vortices"))
    id = head.send(Server.planning.add(first))
    deleting = Server.planning.delete(seen_before_deleting(head, id))
    _ = head.send(Server.planning.set_details(id, Edit.of(first, details_of("Pinning"))))
    late = Server.planning.set_details(id, Edit.of(first, details_of("Flux")))
    expect head.send(late) fails e and e.code == "changed_elsewhere"
    expect head.send(deleting) fails e and e.code == "changed_elsewhere"
  })
}

// Each of these holds the one before it.
table Scope | button: Str      | accept: Str {
  question  | "Remove Q1"      | "Remove"
  part      | "Remove Theory"  | "Remove"
  meeting   | "Delete meeting" | "Delete"
}

// Makes one of six edits as the meeting's own head, and returns the smallest scope that it's in.
fn write_something(meeting: TestMeeting, number: Int) -> Scope {
  match number {
    0 => meeting.change_question(1, entry_of("Q1", 2))
    1 => meeting.change_question(2, entry_of("Q2", 1))
    2 => meeting.change_question(2, entry_of("Q2, reworded", 2))
    3 => _ = meeting.add_question("Theory", entry_of("Q4", 1))
    4 => _ = meeting.add_question("Method", entry_of("Q4", 1))
    else => _ = meeting.head.send(Server.parts.add(meeting.id, outline_of("Data", none)))
  }

  if number == 0 { :question } else if number <= 3 { :part } else { :meeting }
}

fn has_q1(meeting: TestMeeting) -> Bool {
  written = meeting.head.send(Server.questions.list(meeting.id)) catch _ { return false }
  written.any(it => it.id == meeting.question_ids[0])
}

test "a deletion is stopped once, just when it would take what another head has since written"
    with scenarios, test_tabs {
  set_time_limit(5m)
  play(() => {
    (vortices, scope) = (Lab().add_vortices(:draft), Scope.all[each(0..3)])
    tab = invited("di", :head).0.open_tab("{vortices.address}/edit")
    tab.click(scope.button)
    var is_at_risk = false
    say_yes_despite(tab, scope.accept, () => {
      is_at_risk = Int(write_something(vortices, each(0..6))) <= Int(scope)
    })

    expect has_q1(vortices) == is_at_risk
    if is_at_risk {
      tab.click(scope.button)
      tab.click(scope.accept)
      expect not has_q1(vortices)
    }
  })
}

test "a student can't add, edit or delete a meeting" with test_tabs, scenarios {
  play(() => {
    (ann, details) = (invited("ann").0, details_of("Vortices"))
    id = signed_in("head").send(Server.planning.add(details))
    renaming = Server.planning.set_details(id, Edit.of(details, details_of("Mine")))
    deleting = Server.planning.delete(seen_before_deleting(signed_in("head"), id))
    expect ann.send(Server.planning.add(details)) fails e and e.kind is :forbidden
    expect ann.send(renaming) fails e and e.kind is :forbidden
    expect ann.send(deleting) fails e and e.kind is :forbidden
    expect not ann.open_tab("/").is_visible("New meeting")
  })
}

// ## Stages

test "a head takes a meeting through its stages, and a student's screen follows"
    with scenarios, test_tabs {
  play(() => {
    lab = Lab()
    vortices = lab.add_vortices(:draft)
    (office, desk) = (lab.head.open_tab("{vortices.address}/edit"), lab.ann.open_tab("/"))
    expect not desk.is_visible("Vortices")
    office.click("Publish")
    office.click("Yes, go on")
    expect becomes_true(15s, () => desk.is_visible("Vortices"))
    desk.click("Vortices")
    office.click("Go to the meeting")

    steps: [(Str, Str)] = [
      ("Open the meeting", "Talks"),
      ("Start the second round", "Second round"),
      ("Close and show results", "Results"),
    ]
    for (button, stage) in steps {
      expect not desk.is_visible(button)
      office.click(button)
      office.click("Yes, go on")
      expect becomes_true(15s, () => desk.has_text(css("[aria-current=step]"), stage))
    }
  })
}

test "a student can't see a draft, or move a meeting on" with scenarios {
  play(() => {
    lab = Lab()
    vortices = lab.add_vortices(:draft)
    expect lab.ann.send(Server.meetings.list()).is_empty()
    expect lab.ann.send(Server.meetings.agenda(vortices.id)) fails e and e.kind is :not_found
    vortices.move_on_to(:second_round)
    expect lab.ann.send(Server.planning.move_to(vortices.id, :closed)) fails e
      and e.kind is :forbidden
  })
}

test "a stage is never skipped or gone back to, even by two heads at once" with scenarios {
  play(() => {
    (lab, (other, _)) = (Lab(), invited("di", :head))
    vortices = lab.add_vortices(:first_round)
    expect lab.head.send(Server.planning.move_to(vortices.id, :second_round)) fails e
      and e.kind is :invalid
    heads = [copy lab.head, other]
    opening = Server.planning.move_to(vortices.id, :talks)
    expect tasks.map_index(2, i => heads[i].post_call(opening).status()) == [200, 200]
    expect vortices.stage() is :talks
    expect lab.head.send(Server.planning.move_to(vortices.id, :first_round)) fails e
      and e.kind is :invalid
  })
}

test "a meeting isn't published or opened while a part lacks a presenter or a question"
    with scenarios, test_tabs {
  play(() => {
    lab = Lab()
    vortices = lab.add_vortices(each(Stage.draft, Stage.first_round))
    _ = lab.head.send(Server.parts.add(vortices.id, outline_of("Data", none)))
    gaps = "Choose a presenter for “Data”. Write a question on “Data”."
    expect vortices.move_on_to(:talks) fails e and e.message == gaps
    expect lab.head.open_tab(vortices.address).is_visible("Still to do: {gaps}")

    empty = lab.head.send(Server.planning.add(details_of("Pinning")))
    expect lab.head.send(Server.planning.move_to(empty, :first_round)) fails e
      and e.message == "Add a part."
  })
}

test "once a meeting has opened, its questions stay and so does it" with scenarios {
  play(() => {
    lab = Lab()
    vortices = lab.add_vortices(each(Stage.talks, Stage.second_round, Stage.closed))
    (head, id) = (lab.head, vortices.id)
    written = head.send(Server.questions.list(id))[0]
    rewording = Edit.of(written.entry, entry_of("Q9", 1))
    replies = [
      head.post_call(Server.questions.add(id, vortices.part_id("Theory"), entry_of("Q4", 1))),
      head.post_call(Server.questions.change(id, written.id, rewording)),
      head.post_call(Server.questions.remove(id, Seen.of(written))),
      head.post_call(Server.parts.add(id, outline_of("Data", lab.cy_id))),
      head.post_call(Server.parts.remove(id, seen_before_removing(head, id, 0))),
      head.post_call(Server.planning.delete(seen_before_deleting(head, id))),
    ]

    for reply in replies { expect reply.contains("The meeting has opened") }
  })
}

test "a part can go to a stand-in until the meeting closes, but not to nobody" with scenarios {
  play(() => {
    lab = Lab()
    vortices = lab.add_vortices(:second_round)
    theory = vortices.part_id("Theory")
    anns = outline_of("Theory", lab.ann_id)
    unassigning =
      Server.parts.change(vortices.id, theory, Edit.of(anns, outline_of("Theory", none)))
    expect lab.head.send(unassigning) fails e and e.message.contains("needs a presenter")
    vortices.give_part("Theory", lab.cy_id)

    vortices.move_on_to(:closed)
    expect vortices.give_part("Theory", lab.ann_id) fails e and e.message.contains("has closed")
    expect lab.head.send(Server.parts.move(vortices.id, theory, none)) fails e
      and e.message.contains("has closed")
  })
}

test "the editor offers just what may still change" with scenarios, test_tabs {
  play(() => {
    lab = Lab()
    vortices = lab.add_vortices(each(Stage.first_round, Stage.talks, Stage.closed))
    tab = lab.head.open_tab("{vortices.address}/edit")
    for button in [
      "Delete meeting",
      "Add a part",
      "Remove Theory",
      "Add a question on Theory",
      "Remove Q1",
    ] {
      expect tab.is_visible(button) == (vortices.stage() is :first_round)
    }

    expect tab.is_visible("Edit Theory") == (vortices.stage() is not :closed)
    expect tab.is_visible("Edit Q1")
    expect lab.ann.open_tab("{vortices.address}/edit").texts(css("h1"))
      == ["You don't have permission to do that."]
  })
}

test "a head whose second round another has just started doesn't move it on again"
    with scenarios, test_tabs {
  play(() => {
    vortices = Lab().add_vortices(:talks)
    tab = invited("di", :head).0.open_tab(vortices.address)
    tab.click("Start the second round")
    say_yes_despite(tab, "Yes, go on", () => vortices.move_on_to(:second_round))
    expect vortices.stage() is :second_round and tab.count(css("dialog")) == 0
  })
}
