// What stops a meeting from closing, and the question that a head is asked before it does. The
// figures here are worked out from the answers of `Lab.add_answered_vortices`.
import calls { Edit }
import tasks
import test_tabs { BrowserTab, css }
import server/scenarios { becomes_true, wait }
import ./attendance
import ./helpers {
  Lab, TestMeeting, id_of, invited, outline_of, say_yes_despite, scores, seen_before_closing,
  sent_to, unmarked, without_di_on_theory,
}
import ./main { play }
import ./meetings
import ./parts
import ./people
import ./planning
import ./results
import ./state { UserName }

with scenarios, test_tabs

// ## Presenters who missed their own talk

const theory_gap =
  "Before closing, give “Theory” to a student who was there, or mark it as not given."

test "a meeting doesn't close while a presenter has missed their own talk, unless it wasn't given" {
  play(() => {
    lab = Lab()
    vortices = lab.add_answered_vortices()
    before = sent_to(vortices, [copy lab.bo])
    vortices.mark_missed("ann", ["Theory", "Method"])
    expect vortices.move_on_to(:closed) fails e and e.message == theory_gap
    expect sent_to(vortices, [copy lab.bo]) == before
    tab = lab.head.open_tab(vortices.address)
    expect tab.is_visible("Still to do: {theory_gap}") and tab.is_disabled("Close and show results")

    has_stand_in = each(true, false)
    if has_stand_in {
      vortices.give_part("Theory", lab.cy_id)
    } else {
      vortices.set_given("Theory", false)
    }

    expect becomes_true(15s, () => not tab.screen().contains("Still to do"))
    tab.click("Close and show results")
    tab.click("Yes, go on")
    expect scores(vortices)
      == if has_stand_in {
        "Theory 0 of 4, Method 50 of 2, room 17 of 6, ann none, bo 0 of 2, cy 0 of 1, di 33 of 3"
      } else {
        "Method 50 of 2, room 50 of 2, ann none, bo none, cy 0 of 1, di 100 of 1"
      }
  })
}

test "a presenter who missed their own talk doesn't hold up the second round" {
  play(() => {
    lab = Lab()
    vortices = lab.add_vortices(:talks)
    vortices.mark_missed("ann", ["Theory"])
    tab = lab.head.open_tab(vortices.address)
    expect tab.is_visible("Still to do: {theory_gap}")
    tab.click("Start the second round")
    tab.click("Yes, go on")
    expect vortices.stage() is :second_round
  })
}

test "once a meeting has opened, only a presenter's mark holds it up, and only its closing" {
  play(() => {
    lab = Lab()
    vortices = lab.add_vortices(:talks)
    vortices.mark_missed("ann", ["Theory"])
    lab.head.send(Server.people.set_disabled(lab.bo_id, true))
    tab = lab.head.open_tab(vortices.address)
    expect tab.is_visible("Still to do: {theory_gap}") and tab.is_enabled("Start the second round")
    expect lab.head.send(Server.planning.presenter_gaps(vortices.id)) == [theory_gap]
    expect lab.head.send(Server.planning.next_move_gaps(vortices.id)).is_empty()

    tab.click("Start the second round")
    tab.click("Yes, go on")
    expect tab.is_disabled("Close and show results")
    expect lab.head.send(Server.planning.next_move_gaps(vortices.id)) == [theory_gap]
    vortices.mark_missed("ann", ["Theory"], is_missed: false)
    expect becomes_true(15s, () => not tab.screen().contains("Still to do"))
    expect tab.is_enabled("Close and show results")
  })
}

// ## The question before closing

const presenters_listed = "dialog li :is(strong, small)"

test "the question before closing lists each part with its presenter" {
  play(() => {
    lab = Lab()
    vortices = lab.add_vortices(:second_round)
    tab = lab.head.open_tab(vortices.address)
    vortices.answer(lab.ann, :second, "123")
    vortices.give_part("Method", lab.cy_id)
    wait(15s)
    tab.click("Close and show results")
    expect tab.texts(css(presenters_listed)) == ["Theory", "ann", "Method", "cy"]
    expect tab.has_text(css("dialog"), "The presenters can't change afterward.")
    expect tab.has_text(css("dialog"), "Not finished: bo and cy.")
    tab.click("Not yet")
    expect vortices.stage() is :second_round and tab.count(css("dialog")) == 0

    tab.click("Close and show results")
    tab.click("Yes, go on")
    expect vortices.stage() is :closed and tab.count(css("dialog")) == 0
  })
}

test "closing is stopped once if a part has changed hands since the head was asked" {
  play(() => {
    lab = Lab()
    vortices = lab.add_vortices(:second_round)
    tab = invited("di", :head).0.open_tab(vortices.address)
    tab.click("Close and show results")
    say_yes_despite(tab, "Yes, go on", () => vortices.give_part("Method", lab.cy_id))
    expect vortices.stage() is :second_round and tab.has_text(css("dialog"), "changed")
    expect tab.texts(css(presenters_listed)) == ["Theory", "ann", "Method", "cy"]
    tab.click("Yes, go on")
    expect vortices.stage() is :closed
  })
}

const marks_listed = "dialog li :is(strong, .warning)"

test "the question before closing leaves out someone whose invitation was withdrawn" {
  play(() => {
    lab = Lab()
    vortices = lab.add_vortices(:second_round)
    lab.head.send(Server.people.invite("di", "di@example.com", :student))
    for name in ["di", "cy", "bo"] { vortices.mark_missed(name, ["Theory"]) }
    lab.head.send(Server.people.withdraw(id_of(lab.head, "di")))
    tab = lab.head.open_tab(vortices.address)
    tab.click("Close and show results")
    expect tab.texts(css(marks_listed)) == ["Theory", "Missed by bo and cy", "Method"]
    tab.click("Yes, go on")
    expect vortices.stage() is :closed
  })
}

test "closing is stopped once if another head has changed a mark since the head was asked" {
  play(() => {
    vortices = Lab().add_answered_vortices()
    tab = invited("ed", :head).0.open_tab(vortices.address)
    tab.click("Close and show results")
    expect tab.texts(css(marks_listed)) == ["Theory", "Method"]

    is_missed = each(true, false)
    say_yes_despite(tab, "Yes, go on", () => if is_missed {
      vortices.mark_missed("di", ["Theory"])
    } else {
      vortices.set_given("Theory", false)
    })

    expect vortices.stage() is :second_round and tab.has_text(css("dialog"), "changed")
    expect tab.texts(css(marks_listed))
      == ["Theory", if is_missed { "Missed by di" } else { "Not given" }, "Method"]
    tab.click("Yes, go on")
    expect vortices.stage() is :closed
    if is_missed { expect scores(vortices) == without_di_on_theory }
  })
}

test "a mark that races the closing is either refused, or in every result" {
  play(() => {
    lab = Lab()
    vortices = lab.add_answered_vortices()
    (other, di_id) = (invited("ed", :head).0, id_of(lab.head, "di"))
    seen = seen_before_closing(lab.head, vortices.id)
    simulate(only: [], () => {
      replies = tasks.map_index(3, i => match i {
        0 => other.post_call(
          Server.attendance.set_missed(vortices.id, di_id, [vortices.part_id("Theory")], true)
        )
        1 => lab.head.post_call(Server.planning.close(vortices.id, seen))
        else => lab.ann.post_call(Server.results.mine(vortices.id))
      })

      is_marked = replies[0].status() == 200
      expect is_marked == (replies[1].status() != 200)
      if is_marked {
        expect replies[2].status() == 403
        lab.head.send(
          Server.planning.close(vortices.id, seen_before_closing(lab.head, vortices.id))
        )
      }

      expect scores(vortices) == if is_marked { without_di_on_theory } else { unmarked }
    })
  })
}

// ## Reading all of it
// The question is a head's last check of the marks, so none of it may be cut off. These need a
// layout, and so run in Chromium.

fn add_student(meeting: TestMeeting, name: UserName, number: Int) -> Text {
  meeting.head.send(Server.people.invite(name, "s{number}@example.com", :student))
  id_of(meeting.head, "s{number}")
}

fn add_absent(meeting: TestMeeting, names: [UserName]) {
  for number, name in names {
    id = add_student(meeting, name, number)
    meeting.head.send(
      Server.attendance.set_missed(meeting.id, id, [meeting.part_id("Theory")], true)
    )
  }
}

fn ask_to_close(meeting: TestMeeting) -> BrowserTab {
  tab = meeting.head.open_tab(meeting.address)
  tab.click("Close and show results")
  tab
}

const widths: [Int] = [390, 1280, 1920]

test "the question before closing shows all five who missed a talk" {
  set_time_limit(2m)
  play(() => {
    vortices = Lab().add_vortices(:second_round)
    add_absent(vortices, ["Cy Petrov", "Di Nakamura", "Ed Fernández", "Fay Lindqvist", "Gil Raman"])
    tab = ask_to_close(vortices)
    for width in widths {
      tab.resize(width, 800)
      expect tab.texts(css("dialog .warning"))
        == ["Missed by Cy Petrov, Di Nakamura, Ed Fernández, Fay Lindqvist, and Gil Raman"]
      expect not tab.overflows_horizontally(css("dialog .warning"))
    }
  })
}

// `filler` is either words, or letters with nowhere to break a line.
fn longest(filler: Str, number: Int, size: Int) -> Text {
  "{filler.repeat(size)[..size - 2]}{number.zero_pad(2)}"
}

// Cy and a student with the longest name present talks with the longest titles. Thirty more missed
// the first, and the second wasn't given.
fn add_crowded_vortices(lab: Lab, filler: Str) -> TestMeeting {
  vortices = lab.add_vortices(:second_round)
  add_absent(vortices, List.filled_by(30, i => longest(filler, i, 100)))
  vortices.set_given("Method", false)
  presenter_ids = [lab.cy_id, add_student(vortices, longest(filler, 30, 100), 30)]
  for i, talk in lab.head.send(Server.meetings.agenda(vortices.id)).talks {
    change = Edit.of(talk.part.outline, outline_of(longest(filler, i, 200), presenter_ids[i]))
    _ = lab.head.send(Server.parts.change(vortices.id, talk.part.id, change))
  }

  vortices
}

fn is_cut_off(tab: BrowserTab, within: Str) -> Bool {
  tab.overflows_horizontally(css("{within}, {within} *"))
}

test "nothing is cut off in the question before closing, or in any list of talks" {
  set_time_limit(5m)
  play(() => {
    (lab, filler) = (Lab(), each("Wolfeschlegel Steinhausen ", "W"))
    vortices = add_crowded_vortices(lab, filler)
    tab = lab.head.open_tab(vortices.address)
    for width in widths {
      tab.resize(width, 800)
      expect not is_cut_off(tab, ".running-order")
      tab.click("Close and show results")
      for number in 0..=30 {
        expect tab.has_text(css("dialog ol"), longest(filler, number, 100))
      }

      box = tab.bounding_box(css("dialog"))
      expect box.x >= 0.0 and box.x + box.width <= F64(width)
      expect box.y >= 0.0 and box.y + box.height <= 800.0
      expect not is_cut_off(tab, "dialog") and tab.bounding_box(css("dialog h2")).y >= box.y
      tab.click("Not yet")
    }

    tab.resize(390, 800)
    tab.click("Close and show results")
    tab.click("Yes, go on")
    expect vortices.stage() is :closed

    home = lab.cy.open_tab("/")
    home.resize(390, 800)
    expect home.has_text(css(".past"), longest(filler, 0, 200)) and not is_cut_off(home, ".past")
  })
}
