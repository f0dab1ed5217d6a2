// The question before closing is a head's last check of the marks, so all of it has to be readable.
// These need a layout, and so run in Chromium.
import calls { Edit }
import test_tabs { BrowserTab, css }
import server/scenarios
import ./attendance
import ./helpers { Lab, TestMeeting, id_of, outline_of }
import ./main { play }
import ./meetings
import ./parts
import ./people
import ./state { UserName }

with scenarios, test_tabs

fn add_student(meeting: TestMeeting, name: UserName, number: Int) -> Text {
  meeting.head.send(Server.people.invite(name, "s{number}@example.com", :student))
  id_of(meeting.head, "s{number}")
}

fn add_absent(meeting: TestMeeting, names: [UserName]) {
  for number, name in names {
    id = add_student(meeting, name, number)
    meeting.head.send(
      Server.attendance.set_missed(meeting.id, id, [meeting.part_id("Theory")], true)
    )
  }
}

fn ask_to_close(meeting: TestMeeting) -> BrowserTab {
  tab = meeting.head.open_tab(meeting.address)
  tab.click("Close and show results")
  tab
}

const widths: [Int] = [390, 1280, 1920]

test "the question before closing shows all five who missed a talk" {
  set_time_limit(2m)
  play(() => {
    vortices = Lab().add_vortices(:second_round)
    add_absent(vortices, ["Cy Petrov", "Di Nakamura", "Ed Fernández", "Fay Lindqvist", "Gil Raman"])
    tab = ask_to_close(vortices)
    for width in widths {
      tab.resize(width, 800)
      expect tab.texts(css("dialog .warning"))
        == ["Missed by Cy Petrov, Di Nakamura, Ed Fernández, Fay Lindqvist, and Gil Raman"]
      expect not tab.overflows_horizontally(css("dialog .warning"))
    }
  })
}

// ## The longest of everything

// `filler` is either words, or letters with nowhere to break a line.
fn longest(filler: Str, number: Int, size: Int) -> Text {
  "{filler.repeat(size)[..size - 2]}{number.zero_pad(2)}"
}

// Cy and a student with the longest name present talks with the longest titles. Thirty more missed
// the first, and the second wasn't given.
fn add_crowded_vortices(lab: Lab, filler: Str) -> TestMeeting {
  vortices = lab.add_vortices(:second_round)
  add_absent(vortices, List.filled_by(30, i => longest(filler, i, 100)))
  vortices.set_given("Method", false)
  presenter_ids = [lab.cy_id, add_student(vortices, longest(filler, 30, 100), 30)]
  for i, talk in lab.head.send(Server.meetings.agenda(vortices.id)).talks {
    change = Edit.of(talk.part.outline, outline_of(longest(filler, i, 200), presenter_ids[i]))
    _ = lab.head.send(Server.parts.change(vortices.id, talk.part.id, change))
  }

  vortices
}

fn is_cut_off(tab: BrowserTab, within: Str) -> Bool {
  tab.overflows_horizontally(css("{within}, {within} *"))
}

test "nothing is cut off in the question before closing, or in any list of talks" {
  set_time_limit(5m)
  play(() => {
    (lab, filler) = (Lab(), each("Wolfeschlegel Steinhausen ", "W"))
    vortices = add_crowded_vortices(lab, filler)
    tab = lab.head.open_tab(vortices.address)
    for width in widths {
      tab.resize(width, 800)
      expect not is_cut_off(tab, ".running-order")
      tab.click("Close and show results")
      for number in 0..=30 {
        expect tab.has_text(css("dialog ol"), longest(filler, number, 100))
      }

      box = tab.bounding_box(css("dialog"))
      expect box.x >= 0.0 and box.x + box.width <= F64(width)
      expect box.y >= 0.0 and box.y + box.height <= 800.0
      expect not is_cut_off(tab, "dialog") and tab.bounding_box(css("dialog h2")).y >= box.y
      tab.click("Not yet")
    }

    tab.resize(390, 800)
    tab.click("Close and show results")
    tab.click("Yes, go on")
    expect vortices.stage() is :closed

    home = lab.cy.open_tab("/")
    home.resize(390, 800)
    expect home.has_text(css(".past"), longest(filler, 0, 200)) and not is_cut_off(home, ".past")
  })
}
