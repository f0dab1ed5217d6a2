// The question before closing is a head's last check of the marks, so all of it has to be readable.
// These need a layout, and so run in Chromium.
import calls { Edit }
import test_tabs { BrowserTab, css }
import server/scenarios
import ./attendance
import ./helpers { Lab, id_of, outline_of }
import ./main { play }
import ./meetings
import ./parts
import ./people
import ./state { UserName }

with scenarios, test_tabs

fn add_student(lab: Lab, name: UserName, number: Int) -> Text {
  lab.head.send(Server.people.invite(name, "s{number}@example.com", :student))
  id_of(lab.head, "s{number}")
}

fn add_absent(lab: Lab, names: [UserName]) {
  for number, name in names {
    id = add_student(lab, name, number)
    lab.head.send(Server.attendance.set_missed(lab.id, id, [lab.theory], true))
  }
}

fn ask_to_close(lab: Lab) -> BrowserTab {
  tab = lab.head.open_tab(lab.address)
  tab.click("Close and show results")
  tab
}

const widths: [Int] = [390, 1280, 1920]

test "the question before closing shows all five who missed a talk" {
  set_time_limit(2m)
  play(() => {
    lab = Lab(:second_round)
    add_absent(lab, ["Cy Petrov", "Di Nakamura", "Ed Fernández", "Fay Lindqvist", "Gil Raman"])
    tab = ask_to_close(lab)
    for width in widths {
      tab.resize(width, 800)
      expect tab.texts(css("dialog .warning"))
        == ["Missed by Cy Petrov, Di Nakamura, Ed Fernández, Fay Lindqvist, and Gil Raman"]
      expect not tab.overflows_horizontally(css("dialog .warning"))
    }
  })
}

// ## The longest of everything

// `filler` is either words, or letters with nowhere to break a line.
fn longest(filler: Str, number: Int, size: Int) -> Text {
  "{filler.repeat(size)[..size - 2]}{number.zero_pad(2)}"
}

// Cy and a student with the longest name present talks with the longest titles. Thirty more missed
// the first, and the second wasn't given.
fn crowded_lab(filler: Str) -> Lab {
  lab = Lab(:second_round)
  presenter_ids = [lab.cy_id, add_student(lab, longest(filler, 30, 100), 30)]
  for i, talk in lab.head.send(Server.meetings.agenda(lab.id)).talks {
    change = Edit.of(talk.part.outline, outline_of(longest(filler, i, 200), presenter_ids[i]))
    _ = lab.head.send(Server.parts.change(lab.id, talk.part.id, change))
  }

  add_absent(lab, List.filled_by(30, i => longest(filler, i, 100)))
  lab.set_given(lab.method, false)
  lab
}

fn is_cut_off(tab: BrowserTab, within: Str) -> Bool {
  tab.overflows_horizontally(css("{within}, {within} *"))
}

test "nothing is cut off in the question before closing, or in any list of talks" {
  set_time_limit(5m)
  play(() => {
    filler = each("Wolfeschlegel Steinhausen ", "W")
    lab = crowded_lab(filler)
    tab = lab.head.open_tab(lab.address)
    for width in widths {
      tab.resize(width, 800)
      expect not is_cut_off(tab, ".running-order")
      tab.click("Close and show results")
      for number in 0..=30 {
        expect tab.has_text(css("dialog ol"), longest(filler, number, 100))
      }

      box = tab.bounding_box(css("dialog"))
      expect box.x >= 0.0 and box.x + box.width <= F64(width)
      expect box.y >= 0.0 and box.y + box.height <= 800.0
      expect not is_cut_off(tab, "dialog") and tab.bounding_box(css("dialog h2")).y >= box.y
      tab.click("Not yet")
    }

    tab.resize(390, 800)
    tab.click("Close and show results")
    tab.click("Yes, go on")
    expect lab.stage() is :closed

    home = lab.cy.open_tab("/")
    home.resize(390, 800)
    expect home.has_text(css(".past"), longest(filler, 0, 200)) and not is_cut_off(home, ".past")
  })
}
