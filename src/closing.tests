// The question before closing is a head's last check of the marks, so all of it has to be readable.
// These need a layout, and so run in Chromium.
import test_tabs { BrowserTab, css }
import server/scenarios
import ./attendance
import ./helpers { Lab }
import ./main { play }
import ./people { id_of }
import ./state { UserName }

with scenarios, test_tabs

fn add_student(lab: Lab, name: UserName, number: Int) -> Text {
  lab.head.send(Server.people.invite(name, "s{number}@example.com", :student))
  id_of(lab.head, "s{number}")
}

fn add_absent(lab: Lab, names: [UserName]) {
  for number, name in names {
    id = add_student(lab, name, number)
    lab.head.send(Server.attendance.set_missed(lab.id, id, [lab.theory], true))
  }
}

fn ask_to_close(lab: Lab) -> BrowserTab {
  tab = lab.head.open_tab(lab.address)
  tab.click("Close and show results")
  tab
}

const widths: [Int] = [390, 1280, 1920]

test "the question before closing shows all five who missed a talk" {
  set_time_limit(2m)
  play(() => {
    lab = Lab(:second_round)
    add_absent(lab, ["Cy Petrov", "Di Nakamura", "Ed Fernández", "Fay Lindqvist", "Gil Raman"])
    tab = ask_to_close(lab)
    for width in widths {
      tab.resize(width, 800)
      expect tab.texts(css("dialog .warning"))
        == ["Missed by Cy Petrov, Di Nakamura, Ed Fernández, Fay Lindqvist, and Gil Raman"]
      expect not tab.overflows_horizontally(css("dialog .warning"))
    }
  })
}
