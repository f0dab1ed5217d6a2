// A meeting's screen is projected, so nothing that's typed on the key's screen may follow a head
// there.
import calls { Seen }
import test_tabs { BrowserTab, css }
import server/scenarios { wait }
import ../share/question { Solution }
import ../share/stage { Stage }
import ./helpers { Lab, TestMeeting }
import ./main { play }
import ./questions { Entry }

with scenarios, test_tabs

const secret = "Both A and B are right"

// This comes by links, so that Back leads to the meeting's screen.
fn open_key(meeting: TestMeeting) -> BrowserTab {
  tab = meeting.head.open_tab(meeting.address)
  tab.click("Questions and key")
  tab
}

fn shows_secret(tab: BrowserTab) -> Bool { tab.screen().contains(secret) }

test "an unsaved reason or explanation doesn't follow a head to other screens" {
  set_time_limit(2m)
  play(() => {
    tab = open_key(Lab().add_vortices(:second_round))
    (button, field) = each(("Strike Q1", "Reason"), ("Edit Q1", "Why it's right"))
    tab.click(button)
    tab.type(field, secret)
    if each(false, true) { tab.reload() }
    for link in ["Go to the meeting", "Questions and key", "Go to the meeting"] { tab.click(link) }
    expect not shows_secret(tab)
    wait(1m)
    expect not shows_secret(tab)
    for link in ["Close and show results", "Not yet", "Meetings", "Progress", "People"] {
      tab.click(link)
      expect not shows_secret(tab)
    }
  })
}

test "a head who has left the key's screen is told that a save failed, but not what it said" {
  set_time_limit(2m)
  play(() => {
    tab = open_key(Lab().add_vortices(:second_round))
    (button, field, save) =
      each(("Strike Q1", "Reason", "Strike"), ("Edit Q1", "Why it's right", "Save"))
    tab.click(button)
    tab.type(field, secret)
    tab.set_network(:offline)
    tab.click(save)
    tab.back()

    // The key's screen stays for as long as the page is trying to save.
    for _ in 0..60 {
      wait(1s)
      expect tab.is_visible("Go to the meeting") or not shows_secret(tab)
    }

    expect tab.screen().contains("may not have been saved")
    tab.set_network(:ok)
    wait(1m)
    expect tab.is_visible("Who has answered") and not shows_secret(tab)
    expect tab.screen().contains("may not have been saved")
  })
}

test "a page that hasn't been at a key's screen still quotes typing that would be lost" {
  play(() => {
    tab = Lab().add_vortices(:second_round).head.open_tab("/people")
    tab.click("Meetings")
    tab.click("New meeting")
    tab.type("Paper's title", "Pinning")
    tab.back()
    tab.click("Meetings")
    expect tab.screen().contains("You had typed: “Pinning”")
  })
}

// ## Any field, and any way of leaving it

// Even once they're saved, none of these is on a head's other screens before closing.
table Typed       | stage: Stage  | button: Str                | field: Str       | save: Str {
  reason          | :second_round | "Strike Q1"                | "Reason"         | "Strike"
  explanation     | :second_round | "Edit Q1"                  | "Why it's right" | "Save"
  prompt          | :first_round  | "Edit Q1"                  | "Question"       | "Save"
  choice          | :first_round  | "Edit Q1"                  | "Choice A"       | "Save"
  new_explanation | :first_round  | "Add a question on Theory" | "Why it's right" | "Add question"
  pages           | :first_round  | "Edit Theory"              | "What to read"   | "Save"
}

type Sending = unsent | sent | offline | lost_reply | late

type Move =
  | to_meeting
  | to_key
  | to_people
  | back
  | back_and_forward
  | toggle_dialog
  | reload
  | new_tab
  | pause
  | come_online
  | edit_elsewhere
  | remove_elsewhere
  | move_on_elsewhere

type Moves = List<Move> where it.size <= 6

fn follow(tab: BrowserTab, link: Str) {
  if tab.is_visible(link) and tab.count(css("dialog")) == 0 { tab.click(link) }
}

fn make_move(meeting: TestMeeting, edit tab: BrowserTab, move: Move) {
  match move {
    :to_meeting => follow(tab, "Go to the meeting")
    :to_key => follow(tab, "Questions and key")
    :to_people => follow(tab, "People")
    :back => if tab.address() != meeting.address { tab.back() }
    :back_and_forward => if tab.address() != meeting.address {
      tab.back()
      check_screen(tab)
      tab.forward()
    }
    :toggle_dialog => if tab.count(css("dialog")) > 0 {
      tab.press("escape")
    } else {
      follow(tab, "Edit details")
    }
    :reload => {
      tab.set_network(:ok)
      tab.reload()
    }
    :new_tab => {
      tab.set_network(:ok)
      tab.close()
      tab = open_key(meeting)
    }
    :pause => wait(35s)
    :come_online => tab.set_network(:ok)
    :edit_elsewhere => {
      wording = meeting.head.send(Server.questions.list(meeting.id))[0].entry.wording
      meeting.change_question(1, Entry {
        wording,
        solution: Solution { choice_id: 2, explanation: secret },
      })

      if meeting.stage().has_opened() { meeting.strike(1, secret) }
    }
    :remove_elsewhere => {
      written = meeting.head.send(Server.questions.list(meeting.id))
      if meeting.stage() is :first_round and written[0].id == meeting.question_ids[0] {
        meeting.head.send(Server.questions.remove(meeting.id, Seen.of(written[0])))
      }
    }
    :move_on_elsewhere => meeting.move_on_to(:second_round)
  }
}

fn check_screen(tab: BrowserTab) {
  if tab.is_visible("Go to the meeting") { return }
  expect not shows_secret(tab) and not tab.screen().lower_ascii().contains("strike")
}

test "only the key's screen ever shows what was typed on it" (
  typed: Typed,
  sending: Sending,
  moves: Moves,
) {
  set_time_limit(5m)
  play(() => {
    vortices = Lab().add_vortices(typed.stage)
    var tab = open_key(vortices)
    tab.click(typed.button)
    tab.type(typed.field, secret)
    match sending {
      :unsent | :sent => {}
      :offline => tab.set_network(:offline)
      :lost_reply => tab.set_network(:lost_reply(100), optional: true)
      :late => tab.set_network(:late_request(1s), optional: true)
    }

    if sending is not :unsent { tab.click(typed.save) }

    // The moves alone would seldom come back to the key's screen and leave it again.
    for move in moves + [:pause, :come_online, :to_meeting, :to_key, :to_meeting] {
      make_move(vortices, edit tab, move)
      check_screen(tab)
    }
  })
}
