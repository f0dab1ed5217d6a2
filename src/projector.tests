// A meeting's screen is projected, so nothing that's typed on the key's screen may follow a head
// there.
import test_tabs { BrowserTab, css }
import server/scenarios { wait }
import ./helpers { Lab }
import ./main { play }

with scenarios, test_tabs

const secret = "Both A and B are right"

// This comes by links, so that Back leads to the meeting's screen.
fn open_key(lab: Lab) -> BrowserTab {
  tab = lab.head.open_tab(lab.address)
  tab.click("Questions and key")
  tab
}

fn shows_secret(tab: BrowserTab) -> Bool { tab.screen().contains(secret) }

test "an unsaved reason or explanation doesn't follow a head to other screens" {
  set_time_limit(2m)
  play(() => {
    tab = open_key(Lab(:second_round))
    (button, field) = each(("Strike Q1", "Reason"), ("Edit Q1", "Why it's right"))
    tab.click(button)
    tab.type(field, secret)
    if each(false, true) { tab.reload() }
    for link in ["Go to the meeting", "Questions and key", "Go to the meeting"] { tab.click(link) }
    expect not shows_secret(tab)
    wait(1m)
    expect not shows_secret(tab)
    for link in ["Close and show results", "Not yet", "Meetings", "Progress", "People"] {
      tab.click(link)
      expect not shows_secret(tab)
    }
  })
}

test "a head who has left the key's screen is told that a save failed, but not what it said" {
  set_time_limit(2m)
  play(() => {
    tab = open_key(Lab(:second_round))
    (button, field, save) =
      each(("Strike Q1", "Reason", "Strike"), ("Edit Q1", "Why it's right", "Save"))
    tab.click(button)
    tab.type(field, secret)
    tab.set_network(:offline)
    tab.click(save)
    tab.back()

    // The key's screen stays for as long as the page is trying to save.
    for _ in 0..60 {
      wait(1s)
      expect tab.is_visible("Go to the meeting") or not shows_secret(tab)
    }

    expect tab.screen().contains("may not have been saved")
    tab.set_network(:ok)
    wait(1m)
    expect tab.is_visible("Who has answered") and not shows_secret(tab)
    expect tab.screen().contains("may not have been saved")
  })
}
