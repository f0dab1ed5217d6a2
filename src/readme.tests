// Follows the example in README.md, step by step, so change the two together.
import test_tabs { BrowserTab, css, open_tab }
import server/scenarios { Checkpoint, becomes_true, checkpoint }
import ./helpers { id_of, mailed_code, sign_in_by_form, signed_in, tally_card }
import ./main { play }

with scenarios, test_tabs

fn fill_in(tab: BrowserTab, fields: [(Str, Str)]) {
  for (field, text) in fields { tab.type(field, text) }
}

fn move_on(tab: BrowserTab, button: Str) {
  tab.click(button)
  tab.click("Yes, go on")
}

fn accept_invitation(name: Str, since: Checkpoint) -> BrowserTab {
  tab = open_tab("/reset#{mailed_code(name, since)}", browser: "private")
  tab.type("Password", "a-password")
  tab.click("Set password")
  tab.click("Sign in with it")
  sign_in_by_form(tab, name, "a-password")
  tab
}

test "the example in README.md ends with +100 for Ann" {
  play(() => {
    (head, since) = (open_tab("/"), checkpoint())
    sign_in_by_form(head, "head", "a-password")
    head.click("People")
    for (name, email) in [("Ann", "ann@example.com"), ("Bo", "bo@example.com")] {
      head.click("Invite someone")
      fill_in(head, [("Their name", name), ("Their email", email)])
      head.click("Send invitation")
    }

    head.click("Meetings")
    head.click("New meeting")
    fill_in(head, [("Paper's title", "Vortices"), ("Day", "2027-03-04"), ("Time", "16:00")])
    head.click("Start the draft")
    head.click("Add a part")
    head.type("Part's title", "Theory")
    head.type("Presenter", id_of(signed_in("head"), "ann"))
    head.click("Add part")
    head.click("Add a question on Theory")
    head.type("Question", "How much flux does a vortex carry?")
    fill_in(head, [("Choice A", "h/e"), ("Choice B", "h/2e"), ("Choice C", "2h/e")])
    head.click("B is right")
    head.click("Add question")
    move_on(head, "Publish")
    head.click("Go to the meeting")

    bo = accept_invitation("bo", since)
    bo.click("Answer the questions")
    bo.click(css("label", text: "Ah/e"))
    move_on(head, "Open the meeting")
    move_on(head, "Start the second round")
    expect becomes_true(15s, () => bo.is_visible("Answer again"))
    bo.click(css("label", text: "Bh/2e"))
    move_on(head, "Close and show results")

    bo.close()
    ann = accept_invitation("ann", since)
    ann.click("Vortices")
    expect ann.is_visible("Your result as a presenter")
    expect tally_card(ann) == "+100, 0 of 1 right, 1 of 1 right, 1, 0, 0, 0"
  })
}
