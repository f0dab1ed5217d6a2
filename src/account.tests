import test_tabs { css, open_tab }
import server/scenarios { anonymous, becomes_true }
import ./helpers { Lab, click_choice, invited, sign_in_by_form, signed_in }
import ./main { play }
import ./people

test "signing in takes the right password, which its owner can change" with scenarios, test_tabs {
  play(() => {
    _ = invited("ann")
    tab = open_tab("/")
    sign_in_by_form(tab, "ann", "a-wrong-one")
    expect tab.is_visible("Those details don't match an account.")
    sign_in_by_form(tab, "ann", "a-password")
    tab.visit("/account")
    tab.type("Current password", "a-password")
    tab.type("New password", "another-password")
    tab.click("Change password")
    expect tab.is_visible("Your password has been changed.")
  })
}

test "a visitor is told to ask for an invitation, and a request to join is refused"
    with scenarios, test_tabs {
  play(() => {
    tab = open_tab("/")
    expect tab.is_visible("New here? Ask the head of your lab for an invitation.")
    expect tab.texts(css("button, a")) == ["Sign in", "Forgot your password?"]

    // This is written out, so that renaming one of `join`'s parameters fails here.
    fields = `"name": "bo", "email": "bo@example.com", "password": "a-password"`
    code = each("null", `""`, `"123456"`)
    reply = anonymous().post("/_calls/account/join", "\{{fields}, \"code\": {code}}")
    expect reply.status() == 403 and reply.contains("You need an invitation to join.")
    expect anonymous().send(Server.account.sign_in("bo@example.com", "a-password")) fails _
  })
}

test "someone changes their own name, but not to a blank" with scenarios, test_tabs {
  play(() => {
    tab = signed_in("head").open_tab("/account")
    tab.type("Name", " ")
    tab.click("Save name")
    expect tab.is_visible("Enter a name of up to 100 characters.")
    tab.type("Name", "Prof. Onnes")
    tab.click("Save name")
    expect signed_in("head").send(Server.account.me()).name == "Prof. Onnes"
  })
}

test "a student whose session ends signs in again, and is back at their sheet"
    with scenarios, test_tabs {
  play(() => {
    lab = Lab()
    vortices = lab.add_vortices(:first_round)
    tab = lab.cy.open_tab(vortices.address)
    click_choice(tab, 1, "BTwo")
    lab.head.send(Server.people.set_disabled(lab.cy_id, true))
    expect becomes_true(1m, () => tab.is_visible("Your session has ended."))
    expect tab.is_visible("Sign in") and not tab.screen().contains("Q1")

    lab.head.send(Server.people.set_disabled(lab.cy_id, false))
    sign_in_by_form(tab, "cy", "a-password")
    expect tab.address() == vortices.address and tab.is_visible("1 of 3 answers saved")
    expect tab.texts(css(":checked ~ span")) == ["B", "Two"]
  })
}
