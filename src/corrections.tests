// Correcting the key, and what results then say of it. Strikes after closing are in strikes.tests.
import test_tabs { BrowserTab, css }
import server/scenarios { becomes_true, kill, start }
import ../share/question { Solution }
import ./helpers { Lab, entry_of, sent_to, tally_card }
import ./main { play }
import ./questions { Entry }

with scenarios, test_tabs

test "results follow a correction to the key" {
  play(() => {
    lab = Lab()
    vortices = lab.add_played_vortices()
    (office, desk) =
      (lab.head.open_tab("{vortices.address}/edit"), lab.cy.open_tab(vortices.address))
    office.click("Edit Q2")
    office.click("C is right")
    office.click("Save")
    expect becomes_true(
      15s,
      () => tally_card(desk) == "+100, 0 of 2 right, 2 of 2 right, 2, 0, 0, 0",
    )
  })
}

// ## Being told of a correction

const one_corrected =
  "1 question was corrected after closing. These results follow the corrected key."

const was_a = "Corrected after closing At closing, the right answer was A, “One”."
const was_c = "Corrected after closing At closing, the right answer was C, “Three”."

// The notice at the top, and then each question's label.
fn corrections_shown(tab: BrowserTab) -> List<Text> { tab.texts(css("main > .alert, .correction")) }

test "everyone is told what was right at closing, until the key is changed back" {
  play(() => {
    lab = Lab()
    vortices = lab.add_vortices(:first_round)
    for student in [copy lab.bo, copy lab.cy] { vortices.answer(student, :first, "2--") }
    vortices.move_on_to(:second_round)
    for student in [copy lab.bo, copy lab.cy] { vortices.answer(student, :second, "1--") }
    vortices.move_on_to(:closed)

    scores: [(Int, Str)] = [(1, "+100"), (2, "−100"), (3, "0"), (1, "+100"), (2, "−100")]
    for (right, score) in scores {
      vortices.change_question(1, entry_of("Q1", right))
      once: List<Text> = if right == 1 { [] } else { [one_corrected, was_a] }

      // A talk's report has the question in its advice too.
      twice: List<Text> = if right == 1 { [] } else { [one_corrected, was_a, was_a] }
      (ann, bo) = (lab.ann.open_tab(vortices.address), lab.bo.open_tab(vortices.address))
      (cy, head) = (lab.cy.open_tab(vortices.address), lab.head.open_tab(vortices.address))
      expect ann.texts(css(".tally .score")) == [score] and corrections_shown(ann) == twice
      bo.click("As a listener")
      expect corrections_shown(bo) == once
        and corrections_shown(cy) == once
        and corrections_shown(head) == once
      head.click("Presenters")
      expect corrections_shown(head) == twice
      head.click("Listeners")
      expect head.is_visible(one_corrected) == (right != 1)
      for tab in [ann, bo, cy, head] { tab.close() }
    }
  })
}

// Closing saves nothing that it didn't before corrections were recorded, so this is an older
// meeting too.
test "each corrected question has its own label, which outlasts a restart" {
  play(() => {
    lab = Lab()
    vortices = lab.add_vortices(:closed)
    tab = lab.cy.open_tab(vortices.address)
    expect corrections_shown(tab).is_empty()
    vortices.change_question(1, entry_of("Q1", 2))
    expect becomes_true(15s, () => corrections_shown(tab) == [one_corrected, was_a])
    vortices.change_question(3, entry_of("Q3", 2))
    kill()
    start([])
    tab.reload()
    expect corrections_shown(tab)
      == [one_corrected.replace("1 question was", "2 questions were"), was_a, was_c]
    expect tab.texts(css(".question:has(.correction) .prompt")) == ["Q1", "Q3"]
  })
}

test "a correction before closing leaves no label, and nor does a new explanation" {
  play(() => {
    lab = Lab()
    vortices = lab.add_vortices(:second_round)
    (before, entry) = (sent_to(vortices, [copy lab.cy]), entry_of("Q1", 2))
    vortices.change_question(1, entry)
    expect sent_to(vortices, [copy lab.cy]) == before

    vortices.move_on_to(:closed)
    tab = lab.cy.open_tab(vortices.address)
    expect corrections_shown(tab).is_empty()
    solution = Solution { choice_id: 2, explanation: "See figure 3." }
    vortices.change_question(1, Entry { ..entry, solution })
    tab.reload()
    expect tab.is_visible("See figure 3.") and corrections_shown(tab).is_empty()
  })
}

test "both Progress screens say which meetings were corrected, until they're changed back" {
  play(() => {
    lab = Lab()
    vortices = lab.add_played_vortices()
    lab.add_answered_pinning().move_on_to(:closed)
    vortices.change_question(2, entry_of("Q2", 3))
    (desk, office) = (lab.ann.open_tab("/progress"), lab.head.open_tab("/lab"))
    for side in ["presenter", "listener"] {
      expect desk.texts(css("[aria-label$={side}] li:has(.warning) :is(a, .warning)"))
        == ["Vortices", "1 question was corrected after closing"]
    }

    expect office.texts(css(".alert p")) == [
      "These totals follow the corrected keys.",
      "Vortices: 1 question was corrected after closing.",
    ]

    vortices.change_question(2, entry_of("Q2", 2))
    for tab in [desk, office] {
      tab.reload()
      expect not tab.screen().contains("corrected")
    }
  })
}
