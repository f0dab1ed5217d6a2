// The figures here are worked out from the answers of `Lab.add_played_vortices`.
import test_tabs { css }
import server/scenarios
import ./helpers { Lab, table_rows, tally_card }
import ./main { play }

with scenarios, test_tabs

test "a head sees the whole room's result, and then each presenter's and listener's" {
  play(() => {
    lab = Lab()
    vortices = lab.add_played_vortices()
    tab = lab.head.open_tab(vortices.address)
    expect tally_card(tab) == "+38, 3 of 8 right, 6 of 8 right, 4, 1, 2, 1"
    expect tab.texts(css(".advice strong")) == ["Q2"] and tab.count(css("main .named")) == 0

    tab.click("Presenters")
    expect table_rows(tab) == [
      "bo | Method | 2 | 50% | 100% | 1 | 0 | +50",
      "ann | Theory | 6 | 33% | 67% | 3 | 1 | +33",
    ]
    expect tab.texts(css(".tally .score")) == ["+33", "+50"]

    tab.click("Listeners")
    expect table_rows(tab) == [
      "ann | 1 | 0% | 100% | 1 | 0 | +100",
      "bo | 2 | 50% | 50% | 1 | 1 | 0",
      "cy | 2 | 0% | 50% | 1 | 0 | +50",
      "di | 3 | 67% | 100% | 1 | 0 | +33",
      "early | 0 | – | – | 0 | 0 | –",
      "late | 0 | – | – | 0 | 0 | –",
    ]
  })
}

test "the overview is only for a head, once the meeting has closed, and may be empty" {
  play(() => {
    lab = Lab()
    vortices = lab.add_vortices(:second_round)
    expect lab.head.send(Server.overview.of_meeting(vortices.id)) fails e and e.kind is :forbidden
    vortices.move_on_to(:closed)
    expect lab.ann.send(Server.overview.of_meeting(vortices.id)) fails e and e.kind is :forbidden
    expect lab.head.open_tab(vortices.address).screen().contains("There are no results")
  })
}
