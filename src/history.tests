// The figures here begin from the answers of `Lab.add_played_vortices`.
import test_tabs { css }
import server/scenarios
import ./helpers { Lab, table_rows }
import ./main { play }

with scenarios, test_tabs

const shown = ":is(.headline, li a, li .score, .rise small)"

test "a student's progress adds up the closed meetings, latest first" {
  play(() => {
    lab = Lab()
    _ = lab.add_played_vortices()
    later = lab.add_answered_pinning()
    tab = lab.ann.open_tab("/")
    tab.click("Progress")
    expect tab.texts(css("[aria-label$=presenter] {shown}"))
      == ["+33 percentage points, over 6 answers", "Vortices", "+33", "33% → 67%"]

    later.move_on_to(:closed)
    tab.reload()
    expect tab.texts(css("[aria-label$=presenter] {shown}")).join("; ")
      == "+13 percentage points, over 8 answers; Pinning; −50; 100% → 50%; Vortices; +33; 33% → 67%"
    expect tab.texts(css("[aria-label$=listener] {shown}"))
      == ["+100 percentage points, over 1 answer", "Vortices", "+100", "0% → 100%"]
    shapes: [(Str, Str)] = [
      (".moved", "x1"), (".moved", "x2"), ("circle.before", "cx"), ("circle:last-child", "cx"),
    ]
    expect shapes.map(
      ((shape, name)) => tab.attribute(css("[aria-label$=presenter] li:first-child {shape}"), name)
    ) == ["100%", "50%", "100%", "50%"]
    expect lab.ann.open_tab("/").texts(css(".past a")) == ["Pinning", "Vortices"]
    expect lab.cy.open_tab("/progress").is_visible("Your first talk's result will be here.")
  })
}

test "a head sees every student's totals, and a student doesn't" {
  play(() => {
    lab = Lab()
    _ = lab.add_played_vortices()
    lab.add_answered_pinning().move_on_to(:closed)
    tab = lab.head.open_tab("/")
    tab.click("Progress")
    expect table_rows(tab, within: "[aria-label=Presenters]") == [
      "ann | 3 talks | 8 | 50% | 63% | 3 | 2 | +13",
      "bo | 1 talk | 2 | 50% | 100% | 1 | 0 | +50",
    ]
    expect table_rows(tab, within: "[aria-label=Listeners]") == [
      "ann | 1 meeting | 1 | 0% | 100% | 1 | 0 | +100",
      "bo | 1 meeting | 2 | 50% | 50% | 1 | 1 | 0",
      "cy | 2 meetings | 4 | 50% | 50% | 1 | 1 | 0",
      "di | 1 meeting | 3 | 67% | 100% | 1 | 0 | +33",
    ]
    expect lab.ann.send(Server.history.of_lab()) fails e and e.kind is :forbidden
  })
}
