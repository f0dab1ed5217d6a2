// What holds for all three marks. Each has its own tests, in attendance.tests, not_given.tests and
// strikes.tests.
import server/scenarios
import ./helpers { Lab, scores, signed_in, unmarked }
import ./main { play }
import ./results

with scenarios

test "marks that are set and taken back before closing leave the figures as with none" {
  play(() => {
    vortices = Lab().add_answered_vortices()
    if each(false, true) {
      for is_set in [true, false] {
        vortices.mark_missed("di", ["Theory", "Method"], is_missed: is_set)
        vortices.set_given("Theory", not is_set)
        vortices.strike(3, if is_set { "Ambiguous" } else { none })
      }
    }

    vortices.move_on_to(:closed)
    expect scores(vortices) == unmarked
    expect signed_in("di").send(Server.results.mine(vortices.id)).corrected == 0
  })
}
