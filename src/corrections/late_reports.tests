// A late report is ordinary news. It only spares a correction if it makes the told change true
// after all.
import server/scenarios { Peers }
import ../changes { Batch, Change }
import ../notices { translate }
import ../testing/altdorf { batch, departure, heard_after, registration, set_members, way_back }
import ../testing/model { Place }
import ../testing/samples {
  caught_up_on, history_of, march, move, move_on, permit_for, register, update,
}
import ../testing/scenes { FakeOffices }
import ../testing/stories { billing_from, is_corrected }
import ../testing/world { Rumor, Rumors, World }

with scenarios, Peers = FakeOffices {}

test "a change that's reported late isn't a correction" {
  var history = history_of([register("c1", 1, "Au")])
  known = caught_up_on(20, history, permit_for(["Au"]))
  _ = history.add(move("c2", 5, "Berg"))
  expect translate("h1", history, permit_for(["Au"]), known, march(31))?.is_correction == false
}

test "a late report is ordinary news, also beside a retraction that changed no day" {
  early = [register("c1", 1, "Au"), move("c2", 9, "Berg")]
  later = [move("c3", 9, "Celle"), update("c4", 5, "name", "Maier")]
  expect is_corrected(early, later, billing_from(3)) == false
}

// The office takes h1's arrival, and then `wrong`. That's retracted after `late`, in the same batch
// or the next.
fn heard_after_late(wrong: Change, late: [Change]) -> List<Text> {
  told: List<Batch> = [batch([registration()]), batch([wrong])]
  if each(false, true) { return heard_after(told + [batch(late, [wrong.id])]) }
  heard_after(told + [batch(late), batch([], [wrong.id])])
}

test "an earlier month away doesn't make a retracted departure true" {
  late = [move_on("m2", "2025-03-01", "Burgthann", "Ring 1"), way_back("m3", "2025-04-01")]
  expect heard_after_late(departure("m1"), late) == ["arrival", "departure", "correcting arrival"]
}

test "an earlier month with the same value doesn't make a retracted update true" {
  late = [set_members("u2", "2025-03-01", "3"), set_members("u3", "2025-04-01", "2")]
  expect heard_after_late(set_members("u1", "2026-09-01", "3"), late)
    == ["arrival", "change", "correcting change"]
}

test "an absence makes it true if it includes the date that the office was told, or begins later" {
  (out, back, arrival) = each(
    ("2026-08-01", "2026-09-01", "correcting arrival"),
    ("2026-08-01", "2026-09-02", "arrival"),
    ("2026-09-01", "2026-09-02", "arrival"),
    ("2026-10-01", "2026-11-01", "arrival"),
  )
  expect heard_after([
    batch([registration()]),
    batch([departure("m1")]),
    batch([departure("m2", out), way_back("m3", back)], ["m1"]),
  ]) == ["arrival", "departure", arrival]
}

test "no late report or mend hides a correction" (
  known: Rumors,
  wrong: Rumor,
  late: Rumors,
  home: Place?,
) {
  var world = World.new(max_notices: 2)
  world.step(:set_date(4))
  world.give_all_periods(from: each(none, 1, 4))
  for rumor in known { world.report(:h1, rumor.day, rumor.report) }
  world.report(:h1, wrong.day, wrong.report)
  world.catch_up()

  at = world.model.reports.size - 1
  if home is some(place) {
    world.retract(0)
    world.report(:h1, 1, :register(place))
  }

  // The same was so for a while, from an earlier day.
  if each(none, 1, 2) is some(day) { world.report(:h1, day, wrong.report) }
  for rumor in late { world.report(:h1, rumor.day, rumor.report) }
  world.retract(at)
  world.catch_up()
}
