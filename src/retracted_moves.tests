// Runs the real main through stories that end in a notice, and looks at its `correction`.
import server/scenarios { Peers }
import ./changes { Batch, Change }
import ./testing/altdorf { batch, departure, heard_after, registration, set_members, way_back }
import ./testing/samples { deregister_on, move_on, register_on }
import ./testing/scenes { FakeOffices }

with scenarios, Peers = FakeOffices {}

// ## Mends

fn mend(day: Str = "2025-01-01") -> Batch { batch([register_on("r2", day, name: "Meier")], ["r1"]) }

fn with_and_without_periods() -> Str? { each(none, "2026-01-01") }

test "a retracted departure is corrected after a mended name or date" {
  wrong = each(departure("m1"), deregister_on("m1", "2026-09-01"))
  day = each("2025-01-01", "2025-02-01", "2024-12-01")
  story = [batch([registration()]), batch([wrong]), mend(day), batch([], ["m1"])]
  expect heard_after(story, with_and_without_periods())
    == ["arrival", "departure", "correcting arrival"]
}

test "so it is if the mend comes in the same batch" {
  story = [batch([registration()]), batch([departure("m1")]), batch(mend().changes, ["r1", "m1"])]
  expect heard_after(story, with_and_without_periods())
    == ["arrival", "departure", "correcting arrival"]
}

test "a departure's date is corrected after a mend" {
  story = [
    batch([registration()]),
    batch([departure("m1")]),
    mend(each("2025-01-01", "2025-02-01")),
    batch([departure("m2", each("2026-10-01", "2026-08-01"))], ["m1"]),
  ]
  expect heard_after(story, "2026-01-01") == ["arrival", "departure", "correcting history"]
}

test "a retracted return is corrected after a mended street outside the territory" {
  story = [
    batch([registration()]),
    batch([departure("m1")]),
    batch([way_back("m2", "2026-11-01")]),
    batch([move_on("m3", "2026-09-01", "Neustadt", "Am Wall 9")], ["m1"]),
    batch([], ["m2"]),
  ]
  expect heard_after(story, with_and_without_periods())
    == ["arrival", "departure", "arrival", "correcting departure"]
}

test "a retracted departure is corrected even if the registration was wrong in what the office saw" {
  story = [
    batch([registration()]),
    batch([departure("m1")]),
    batch([register_on("r2", "2025-01-01", members: "3")], ["r1"]),
    batch([], ["m1"]),
  ]
  expect heard_after(story) == ["arrival", "departure", "correcting arrival"]
}

test "a late report after a mend is ordinary news" {
  lindenweg = move_on("m1", "2026-09-01", "Altdorf", "Lindenweg 3")
  (held, late) = each(
    (set_members("u1", "2026-12-01", "3"), lindenweg),
    (lindenweg, set_members("u1", "2026-03-01", "3")),
  )
  story = [batch([registration(), held]), mend(each("2025-01-01", "2025-02-01")), batch([late])]
  expect heard_after(story, with_and_without_periods()) == ["arrival", "change"]
}

test "so it is if the replacement came a batch before the retraction" {
  story = [
    batch([registration(), set_members("u1", "2026-12-01", "3")]),
    batch(mend().changes),
    batch([], ["r1"]),
    batch([move_on("m1", "2026-09-01", "Altdorf", "Lindenweg 3")]),
  ]
  expect heard_after(story, with_and_without_periods()) == ["arrival", "change"]
}

test "a date that the office was told isn't mended by reporting another" {
  story = [
    batch([registration(), set_members("u1", "2026-12-01", "3")]),
    batch([set_members("u2", each("2026-11-01", "2026-12-15"), "3")], ["u1"]),
    batch([move_on("m1", "2026-09-01", "Altdorf", "Lindenweg 3")]),
  ]
  expect heard_after(story) == ["arrival", "correcting change"]
}

// ## Periods that begin after the move

fn later_periods() -> Str { each("2026-10-01", "2098-01-01") }

test "an empty list of periods doesn't hide a correction" {
  late: List<Change> = [departure("m2", "2025-03-01"), way_back("m3", "2025-04-01")]
  ending: List<Batch> = each(
    [mend(), batch([], ["m1"])],
    [batch(mend().changes, ["r1", "m1"])],
    [batch([register_on("r2", "2025-01-01", members: "3")], ["r1"]), batch([], ["m1"])],
    [batch(late), batch([], ["m1"])],
    [batch(late, ["m1"])],
  )
  expect heard_after([batch([registration()]), batch([departure("m1")])] + ending, later_periods())
    == ["arrival", "departure", "correcting arrival"]
}

test "a later return is ordinary news if it comes with a date that's mended before the periods" {
  story = [
    batch([registration()]),
    batch([departure("m1")]),
    batch([departure("m2", "2025-03-01"), way_back("m3", "2026-11-01")], ["m1"]),
  ]
  expect heard_after(story, later_periods()) == ["arrival", "departure", "arrival"]
}

test "a return is ordinary news once a mended date has left the periods right" {
  story = [
    batch([registration()]),
    batch([departure("m1")]),
    batch([departure("m2", "2025-03-01")], ["m1"]),
    batch([way_back("m3", "2025-04-01")]),
  ]
  expect heard_after(story, later_periods()) == ["arrival", "departure", "arrival"]
}
