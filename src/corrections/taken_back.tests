// An office gets a correction if a retraction took back what it was shown.
import server/scenarios { Peers }
import ../notices { Notice, translate }
import ../testing/samples { caught_up_on, history_of, march, move, permit_for, register, update }
import ../testing/scenes { FakeOffices, next_notices, report, retract, run_once, with_billing }
import ../testing/stories { after_retracting, billing_from, is_corrected, seen, wrong_move }
import ../testing/world { Rumors, World }

with scenarios, Peers = FakeOffices {}

test "each office that heard of a retracted move gets its own correction" {
  back = Notice {
    household: "h1",
    kind: :arrival,
    is_correction: true,
    since: march(1),
    fields: seen("Weg 1"),
  }

  expect after_retracting(wrong_move(), 5, [], ["Au"]) == back
  expect after_retracting(wrong_move(), 5, [], ["Au", "Berg"]) == Notice { ..back, kind: :change }
  expect after_retracting(wrong_move(), 5, [], ["Berg"])
    == Notice { ..back, kind: :departure, since: none, fields: none }
  expect after_retracting(wrong_move(), 5, [], ["Celle"]) is none
}

test "a move to the wrong town is corrected only where it mattered" {
  right = [move("c3", 5, "Celle")]
  expect after_retracting(wrong_move(), 5, right, ["Au"]) is none
  expect after_retracting(wrong_move(), 5, right, ["Berg"])?.is_correction == true
  expect after_retracting(wrong_move(), 5, right, ["Celle"])?.is_correction == false
}

test "a wrong move back to an earlier address is corrected at both offices" {
  (out, back) = each((1, 1), (3, 3), (3, 5))
  office = permit_for(each(["Au"], ["Berg"]))
  var history =
    history_of([register("c1", 1, "Au"), move("c2", out, "Berg"), move("c3", back, "Au")])
  known = caught_up_on(9, history, office)
  history.retract(2)
  expect translate("h1", history, office, known, march(31))?.is_correction == true
}

test "an office gets a correction just when a retraction took back what it was shown" (
  first: Rumors,
  second: Rumors,
  third: Rumors,
) {
  var world = World.new(max_notices: 2)
  world.step(:set_date(4))
  world.give_all_periods(from: each(none, 1, 3))
  for rumors in [first, second, third] {
    for rumor in rumors { world.report(:h1, rumor.day, rumor.report) }
    world.catch_up()
    for at, rumor in rumors {
      if rumor.is_wrong { world.step(:retract(u8(rumors.size - 1 - at))) }
    }
  }

  world.catch_up()
}

// ## Days of its periods

test "a corrected date is a correction" {
  (from, to) = each(("Berg", "Au"), ("Au", "Berg"), ("Au", "Au"))
  early = [register("c1", 1, from), move("c2", 9, to, "Gasse 2")]
  expect is_corrected(early, [move("c3", each(2, 8, 10, 25), to, "Gasse 2")], billing_from(3))
    == true
  expect is_corrected(early, [move("c3", 9, to, "Gasse 2")], billing_from(3)) is none
  expect is_corrected(early, [move("c3", 11, to, "Gasse 2")], billing_from(11)) is none
}

test "an arrival that's brought forward past another change is a correction" {
  early = [
    register("c1", 1, "Berg"),
    move("c2", 9, "Au"),
    update("c3", each(7, 9), "name", "Maier"),
  ]
  expect is_corrected(early, [move("c4", 5, "Au")], billing_from(3)) == true
}

test "a retracted stay or absence is a correction, even if it was over" {
  (home, away) = each(("Berg", "Au"), ("Au", "Berg"))
  early = [register("c1", 1, home), move("c2", 5, away), move("c3", 6, home)]
  expect is_corrected(early, [], billing_from(5)) == true

  // What was taken back before periods_from doesn't show in the next notice.
  expect is_corrected(early, [move("c4", 9, away)], billing_from(6)) == false
}

test "a retracted move is corrected even if it was sent before periods_from" {
  early = [register("c1", 1, each("Au", "Berg")), move("c2", 5, "Au", "Gasse 2")]
  expect is_corrected(early, [], billing_from(25), today: each(20, 26)) == true
}

test "a retracted stay that had ended is corrected, but only at the office with periods" {
  with_billing(() => {
    report("1", [register("c1", 1, "Berg"), move("c2", 5, "Au"), move("c3", 9, "Berg")])
    expect run_once() == 0
    retract("2", "c2")
    expect next_notices() is [notice]
      and notice == concat([
        `{"household":"h1","kind":"history","correction":true,"periods":[],`,
        `"differs_from":"2027-03-05"}`,
      ])
    expect Peers.berg.heard == ["arrival"]
  })
}
