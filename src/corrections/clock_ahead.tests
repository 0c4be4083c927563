// What was sent while the clock was ahead is corrected once it goes back.
import server/scenarios { Peers, day, move_clock, wait }
import ../notices { translate }
import ../testing/samples { caught_up_on, history_of, march, move, permit_for, register }
import ../testing/scenes { FakeOffices, report, start_worker, with_tool }
import ../testing/stories { billing_from }
import ../testing/world { World }

with scenarios, Peers = FakeOffices {}

test "what was sent while the clock was ahead is corrected" {
  history = history_of([register("c1", 1, "Au"), move("c2", 20, "Berg")])
  known = caught_up_on(31, history, permit_for(["Berg"]))
  notice = translate("h1", history, permit_for(["Berg"]), known, march(2))
  expect notice?.kind == :departure and notice?.is_correction == true
}

test "a move that was sent while the clock was ahead is corrected, and sent again on its date" {
  with_tool(() => {
    _ = start_worker()
    report("1", [register("c1", 1, "Au"), move("c2", 2, "Berg")])
    wait(5s)
    for jump in [day, -day, day] {
      move_clock(jump)
      wait(5s)
    }

    expect Peers.au.heard == ["arrival", "departure", "correcting arrival", "departure"]
    expect Peers.berg.heard == ["arrival", "correcting departure", "arrival"]
  })
}

test "a departure that was sent too early is corrected, also beside a late report" {
  var world = World.new(max_notices: 2)
  world.catch_up()
  world.step(:set_date(4))
  world.report(:h1, 2, :deregister)
  world.report(:h1, 3, :register(:berg))
  world.report(:h1, 4, :deregister)
  world.catch_up()

  world.report(:h1, 2, :register(:berg))
  world.step(:set_date(2))
  world.dispatch(:tax)
  expect world.distributor.outstanding("tax")?.items[0].notice.is_correction == true
}

test "an absence that was sent while the clock was ahead is withdrawn as ordinary news" {
  history = history_of([register("c1", 1, "Au"), move("c2", 20, "Berg"), move("c3", 25, "Au")])
  known = caught_up_on(31, history, billing_from(1))
  notice = translate("h1", history, billing_from(1), known, march(2)) else panic("the list differs")
  expect notice.kind is :history and not notice.is_correction and notice.differs_from is none
}
