// Runs the real main while Au's office has periods.
import server/scenarios { Peers, day, move_clock, power_loss, wait }
import ./testing/configs { usual_offices }
import ./testing/samples { move, register, update }
import ./testing/scenes {
  FakeOffices, configure, held_periods, next_notices, report, retract, run_once, set_periods_from,
  start_worker, status_of, with_billing,
}

with scenarios, Peers = FakeOffices {}

test "a move that's reported after a later update is billed from its own date" {
  with_billing(() => {
    report("1", [register("c1", 1, "Berg"), update("c2", 15, "name", "Maier")])
    expect next_notices().is_empty()

    report("2", [move("c3", 5, "Au"), move("c4", 21, "Berg")])
    expect next_notices() is [notice]
      and notice == concat([
        `{"household":"h1","kind":"arrival","correction":false,"since":"2027-03-15",`,
        `"fields":{"street":"Weg 1","name":"Maier"},"periods":[`,
        `{"from":"2027-03-05","through":"2027-03-14","fields":{"street":"Weg 1","name":"Müller"}},`,
        `{"from":"2027-03-15","fields":{"street":"Weg 1","name":"Maier"}}],`,
        `"differs_from":"2027-03-05"}`,
      ])
  })
}

test "a stay that's over before the office hears of it is history, with no fields" {
  with_billing(() => {
    report("1", [register("c1", 1, "Berg"), move("c2", 5, "Au"), move("c3", 9, "Berg")])
    expect next_notices() is [notice]
      and notice == concat([
        `{"household":"h1","kind":"history","correction":false,"since":"2027-03-09","periods":[`,
        `{"from":"2027-03-05","through":"2027-03-08","fields":{"street":"Weg 1","name":"Müller"}}],`,
        `"differs_from":"2027-03-05"}`,
      ])
    expect status_of("au") == ["au: open, 0 behind, holds 0 households"]
    expect Peers.berg.heard == ["arrival"] and Peers.berg.lists.is_empty()
  })
}

test "a move away and back on one day doesn't show in since" {
  with_billing(() => {
    if each(false, true) { configure(usual_offices()) }
    report("1", [register("c1", 1, "Au"), move("c2", 9, "Berg"), move("c3", 9, "Au")])
    expect next_notices() is [notice] and notice.contains(`"since":"2027-03-01"`)
  })
}

test "periods begin at midnight on periods_from, and a day that only passes is no news" {
  with_billing(() => {
    set_periods_from("2027-03-21")
    _ = start_worker()
    report("1", [register("c1", 1, "Au")])
    for (days, periods) in [(0, ""), (1, "21- Weg 1"), (1, "21- Weg 1"), (-2, "")] {
      move_clock(day * days)
      wait(5s)
      expect held_periods().join("") == periods
    }

    expect Peers.au.heard == ["arrival", "history", "history"]
  })
}

test "a rejected household is offered afresh when just its periods change" {
  with_billing(() => {
    Peers.au.unstorable = ["Bad 1"]
    _ = start_worker()
    report("1", [register("c1", 1, "Au"), move("c2", 5, "Au", "Bad 1"), move("c3", 9, "Au")])
    wait(5s)
    move_clock(day)
    wait(5s)
    expect Peers.au.rejected == [["h1"]]

    report("2", [move("c4", 7, "Au")])
    wait(5s)
    expect status_of("au") == ["au: open, 1 behind, holds 0 households", `au rejected "h1"`]

    retract("3", "c2")
    wait(5s)
    expect Peers.au.rejected == [["h1"], ["h1"], []] and held_periods() == ["02- Weg 1"]
  })
}

test "whatever fails, the office hears of a past absence once" {
  set_time_limit(120s)
  with_billing(() => {
    report("1", [register("c1", 1, "Au")])
    expect run_once() == 0
    report("2", [move("c2", 5, "Celle"), move("c3", 9, "Au")])
    _ = simulate(() => run_once())

    expect run_once() == 0
    power_loss()
    expect run_once() == 0 and Peers.au.heard == ["arrival", "history"]
    expect held_periods() == ["02-04 Weg 1", "09- Weg 1"]
  })
}
