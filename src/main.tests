// Runs the real main through its ordinary work: dates, hours, backlogs and the commands.
import server/scenarios {
  CommandResult, Peers, checkpoint, day, move_clock, set_peer, wait, write_file,
}
import ./changes { Change }
import ./testing/samples { move, register, update }
import ./testing/scenes {
  FakeOffices, command, configure, report, retract, run_once, start_worker, with_tool,
}

with scenarios, Peers = FakeOffices {}

test "a view needs a known office and a journal" {
  with_tool(() => {
    expect command("view zoo")
      == CommandResult { exit_code: 2, stderr: "distributor: no office is named zoo\n" }
    expect command("view au").exit_code == 1
  })
}

test "a move is held until midnight in Germany, and then reaches each office in its own form" {
  with_tool(() => {
    _ = start_worker()
    report("1", [register("c1", 1, "Au"), move("c2", 2, "Berg")])
    wait(5s)
    expect Peers.au.heard == ["arrival"] and Peers.tax.holdings["h1"]["town"] == "Au"

    move_clock(13h + 59m)
    wait(45s)
    expect Peers.berg.heard.is_empty()
    wait(15s)
    expect Peers.au.heard == ["arrival", "departure"] and Peers.berg.heard == ["arrival"]
    expect Peers.tax.heard == ["arrival"]

    move_clock(day + 8h)
    wait(5s)
    expect Peers.tax.heard == ["arrival", "change"] and Peers.tax.holdings["h1"]["town"] == "Berg"
  })
}

test "a closed office gets its backlog condensed, and never hears of a retracted move" {
  with_tool(() => {
    _ = start_worker()
    report("1", [register("c1", 1, "Au")])
    wait(5s)

    move_clock(3h)
    since = checkpoint()
    report("2", [move("c2", 1, "Berg"), update("c3", 1, "religion", "ev")])
    wait(5s)
    retract("3", "c2")
    report("4", [update("c4", 1, "religion", "ak")])
    wait(5s)
    expect Peers.au.heard == ["arrival", "departure", "correcting arrival"]
    expect Peers.berg.heard == ["arrival", "correcting departure"]
    expect not since.outgoing_calls("POST").any(call => call.peer == "tax")

    move_clock(day * 2 - 3h)
    wait(5s)
    expect Peers.tax.heard == ["arrival", "change"]
    expect Peers.tax.holdings["h1"] == Map.of_pairs([("town", "Au"), ("religion", "ak")])
  })
}

test "a long backlog goes out in deliveries of 500 notices" {
  with_tool(() => {
    report("1", List.filled_by(1001, n => Change {
      ..register("c{n}", 1, "Au"),
      household: "h{n}",
    }))

    expect run_once() == 0
    expect Peers.au.counts == [500, 500, 1] and Peers.au.holdings.size == 1001
  })
}

test "an office that hangs holds up neither the inbox nor the other offices" {
  with_tool(() => {
    set_peer("au", :stall)
    _ = start_worker()
    report("1", [register("c1", 1, "Au")])
    wait(3s)
    report("2", [move("c2", 1, "Berg")])
    wait(3s)
    expect Peers.berg.heard == ["arrival"] and Peers.tax.heard == ["arrival", "change"]
  })
}

test "a second worker refuses to start" {
  with_tool(() => {
    _ = start_worker()
    wait(1s)
    expect run_once() == 1
  })
}

test "the status shows what's held, behind and unacknowledged, while the worker runs" {
  with_tool(() => {
    move_clock(3h)
    set_peer("berg", :down)
    report("1", [register("c1", 1, "Au"), move("c2", 9, "Celle")])
    report("2", [Change { ..register("c3", 1, "Berg"), household: "h2" }])
    write_file("data/inbox/3.json", "nonsense")
    _ = start_worker()
    wait(5s)

    lines = command("status").stdout.lines().map(line => copy line)
    expect lines.size == 5 and lines[0] == "inbox: 0 waiting, 1 refused"
    expect lines[1] == "registry: 2 households, 1 change held for later"
    expect lines[2] == "au: open, 0 behind, holds 1 household"
    expect lines[3].starts_with(
      "berg: open, 1 behind, holds 0 households, delivery 1 unacknowledged since 2027-03-01T12:00"
    )
    expect lines[4] == "tax: closed, 2 behind, holds 0 households"

    configure([])
    expect command("status").stdout
      .contains("berg: not in the config, holds 0 households, delivery 1")
  })
}
