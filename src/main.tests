// These tests run the real main on a simulated machine.
import server/scenarios {
  CommandResult, Peers, checkpoint, day, move_clock, read_file, set_peer, wait, write_file,
}
import ./changes { Change }
import ./testing/configs { OfficeConfig, au_office, towns, usual_offices }
import ./testing/samples { move, register, update }
import ./testing/scenes {
  FakeOffices, command, configure, edit_office, report, retract, run_once, start_worker, with_tool,
}

with scenarios, Peers = FakeOffices {}

const at_home = `{"household":"h1","fields":{"street":"Weg 1","name":"Müller"}}`

test "batches are taken in the order of their names, and kept" {
  with_tool(() => {
    retract("2", "c2")
    report("1", [register("c1", 1, "Au"), move("c2", 1, "Berg")])
    write_file("data/inbox/3.part", "\{")
    expect run_once() == 0

    expect read_file("data/inbox/1.json") is none and read_file("data/inbox/3.part") == "\{"
    expect command("view au") == CommandResult { stdout: "{at_home}\n" }
    expect command("view berg") == CommandResult {}
  })
}

test "a bad batch is set aside whole, with the reason, and doesn't hold up the next" {
  with_tool(() => {
    report("1", [register("c1", 1, "Berg"), register("c1", 1, "Celle")])
    report("2", [register("c1", 1, "Au")])
    _ = command("run --once")
    expect read_file("data/refused/1/reason.txt") == "another change already has the id c1\n"
    expect command("view au").stdout == "{at_home}\n"

    write_file("data/inbox/1.json", `{"changes": 7}`)
    write_file("data/inbox/folder.json/file", "")
    expect command("run --once").stderr.contains("refused 1.json")
    expect read_file("data/refused/1/1.json")?.contains("Celle") == true
    expect read_file("data/refused/2/1.json") == `{"changes": 7}`
    expect read_file("data/refused/3/folder.json/file") == ""
  })
}

test "the log doesn't show a field's value, even one that gets its batch refused" {
  batch = concat([
    `{"changes": [{"id": "c1", "household": "h1", "date": "2027-03-01", "type": "register", `,
    `"address": {"town": "Au", "postcode": "1", "street": "Geheim"}, "details": {"name": "Geheim"}}]}`,
  ])
  (right, wrong) = each(
    (`"name": "Geheim"`, `"name": ["Geheim"]`),
    (`"name": "Geheim"`, `"name": Geheim`),
    (`"name": "Geheim"`, `"name": "Geheim", "name": "Geheim"`),
    (`"name": "Geheim"`, `"town": "Geheim"`),
    (`"street": "Geheim"`, `"strasse": "Geheim"`),
    (`{"name": "Geheim"}`, `"Geheim"`),
    (`"register"`, `"update"`),
    (`Geheim"}}]}`, "Geheim"),
  )
  with_tool(() => {
    write_file("data/inbox/1.json", batch.replace(right, wrong))
    write_file("data/inbox/2.json", batch)
    log = command("run --once").stderr
    expect log.contains("refused 1.json") and log.contains("took 2.json")
    expect not log.contains("Geheim")
  })
}

test "a view needs a known office and a journal" {
  with_tool(() => {
    expect command("view zoo")
      == CommandResult { exit_code: 2, stderr: "distributor: no office is named zoo\n" }
    expect command("view au").exit_code == 1
  })
}

test "a move is held until midnight in Germany, and then reaches each office in its own form" {
  with_tool(() => {
    _ = start_worker()
    report("1", [register("c1", 1, "Au"), move("c2", 2, "Berg")])
    wait(5s)
    expect Peers.au.heard == ["arrival"] and Peers.tax.holdings["h1"]["town"] == "Au"

    move_clock(13h + 59m)
    wait(45s)
    expect Peers.berg.heard.is_empty()
    wait(15s)
    expect Peers.au.heard == ["arrival", "departure"] and Peers.berg.heard == ["arrival"]
    expect Peers.tax.heard == ["arrival"]

    move_clock(day + 8h)
    wait(5s)
    expect Peers.tax.heard == ["arrival", "change"] and Peers.tax.holdings["h1"]["town"] == "Berg"
  })
}

test "a closed office gets its backlog condensed, and never hears of a retracted move" {
  with_tool(() => {
    _ = start_worker()
    report("1", [register("c1", 1, "Au")])
    wait(5s)

    move_clock(3h)
    since = checkpoint()
    report("2", [move("c2", 1, "Berg"), update("c3", 1, "religion", "ev")])
    wait(5s)
    retract("3", "c2")
    report("4", [update("c4", 1, "religion", "ak")])
    wait(5s)
    expect Peers.au.heard == ["arrival", "departure", "correcting arrival"]
    expect Peers.berg.heard == ["arrival", "correcting departure"]
    expect not since.outgoing_calls("POST").any(call => call.peer == "tax")

    move_clock(day * 2 - 3h)
    wait(5s)
    expect Peers.tax.heard == ["arrival", "change"]
    expect Peers.tax.holdings["h1"] == Map.of_pairs([("town", "Au"), ("religion", "ak")])
  })
}

test "an office that's taken out of the config is told nothing, and carries on when it's back" {
  with_tool(() => {
    report("1", [register("c1", 1, "Au")])
    expect run_once() == 0

    configure([])
    report("2", [move("c2", 1, "Berg")])
    expect run_once() == 0
    expect Peers.au.heard == ["arrival"] and Peers.berg.heard.is_empty()

    configure(usual_offices())
    expect run_once() == 0
    expect Peers.au.heard == ["arrival", "departure"] and Peers.berg.heard == ["arrival"]
  })
}

test "after the territory grows, only a move that the office could see needs a correction" {
  (wrong, arrival) = each((["c3"], "arrival"), (["c2", "c3"], "correcting arrival"))
  with_tool(() => {
    report("1", [register("c1", 1, "Au")])
    expect run_once() == 0

    // The receipt is lost, so the departure is only settled under the new permit.
    set_peer("au", each(:ok, :late(1s)))
    report("2", [move("c2", 1, "Berg", "y"), move("c3", 1, "Berg", "z")])
    _ = command("run --once")
    wait(5s)
    set_peer("au", :ok)

    for id in wrong { retract(id, id) }
    edit_office(OfficeConfig { ..au_office(), territory: towns(["Au", "Berg"]) })
    expect run_once() == 0
    expect Peers.au.heard == ["arrival", "departure", arrival]
    expect Peers.au.holdings["h1"]["street"] == if wrong.size == 1 { "y" } else { "Weg 1" }
  })
}

test "a long backlog goes out in deliveries of 500 notices" {
  with_tool(() => {
    report("1", List.filled_by(1001, n => Change {
      ..register("c{n}", 1, "Au"),
      household: "h{n}",
    }))

    expect run_once() == 0
    expect Peers.au.counts == [500, 500, 1] and Peers.au.holdings.size == 1001
  })
}

test "an office that hangs holds up neither the inbox nor the other offices" {
  with_tool(() => {
    set_peer("au", :stall)
    _ = start_worker()
    report("1", [register("c1", 1, "Au")])
    wait(3s)
    report("2", [move("c2", 1, "Berg")])
    wait(3s)
    expect Peers.berg.heard == ["arrival"] and Peers.tax.heard == ["arrival", "change"]
  })
}

test "a second worker refuses to start" {
  with_tool(() => {
    _ = start_worker()
    wait(1s)
    expect run_once() == 1
  })
}

test "the status shows what's held, behind and unacknowledged, while the worker runs" {
  with_tool(() => {
    move_clock(3h)
    set_peer("berg", :down)
    report("1", [register("c1", 1, "Au"), move("c2", 9, "Celle")])
    report("2", [Change { ..register("c3", 1, "Berg"), household: "h2" }])
    write_file("data/inbox/3.json", "nonsense")
    _ = start_worker()
    wait(5s)

    lines = command("status").stdout.lines().map(line => copy line)
    expect lines.size == 5 and lines[0] == "inbox: 0 waiting, 1 refused"
    expect lines[1] == "registry: 2 households, 1 change held for later"
    expect lines[2] == "au: open, 0 behind, holds 1 household"
    expect lines[3].starts_with(
      "berg: open, 1 behind, holds 0 households, delivery 1 unacknowledged since 2027-03-01T12:00"
    )
    expect lines[4] == "tax: closed, 2 behind, holds 0 households"

    configure([])
    expect command("status").stdout
      .contains("berg: not in the config, holds 0 households, delivery 1")
  })
}
