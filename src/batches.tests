// Runs the real main to see which batches it takes, and in which order.
import server/scenarios { CommandResult, Peers, read_file, write_file }
import ./testing/samples { move, register }
import ./testing/scenes { FakeOffices, command, report, retract, run_once, with_tool }

with scenarios, Peers = FakeOffices {}

const at_home = `{"household":"h1","fields":{"street":"Weg 1","name":"Müller"}}`

test "batches are taken in the order of their names, and kept" {
  with_tool(() => {
    retract("2", "c2")
    report("1", [register("c1", 1, "Au"), move("c2", 1, "Berg")])
    write_file("data/inbox/3.part", "\{")
    expect run_once() == 0

    expect read_file("data/inbox/1.json") is none and read_file("data/inbox/3.part") == "\{"
    expect command("view au") == CommandResult { stdout: "{at_home}\n" }
    expect command("view berg") == CommandResult {}
  })
}

test "a bad batch is set aside whole, with the reason, and doesn't hold up the next" {
  with_tool(() => {
    report("1", [register("c1", 1, "Berg"), register("c1", 1, "Celle")])
    report("2", [register("c1", 1, "Au")])
    _ = command("run --once")
    expect read_file("data/refused/1/reason.txt") == "another change already has the id c1\n"
    expect command("view au").stdout == "{at_home}\n"

    write_file("data/inbox/1.json", `{"changes": 7}`)
    write_file("data/inbox/folder.json/file", "")
    expect command("run --once").stderr.contains("refused 1.json")
    expect read_file("data/refused/1/1.json")?.contains("Celle") == true
    expect read_file("data/refused/2/1.json") == `{"changes": 7}`
    expect read_file("data/refused/3/folder.json/file") == ""
  })
}

test "the log doesn't show a field's value, even one that gets its batch refused" {
  batch = concat([
    `{"changes": [{"id": "c1", "household": "h1", "date": "2027-03-01", "type": "register", `,
    `"address": {"town": "Au", "postcode": "1", "street": "Geheim"}, "details": {"name": "Geheim"}}]}`,
  ])
  (right, wrong) = each(
    (`"name": "Geheim"`, `"name": ["Geheim"]`),
    (`"name": "Geheim"`, `"name": Geheim`),
    (`"name": "Geheim"`, `"name": "Geheim", "name": "Geheim"`),
    (`"name": "Geheim"`, `"town": "Geheim"`),
    (`"street": "Geheim"`, `"strasse": "Geheim"`),
    (`{"name": "Geheim"}`, `"Geheim"`),
    (`"register"`, `"update"`),
    (`Geheim"}}]}`, "Geheim"),
  )
  with_tool(() => {
    write_file("data/inbox/1.json", batch.replace(right, wrong))
    write_file("data/inbox/2.json", batch)
    log = command("run --once").stderr
    expect log.contains("refused 1.json") and log.contains("took 2.json")
    expect not log.contains("Geheim")
  })
}
