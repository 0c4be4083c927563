// Runs the real main to see which batches it takes, and in which order.
import json
import server/scenarios { CommandResult, Peers, read_file, write_file }
import ./changes { Batch, Change }
import ./testing/configs { OfficeConfig, closed_office }
import ./testing/samples { about, deregister_on, move, move_on, register, register_on, update_on }
import ./testing/scenes {
  FakeOffices, catch_up, command, prints, report, retract, run_once, with_offices, with_tool,
}

with scenarios, Peers = FakeOffices {}

const at_home = `{"household":"h1","fields":{"street":"Weg 1","name":"Müller"}}`

test "batches are taken in the order of their names, and kept" {
  with_tool(() => {
    retract("2", "c2")
    report("1", [register("c1", 1, "Au"), move("c2", 1, "Berg")])
    write_file("data/inbox/3.part", "\{")
    expect run_once() == 0

    expect read_file("data/inbox/1.json") is none and read_file("data/inbox/3.part") == "\{"
    expect command("view au") == CommandResult { stdout: "{at_home}\n" }
    expect command("view berg") == CommandResult {}
  })
}

test "a bad batch is set aside whole, with the reason, and doesn't hold up the next" {
  with_tool(() => {
    report("1", [register("c1", 1, "Berg"), register("c1", 1, "Celle")])
    report("2", [register("c1", 1, "Au")])
    _ = command("run --once")
    expect read_file("data/refused/1/reason.txt") == "another change already has the id c1\n"
    expect command("view au").stdout == "{at_home}\n"

    write_file("data/inbox/1.json", `{"changes": 7}`)
    write_file("data/inbox/folder.json/file", "")
    expect command("run --once").stderr.contains("refused 1.json")
    expect read_file("data/refused/1/1.json")?.contains("Celle") == true
    expect read_file("data/refused/2/1.json") == `{"changes": 7}`
    expect read_file("data/refused/3/folder.json/file") == ""
  })
}

test "the log doesn't show a field's value, even one that gets its batch refused" {
  batch = concat([
    `{"changes": [{"id": "c1", "household": "h1", "date": "2027-03-01", "type": "register", `,
    `"address": {"town": "Au", "postcode": "1", "street": "Geheim"}, "details": {"name": "Geheim"}}]}`,
  ])
  (right, wrong) = each(
    (`"name": "Geheim"`, `"name": ["Geheim"]`),
    (`"name": "Geheim"`, `"name": Geheim`),
    (`"name": "Geheim"`, `"name": "Geheim", "name": "Geheim"`),
    (`"name": "Geheim"`, `"town": "Geheim"`),
    (`"street": "Geheim"`, `"strasse": "Geheim"`),
    (`{"name": "Geheim"}`, `"Geheim"`),
    (`"register"`, `"update"`),
    (`Geheim"}}]}`, "Geheim"),
  )
  with_tool(() => {
    write_file("data/inbox/1.json", batch.replace(right, wrong))
    write_file("data/inbox/2.json", batch)
    log = command("run --once").stderr
    expect log.contains("refused 1.json") and log.contains("took 2.json")
    expect not log.contains("Geheim")
  })
}

fn waste_and_census() -> List<OfficeConfig> {
  [closed_office("waste"), OfficeConfig { ..closed_office("census"), fields: [] }]
}

fn report_with_slips() {
  // h2 moves before it's registered, h3 to a misspelled town, and h4 is updated while it's away.
  h2 = about("h2", [
    register_on("r2", "2025-01-01", street: "Markt 1", members: "1"),
    move_on("m2", "2024-09-01", "Altdorf", "Lindenweg 3"),
    update_on("u2", "2026-01-01", "members", none),
  ])
  h3 = about("h3", [
    register_on("r3", "2025-01-01", street: "Markt 2", members: "4"),
    move_on("m3", "2026-01-01", "Altdorf ", "Markt 2"),
  ])
  h4 = about("h4", [
    register_on("r4", "2025-01-01", street: "Markt 3", members: "5"),
    deregister_on("d4", "2025-06-01"),
    update_on("u4", "2025-07-01", "members", "6"),
    without_details(register_on("s4", "2026-01-01", street: "Markt 4")),
  ])
  report("1", [register_on("r1", "2025-01-01")] + h2 + h3 + h4)

  // This reuses an id, so its retraction doesn't count.
  report("2", [register_on("r1", "2025-01-01", street: "Am Bach 3")], retractions: ["r2"])

  // 10.json comes before 9.json, and the last two aren't named like batches.
  report("9", [update_on("u9", "2026-03-01", "members", "9")])
  report("10", [update_on("u10", "2026-03-01", "members", "10")])
  report(".3", [deregister_on("d1", "2026-06-01")])
  unfinished = Batch { changes: about("h2", [deregister_on("d2", "2026-06-01")]) }
  write_file("data/inbox/4.part", json.encode(unfinished))
}

fn without_details(take change: Change) -> Change {
  if edit change.effect.value is :register(household) { household.details.clear() }
  change
}

test "names of batches and towns go by their exact text, and a refused batch counts for nothing" {
  with_offices(waste_and_census(), () => {
    expect command("status") is CommandResult { exit_code: 1, stdout: "", .. }

    report_with_slips()
    result = command("run --once")
    expect result.exit_code == 0 and result.stdout == "" and result.stderr.contains("refused")
    prints("view waste", [
      `{"household":"h1","fields":{"street":"Am Bach 2","members":"9"}}`,
      `{"household":"h2","fields":{"street":"Markt 1"}}`,
      `{"household":"h4","fields":{"street":"Markt 4"}}`,
    ])
    prints("view census", [
      `{"household":"h1","fields":{}}`,
      `{"household":"h2","fields":{}}`,
      `{"household":"h4","fields":{}}`,
    ])
    prints("status", [
      "inbox: 0 waiting, 1 refused",
      "registry: 4 households, 0 changes held for later",
      "waste: closed, 3 behind, holds 0 households",
      "census: closed, 3 behind, holds 0 households",
    ])
    expect command("view zoo")
      == CommandResult { exit_code: 2, stderr: "distributor: no office is named zoo\n" }
  })
}

test "a replacement applies after the other changes of its date" {
  with_offices(waste_and_census(), () => {
    report("1", [register_on("r1", "2025-01-01"), update_on("u1", "2025-01-01", "members", "3")])
    report("2", [register_on("r2", "2025-01-01", name: "Meier")], retractions: ["r1"])
    catch_up()
    prints("view waste", [`{"household":"h1","fields":{"street":"Am Bach 2","members":"2"}}`])
  })
}
