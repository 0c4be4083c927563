// These tests run the real main on a simulated machine.
import server/scenarios { CommandResult, read_file, write_file }
import ./samples { move, register }
import ./scenes { command, config_text, report, retract }

with scenarios

fn with_tool(scene: fn()) {
  scenarios.run(main, autostart: false, files: [("offices.json", config_text())], scene)
}

const at_home = `{"household":"h1","fields":{"street":"Weg 1","name":"Müller"}}`

test "batches are taken in the order of their names, and kept" {
  with_tool(() => {
    retract("2", "c2")
    report("1", [register("c1", 1, "Au"), move("c2", 1, "Berg")])
    write_file("data/inbox/3.part", "\{")
    expect command("run").exit_code == 0

    expect read_file("data/inbox/1.json") is none and read_file("data/inbox/3.part") == "\{"
    expect command("view au") == CommandResult { stdout: "{at_home}\n" }
    expect command("view berg") == CommandResult {}
  })
}

test "a bad batch is set aside whole, with the reason, and doesn't hold up the next" {
  with_tool(() => {
    report("1", [register("c1", 1, "Berg"), register("c1", 1, "Celle")])
    report("2", [register("c1", 1, "Au")])
    _ = command("run")
    expect read_file("data/refused/1/reason.txt") == "another change already has the id c1\n"
    expect command("view au").stdout == "{at_home}\n"

    write_file("data/inbox/1.json", `{"changes": 7}`)
    write_file("data/inbox/folder.json/file", "")
    expect command("run").stderr.contains("refused 1.json")
    expect read_file("data/refused/1/1.json")?.contains("Celle") == true
    expect read_file("data/refused/2/1.json") == `{"changes": 7}`
    expect read_file("data/refused/3/folder.json/file") == ""
  })
}

test "a mistake in the config stops the program" {
  (right, wrong, message) = each(
    (`"name": "berg"`, `"name": "au"`, "two offices are named au"),
    ("http://", "ftp://", "the url of the office au"),
    (`"town": "Au"`, `"town": "Au", "distrikt": "Nord"`, "distrikt"),
    ("12:00", "25:00", "until"),
  )
  with_tool(() => {
    write_file("offices.json", config_text().replace(right, wrong))
    result = command("run")
    expect result.exit_code == 2 and result.stderr.contains(message)
  })
}

test "a view needs a known office and a journal" {
  with_tool(() => {
    expect command("view zoo")
      == CommandResult { exit_code: 2, stderr: "distributor: no office is named zoo\n" }
    expect command("view au").exit_code == 1
  })
}
