// Runs the real main on a data folder that's put back to an older copy.
import server/scenarios { Peers, read_file_bytes, write_file }
import ./main
import ./samples { move, newcomer, register }
import ./scenes { FakeOffices, command, config_text, report, status_of }

with scenarios, Peers = FakeOffices {}

fn with_tool(scene: fn()) {
  scenarios.run(main.main, autostart: false, files: [("offices.json", config_text())], scene)
}

fn run_once() -> Int { command("run --once").exit_code }

// The contents of the journal's two files.
data Backup { files: List<List<u8>> }

fn back_up() -> Backup {
  files =
    List.filled_by(2, n => read_file_bytes("data/journal/events.{n}") else panic("it has run"))
  Backup { files }
}

fn Backup.restore(self) {
  for n, contents in @files { write_file("data/journal/events.{n}", contents) }
}

test "after a restore, an office is out of step until a right receipt comes" {
  with_tool(() => {
    report("1", [register("c1", 1, "Au")])
    expect run_once() == 0
    backup = back_up()
    report("2", [move("c2", 1, "Au", "Gasse 2")])
    expect run_once() == 0

    backup.restore()
    report("3", [newcomer("h2", "Au")])

    // The first run sends the delivery, and the second recalls it.
    for _ in 0..2 {
      result = command("run --once")
      expect result.exit_code == 3 and not Peers.au.holdings.has("h2")
      expect result.stderr.contains("au: no receipt for delivery 2: its receipt has another stamp")
      expect status_of("au") is [line]
        and line.starts_with("au: open, 1 behind, holds 1 household, delivery 2 unacknowledged")
        and line.ends_with(", out of step")
    }

    // The office is put back to the same day.
    Peers.au.counts.truncate(1)
    Peers.au.stamps.truncate(1)
    expect run_once() == 0 and Peers.au.holdings.has("h2")
    expect status_of("au") == ["au: open, 0 behind, holds 2 households"]
  })
}
