// Runs the real main while the registry writes to the inbox.
import sim
import server/scenarios { Peers, write_file }
import ./main
import ./samples { move, register }
import ./scenes { FakeOffices, command, config_text, report }

with scenarios, Peers = FakeOffices {}

fn with_tool(scene: fn()) {
  scenarios.run(main.main, autostart: false, files: [("offices.json", config_text())], scene)
}

// A run in these tests has fewer file operations than this.
const max_operations = 200

// Runs the worker, and calls `write` just before one of its file operations, or else afterward. The
// test is repeated for each of them.
fn run_while(write: concurrent fn()) {
  operation = each(1..=max_operations)
  (result, written) =
    sim.pause_at_file_operation(operation, 1m, () => command("run --once"), _ => write())
  expect result.exit_code == 0
  expect operation < max_operations or written is none
  if written is none { write() }
}

test "a batch that replaces one of its name isn't deleted unread" {
  with_tool(() => {
    report("today", [register("c1", 1, "Au")])
    run_while(() => report("today", [register("c1", 1, "Au"), move("c2", 1, "Berg")]))

    expect command("run --once").exit_code == 0
    expect Peers.berg.heard == ["arrival"] and Peers.au.holdings.is_empty()
  })
}
