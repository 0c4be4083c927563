// Runs the real main while the registry writes to the inbox.
import sim
import server/scenarios { Peers, kill, read_file, set_disk_fault, start_command, wait_for }
import ./changes { Change }
import ./testing/samples { move, register }
import ./testing/scenes { FakeOffices, command, options, report, retract, run_once, with_tool }

with scenarios, Peers = FakeOffices {}

// A run in these tests has fewer file operations than this.
const max_operations = 200

// Runs the worker, and calls `write` just before one of its file operations, or else afterward. The
// test is repeated for each of them. Returns the worker's exit code, and what `write` returned.
fn run_while<R: Plain>(write: concurrent fn() -> R) -> (Int, R) {
  operation = each(1..=max_operations)
  (result, written) =
    sim.pause_at_file_operation(operation, 1m, () => command("run --once"), _ => write())
  expect operation < max_operations or written is none
  (result.exit_code, written else write())
}

test "a batch that replaces one of its name isn't deleted unread" {
  with_tool(() => {
    report("today", [register("c1", 1, "Au")])
    (exit_code, _) =
      run_while(() => report("today", [register("c1", 1, "Au"), move("c2", 1, "Berg")]))

    expect exit_code == 0 and run_once() == 0
    expect Peers.berg.heard == ["arrival"] and Peers.au.holdings.is_empty()
  })
}

test "a good batch is only ever lost if the registry replaces it" {
  set_time_limit(120s)
  (is_first_good, is_killed) = (each(true, false), each(false, true))
  with_tool(() => {
    report("1", [
      register("c1", 1, "Au"),
      register("c1", 1, if is_first_good { "Au" } else { "Celle" }),
    ])
    (exit_code, was_replaced) = run_while(() => {
      if is_killed { kill() }
      was_there = read_file("data/inbox/1.json") is not none
      report("1", [Change { ..register("c2", 1, "Berg"), household: "h2" }])
      was_there
    })

    expect (is_killed or exit_code == 0) and run_once() == 0
    expect Peers.berg.heard == ["arrival"]
    if is_first_good and not was_replaced { expect Peers.au.heard == ["arrival"] }
    expect command("status").stdout.starts_with("inbox: 0 waiting")
  })
}

test "a retraction that arrives while its move is being taken in stops the notices" {
  with_tool(() => {
    report("1", [register("c1", 1, "Au")])
    expect run_once() == 0

    // A slow disk stands in for a large batch.
    report("2", [move("c2", 1, "Berg")])
    set_disk_fault(:slow(1s))
    worker = start_command("{options} run --once")
    wait_for(5m, () => read_file("data/inbox/2.json") is none)
    retract("3", "c2")

    expect worker.wait_for_exit(10m) == 0
    expect Peers.au.heard == ["arrival"] and Peers.berg.heard.is_empty()
  })
}
