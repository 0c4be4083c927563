// Runs the real main on a data folder that's put back to an older copy.
import server/scenarios { Peers, read_file_bytes, set_peer, wait, write_file }
import ./testing/samples { move, newcomer, register }
import ./testing/scenes { FakeOffices, command, report, run_once, status_of, with_tool }

with scenarios, Peers = FakeOffices {}

// The contents of the journal's two files.
data Backup { files: List<List<u8>> }

fn back_up() -> Backup {
  files =
    List.filled_by(2, n => read_file_bytes("data/journal/events.{n}") else panic("it has run"))
  Backup { files }
}

fn Backup.restore(self) {
  for n, contents in @files { write_file("data/journal/events.{n}", contents) }
}

test "after a restore, an office is out of step until a right receipt comes" {
  with_tool(() => {
    report("1", [register("c1", 1, "Au")])
    expect run_once() == 0
    backup = back_up()
    report("2", [move("c2", 1, "Au", "Gasse 2")])
    expect run_once() == 0

    backup.restore()
    report("3", [newcomer("h2", "Au")])

    // The first run sends the delivery, and the second recalls it.
    for _ in 0..2 {
      result = command("run --once")
      expect result.exit_code == 3 and not Peers.au.holdings.has("h2")
      expect result.stderr.contains("au: no receipt for delivery 2: its receipt has another stamp")
      expect status_of("au") is [line]
        and line.starts_with("au: open, 1 behind, holds 1 household, delivery 2 unacknowledged")
        and line.ends_with(", out of step")
    }

    // The office is put back to the same day.
    Peers.au.counts.truncate(1)
    Peers.au.stamps.truncate(1)
    Peers.au.rejected.truncate(1)
    expect run_once() == 0 and Peers.au.holdings.has("h2")
    expect status_of("au") == ["au: open, 0 behind, holds 2 households"]
  })
}

type Step = news | news_with_lost_receipt | back_up | restore(copies_back: u8)
type Steps = List<Step> where it.size <= 8

test "whichever copy runs, an office gets its news, or else is shown as out of step" (
  steps: Steps,
) {
  set_time_limit(120s)
  with_tool(() => {
    expect run_once() == 0

    // `made` is how many of the office's deliveries came from the copy that's in place.
    var made = 0, copies: List<(Backup, Int)> = [(back_up(), 0)]
    for at, step in steps + [Step.news] {
      match step {
        :back_up => copies.push((back_up(), made))
        :restore(copies_back) => {
          (backup, made_by_then) = copies[copies.size - 1 - copies_back % copies.size]
          backup.restore()
          made = made_by_then
        }
        :news | :news_with_lost_receipt => {
          is_in_step = made == Peers.au.counts.size
          set_peer("au", if step is :news { :ok } else { :late(1s) })
          report("{at}", [newcomer("h{at}", "Au")])
          exit_code = run_once()
          wait(2s)
          if is_in_step { made = Peers.au.counts.size }
          if step is not :news { continue }

          expect (exit_code == 0) == Peers.au.holdings.has("h{at}")
          expect exit_code == if is_in_step { 0 } else { 3 }
          expect status_of("au")[0].ends_with(", out of step") == not is_in_step
        }
      }
    }
  })
}
