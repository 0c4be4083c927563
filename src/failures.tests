// Runs the real main while offices, the network and the machine fail.
import server/scenarios {
  Peers, checkpoint, power_loss, read_file, read_file_bytes, set_disk_fault, set_peer, wait,
  write_file,
}
import ./testing/samples { move, register, update }
import ./testing/scenes { FakeOffices, command, report, retract, run_once, start_worker, with_tool }

with scenarios, Peers = FakeOffices {}

test "an office whose receipt was lost gets a correction, and nothing twice" {
  with_tool(() => {
    set_peer("berg", :late(1s))
    report("1", [register("c1", 1, "Au"), move("c2", 1, "Berg")])
    expect run_once() == 3

    wait(5s)
    retract("2", "c2")
    set_peer("berg", :ok)
    expect run_once() == 0
    expect Peers.berg.heard == ["arrival", "correcting departure"]
  })
}

test "a delivery that turns up after its recall does no harm" {
  with_tool(() => {
    set_peer("au", :late(20s))
    report("1", [register("c1", 1, "Au")])
    expect run_once() == 3

    set_peer("au", :ok)
    report("2", [update("c2", 1, "name", "Maier")])
    expect run_once() == 0
    wait(30s)
    expect Peers.au.counts == [0, 1] and Peers.au.holdings["h1"]["name"] == "Maier"
  })
}

test "a failing office is tried less and less often, and catches up when it's back" {
  with_tool(() => {
    set_peer("au", :status(500))
    report("1", [register("c1", 1, "Au")])
    since = checkpoint()
    _ = start_worker()
    wait(100s)
    expect since.outgoing_calls("POST").count(call => call.peer == "au") == 7
    expect since.places_reached("Müller") == [:peer("au")]

    set_peer("au", :ok)
    wait(40s)
    expect Peers.au.heard == ["arrival"]
  })
}

test "the wait between tries doubles from 1 s up to 5 minutes, and the tries never end" {
  with_tool(() => {
    set_peer("au", :status(500))
    report("1", [register("c1", 1, "Au")])
    since = checkpoint()
    _ = start_worker()
    for _ in 0..3 { wait(10m) }

    // A try begins at the first look at the clock after its wait, which is up to a second later.
    tries = since.outgoing_calls("POST").filter(call => call.peer == "au")
    waits = [1s, 2s, 4s, 8s, 16s, 32s, 64s, 128s, 256s, 5m, 5m, 5m, 5m]
    expect tries.size == waits.size + 1
    for at, least in waits {
      expect least <= Duration.from_ms(tries[at + 1].at - tries[at].at) <= least + 1s
    }
  })
}

test "an office has 30 s to answer" {
  (delay, exit_code) = each((29s, 0), (31s, 3))
  with_tool(() => {
    set_peer("au", :slow(delay))
    report("1", [register("c1", 1, "Au")])
    expect run_once() == exit_code
  })
}

test "an office that answers recalls but chokes on notices isn't called without a pause" {
  with_tool(() => {
    Peers.au.chokes_on_notices = true
    report("1", [register("c1", 1, "Au")])
    _ = start_worker()
    wait(100s)
    expect Peers.au.counts == [0, 0, 0, 0, 0, 0]

    Peers.au.chokes_on_notices = false
    wait(40s)
    expect Peers.au.heard == ["arrival"]
  })
}

test "a full disk stops the worker, and the batch stays in the inbox" {
  with_tool(() => {
    expect run_once() == 0
    report("1", [register("c1", 1, "Au")])
    set_disk_fault(:full)
    expect run_once() == 1
    expect read_file("data/inbox/.picked/1.json") is not none and Peers.au.counts.is_empty()

    set_disk_fault(:ok)
    expect command("status").stdout.starts_with("inbox: 1 waiting")
    expect run_once() == 0 and Peers.au.heard == ["arrival"]
  })
}

test "whatever fails, each office hears of a move once and ends up with its view" {
  set_time_limit(120s)
  with_tool(() => {
    report("1", [register("c1", 1, "Au")])
    expect run_once() == 0
    report("2", [move("c2", 1, "Berg"), update("c3", 1, "name", "Falsch")])
    write_file("data/inbox/3.json", "nonsense")
    retract("4", "c3")
    _ = simulate(() => run_once())

    expect run_once() == 0
    power_loss()
    expect run_once() == 0
    expect Peers.au.heard == ["arrival", "departure"] and Peers.berg.heard == ["arrival"]
    expect Peers.berg.holdings["h1"] == Map.of_pairs([("street", "Weg 1"), ("name", "Müller")])
    expect Peers.tax.heard == ["arrival", "change"] and Peers.tax.holdings["h1"]["town"] == "Berg"
    expect read_file("data/refused/1/3.json") == "nonsense"
  })
}

test "batches that arrive while calls are under way reach flaky offices" {
  set_time_limit(120s)
  with_tool(() => {
    for office in ["au", "berg", "tax"] { set_peer(office, :flaky(40)) }
    _ = start_worker()
    simulate(only: [], () => {
      report("1", [register("c1", 1, "Au")])
      for number in 2..=6 {
        wait(1s)
        report("{number}", [
          move("c{number}", 1, if number % 2 == 0 { "Berg" } else { "Au" }, "Weg {number}"),
        ])
      }

      retract("7", "c6")
      wait(5s)
    })

    for office in ["au", "berg", "tax"] { set_peer(office, :ok) }
    wait(1m)
    expect Peers.au.holdings["h1"]["street"] == "Weg 5" and Peers.berg.holdings.is_empty()
    expect Peers.tax.holdings["h1"]["town"] == "Au"
  })
}

test "compacting the journal keeps what offices know, and what they haven't acknowledged" {
  set_time_limit(120s)
  with_tool(() => {
    report("1", [register("c1", 1, "Au"), move("c2", 1, "Berg")])
    expect run_once() == 0

    // This batch is large enough to make the worker compact the journal while it calls Berg.
    set_peer("berg", :down)
    report("2", [update("c3", 1, "name", "Maier"), update("c4", 1, "note", "x".repeat(5 << 20))])
    expect run_once() == 3
    expect read_file_bytes("data/journal/events.1") is some(snapshot) and snapshot.size > 5 << 20

    set_peer("berg", :ok)
    retract("3", "c2")
    expect run_once() == 0
    expect Peers.berg.counts == [1, 0, 1]
      and Peers.berg.heard == ["arrival", "correcting departure"]
    expect Peers.tax.heard == ["arrival", "correcting change"]
  })
}
