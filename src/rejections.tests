// Runs the real main with an office that can't store some of its notices.
import server/scenarios { Peers, day, move_clock, power_loss, set_peer, wait }
import ./changes { Change }
import ./testing/samples { deregister, move, newcomer, register, update }
import ./testing/scenes {
  FakeOffices, command, configure, report, retract, run_once, start_worker, status_of, with_tool,
}

with scenarios, Peers = FakeOffices {}

fn with_picky_office(scene: fn()) {
  with_tool(() => {
    Peers.au.unstorable = ["Bad 1", "Bad 2"]
    scene()
  })
}

// A household that comes to Au, at a street that its office can't store.
fn bad_newcomer(household: Str) -> List<Change> {
  [newcomer(household, "Au"), Change { ..move("m-{household}", 1, "Au", "Bad 1"), household }]
}

// Waits for the running worker to act on a batch.
fn report_live(name: Str, changes: [Change]) {
  report(name, changes)
  wait(5s)
}

test "an office that rejects one notice of 21 holds the other 20" {
  with_picky_office(() => {
    report("1", List.filled_by(21, n => newcomer("h{n + 1}", "Au")) + bad_newcomer("h7"))
    for _ in 0..4 {
      result = command("run --once")
      expect result.exit_code == 3 and Peers.au.holdings.size == 20
      expect status_of("au") == ["au: open, 1 behind, holds 20 households", `au rejected "h7"`]
      expect result.stderr.contains("au: rejected h7") and not result.stderr.contains("Bad")
    }

    Peers.au.unstorable = []
    expect run_once() == 0 and Peers.au.counts == [21, 1, 1, 1, 1]
    expect status_of("au") == ["au: open, 0 behind, holds 21 households"]
  })
}

test "a recall's receipt rejects too" {
  with_picky_office(() => {
    set_peer("au", :late(1s))
    report("1", bad_newcomer("h9") + bad_newcomer("h10") + [newcomer("h2", "Au")])
    expect run_once() == 3

    wait(5s)
    set_peer("au", :ok)
    expect run_once() == 3 and Peers.au.counts == [3]
    expect status_of("au")
      == ["au: open, 2 behind, holds 1 household", `au rejected "h10"`, `au rejected "h9"`]
  })
}

test "a rejected household is offered afresh only when the office's view of it changes" {
  with_picky_office(() => {
    _ = start_worker()
    report_live("1", bad_newcomer("h1"))
    report_live("2", [update("c2", 1, "religion", "ev"), newcomer("h2", "Au")])
    wait(10m)
    expect Peers.au.counts == [1, 1] and Peers.au.holdings.keys() == ["h2"]

    report_live("3", [move("c3", 1, "Au", "Bad 2"), move("c4", 2, "Au", "Gasse 2")])
    expect Peers.au.rejected == [["h1"], [], ["h1"]]

    move_clock(day)
    wait(5s)
    expect Peers.au.heard == ["arrival", "arrival"] and Peers.au.holdings.has("h1")
    expect status_of("au") == ["au: open, 0 behind, holds 2 households"]
  })
}

test "a rejected move that's retracted needs no correction" {
  with_picky_office(() => {
    report("1", [register("c1", 1, "Au")])
    expect run_once() == 0
    report("2", [move("c2", 1, "Au", "Bad 1")])
    expect run_once() == 3

    retract("3", "c2")
    expect run_once() == 0 and Peers.au.counts == [1, 1]
    expect status_of("au") == ["au: open, 0 behind, holds 1 household"]
  })
}

test "a rejection is over once the office needs no notice, even if it needs one again later" {
  (leaves_on, returns_on) = each((1, 2), (2, 3))
  with_picky_office(() => {
    _ = start_worker()
    report_live("1", bad_newcomer("h1"))
    report_live("2", [move("c2", leaves_on, "Celle"), move("c3", returns_on, "Au", "Bad 1")])
    set_peer("au", :down)
    for _ in 1..returns_on {
      move_clock(day)
      wait(5s)
    }

    expect status_of("au") is [line] and line.starts_with("au: open, 1 behind")
    set_peer("au", :ok)
    wait(1m)
    expect Peers.au.rejected == [["h1"], [], ["h1"]]
  })
}

test "the status leaves out a rejection that needs no notice by now, though no worker has run" {
  with_picky_office(() => {
    report("1", bad_newcomer("h1") + [deregister("c2", 2)])
    expect run_once() == 3
    move_clock(day)
    expect status_of("au") == ["au: open, 0 behind, holds 0 households"]

    // Nothing says what an office needs if it isn't in the config.
    configure([])
    expect status_of("au") == ["au: not in the config, holds 0 households", `au rejected "h1"`]
  })
}

test "a change that's retracted while the office is closed doesn't bring a rejected notice back" {
  with_picky_office(() => {
    Peers.tax.unstorable = ["rk"]
    _ = start_worker()
    report_live("1", [register("c1", 1, "Au")])
    move_clock(3h)
    report_live("2", [move("c2", 1, "Berg")])
    retract("3", "c2")
    wait(5s)

    move_clock(day * 2 - 3h)
    wait(5s)
    expect Peers.tax.counts == [1]
    expect status_of("tax") == ["tax: open, 1 behind, holds 0 households", `tax rejected "h1"`]
  })
}

test "more rejected notices than a delivery holds don't keep out the next one" {
  with_picky_office(() => {
    bad = List.filled_by(501, n => bad_newcomer("h{n}")).flat_map(changes => changes)
    report("1", bad + [newcomer("last", "Au")])
    expect run_once() == 3
    expect Peers.au.counts == [500, 2] and Peers.au.holdings.keys() == ["last"]
  })
}

test "whatever fails, a rejected notice isn't counted as taken, and the rest arrive once" {
  set_time_limit(120s)
  with_picky_office(() => {
    report("1", bad_newcomer("h1") + [newcomer("h2", "Au")])
    _ = simulate(() => run_once())

    expect run_once() == 3 and Peers.au.heard == ["arrival"]
    power_loss()
    expect status_of("au") == ["au: open, 1 behind, holds 1 household", `au rejected "h1"`]
  })
}

type Family = h1 | h2 | h3

table Home | town: Str | street: Str {
  good_1   | "Au"      | "Weg 1"
  good_2   | "Au"      | "Weg 2"
  bad_1    | "Au"      | "Bad 1"
  bad_2    | "Au"      | "Bad 2"
  away     | "Celle"   | "Weg 1"
}

fn Home.is_bad(self) -> Bool { self is :bad_1 | :bad_2 }

// Where each family lives after a batch.
data Homes { h1: Home, h2: Home, h3: Home }

fn Homes.of(self, family: Family) -> Home {
  match family {
    :h1 => @h1
    :h2 => @h2
    :h3 => @h3
  }
}

type Step = report(Homes, loses_receipt: Bool) | restart
type Steps = List<Step> where it.size <= 6

test "whatever an office rejects, it holds all the rest, and the status names what it lacks" (
  steps: Steps,
) {
  set_time_limit(120s)
  with_picky_office(() => {
    var worker = start_worker(), homes = Homes { h1: :away, h2: :away, h3: :away }, bad_offers = 0
    report_live("0", Family.all.map(family => newcomer(family.name, "Celle")))
    for at, step in steps {
      match step {
        :report(next, loses_receipt) => {
          bad_offers += Family.all.count(
            family => next.of(family).is_bad() and next.of(family) != homes.of(family)
          )
          homes = next
          if loses_receipt { set_peer("au", :late(100ms), optional: true) }
          report_live("{at + 1}", Family.all.map(family => Change {
            ..move("c{at}-{family}", 1, next.of(family).town, next.of(family).street),
            household: family.name,
          }))

          set_peer("au", :ok)
        }
        :restart => {
          bad_offers += Family.all.count(family => homes.of(family).is_bad())
          worker.signal(:kill)
          _ = worker.wait_for_exit(1s)
          worker = start_worker()
        }
      }

      wait(20s)
      for family in Family.all.filter(family => not homes.of(family).is_bad()) {
        home = homes.of(family)
        street = Peers.au.holdings.get(family.name)?.get("street")
        expect if home is :away { street is none } else { street == home.street }
      }

      lacking = Family.all.filter(family => homes.of(family).is_bad())
      lines = status_of("au")
      expect lines[0]
        == "au: open, {lacking.size} behind, holds {Peers.au.holdings.size.with_noun("household")}"
      expect lines[1..] == lacking.map(family => "au rejected \"{family}\"")
      expect Peers.au.rejected.sum(households => households.size) == bad_offers
    }
  })
}
