// A change that's retracted before it's sent leaves no notice, even if the retraction came first.
// The tests of retractions that come later are in corrections/.
import json
import server/scenarios { Peers, day, move_clock, set_peer, write_file }
import ./changes { Batch, Change }
import ./testing/configs { OfficeConfig, closed_office }
import ./testing/samples { about, move, move_on, register, register_on }
import ./testing/scenes {
  FakeOffices, command, prints, report, retract, run_once, with_offices, with_tool,
}
import ./testing/stories { after_retracting, wrong_move }

with scenarios, Peers = FakeOffices {}

fn street_office() -> OfficeConfig {
  OfficeConfig { ..closed_office("waste"), fields: ["street"] }
}

fn run_and_refuse_one() {
  result = command("run --once")
  expect result.exit_code == 0 and result.stdout == "" and result.stderr.count("refused") == 1
}

fn first_household() -> Change { register_on("r1", "2026-01-01", "Altdorf", "Lindenweg 3") }

test "a move in a refused batch is retracted when the batch is put right" {
  is_resent_at_once = each(false, true)
  wrong_move = move_on("m1", "2026-02-01", "Altdorf", "Markt 1")
  changes = [wrong_move] + about("h2", [register_on("r2", "2026-02-28")])
  with_offices([street_office()], () => {
    report("1", [first_household()])
    write_file("data/inbox/2.json", json.encode(Batch { changes }).replace("02-28", "02-30"))
    report("3", [], retractions: ["m1"])
    if not is_resent_at_once {
      run_and_refuse_one()
      prints("status", [
        "inbox: 0 waiting, 1 refused",
        "registry: 1 household, 0 changes held for later",
        `retraction waits for "m1"`,
        "waste: closed, 1 behind, holds 0 households",
      ])
    }

    report("4", changes)
    expect run_once() == 0
    prints("view waste", [
      `{"household":"h1","fields":{"street":"Lindenweg 3"}}`,
      `{"household":"h2","fields":{"street":"Am Bach 2"}}`,
    ])
    prints("status", [
      "inbox: 0 waiting, 1 refused",
      "registry: 2 households, 0 changes held for later",
      "waste: closed, 2 behind, holds 0 households",
    ])
  })
}

test "each retraction that waits is listed once and in order, unless its batch was refused" {
  with_offices([street_office()], () => {
    report("1", [first_household()], retractions: ["z9", "r2", "m5", "f1"])
    report("2", [], retractions: ["m5"])
    h2 = about("h2", [
      register_on("r2", "2026-01-01"),
      move_on("m2", "2026-03-01", "Altdorf", "Markt 1"),
    ])
    report(
      "3",
      h2 + [
        move_on("f1", "2099-01-01", "Altdorf", "Markt 2"),
        move_on("f2", "2099-02-01", "Altdorf", "Markt 3"),
      ],
    )
    report("4", about("nobody", [move_on("m7", "2026-03-01", "Altdorf", "Markt 4")]), retractions: [
      "a1",
    ])
    run_and_refuse_one()
    prints("status", [
      "inbox: 0 waiting, 1 refused",
      "registry: 1 household, 1 change held for later",
      `retraction waits for "m5"`,
      `retraction waits for "z9"`,
      "waste: closed, 1 behind, holds 0 households",
    ])
    prints("view waste", [`{"household":"h1","fields":{"street":"Lindenweg 3"}}`])
  })
}

test "no office hears of a move whose retraction came first" {
  id = "m\"1\n"
  with_tool(() => {
    report("1", [register("c1", 1, "Au")])
    retract("2", id)
    expect run_once() == 0
    waiting = command("status").stdout

    report("3", [move(id, 1, "Berg")])
    expect run_once() == 0
    expect Peers.au.heard == ["arrival"] and Peers.berg.counts.is_empty()
    expect waiting.lines()[2] == `retraction waits for "m\"1\n"`
  })
}

test "a move that's retracted before an office hears of it leaves no notice" {
  expect after_retracting(wrong_move(), 4, [], each(["Au"], ["Berg"])) is none
}

test "a move that's retracted while the office is failing leaves no notice" {
  with_tool(() => {
    set_peer("berg", each(:down, :status(503), :stall, :drop))
    report("1", [register("c1", 1, "Au"), move("c2", 1, "Berg")])
    expect run_once() == 3

    retract("2", "c2")
    set_peer("berg", :ok)
    expect run_once() == 0
    expect Peers.berg.heard.is_empty() and Peers.au.heard == ["arrival"]
  })
}

test "a retraction that's waiting in the inbox stops a notice that was already due" {
  with_tool(() => {
    report("1", [register("c1", 1, "Au"), move("c2", 2, "Berg")])
    expect run_once() == 0

    move_clock(day)
    retract("2", "c2")
    expect run_once() == 0
    expect Peers.au.heard == ["arrival"] and Peers.berg.counts.is_empty()
  })
}
