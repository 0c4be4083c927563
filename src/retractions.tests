// Runs the real main on retractions that come before their changes.
import server/scenarios { Peers, write_file }
import ./testing/configs { OfficeConfig, closed_office }
import ./testing/samples { move, register }
import ./testing/scenes {
  FakeOffices, command, prints, report, retract, run_once, with_offices, with_tool,
}

with scenarios, Peers = FakeOffices {}

fn street_office() -> OfficeConfig {
  OfficeConfig { ..closed_office("waste"), fields: ["street"] }
}

fn change(id: Str, household: Str, kind: Str, date: Str, street: Str) -> Text {
  """
    \{"id": "{id}", "household": "{household}", "type": "{kind}", "date": "{date}",
     "address": \{"town": "Altdorf", "postcode": "90518", "street": "{street}"}}
    """
}

fn write_batch(number: Int, changes: [Text], retractions: Str = "") {
  write_file(
    "data/inbox/{number}.json",
    "\{\"changes\": [{changes.join(",")}], \"retractions\": [{retractions}]}",
  )
}

fn run_and_refuse_one() {
  result = command("run --once")
  expect result.exit_code == 0 and result.stdout == "" and result.stderr.count("refused") == 1
}

fn first_household() -> Text { change("r1", "h1", "register", "2026-01-01", "Lindenweg 3") }

test "a move in a refused batch is retracted when the batch is mended" {
  is_mended_at_once = each(false, true)
  wrong_move = change("m1", "h1", "move", "2026-02-01", "Markt 1")
  with_offices([street_office()], () => {
    write_batch(1, [first_household()])
    write_batch(2, [wrong_move, change("r2", "h2", "register", "2026-02-30", "Am Bach 2")])
    write_batch(3, [], `"m1"`)
    if not is_mended_at_once {
      run_and_refuse_one()
      prints("status", [
        "inbox: 0 waiting, 1 refused",
        "registry: 1 household, 0 changes held for later",
        `retraction waits for "m1"`,
        "waste: closed, 1 behind, holds 0 households",
      ])
    }

    write_batch(4, [wrong_move, change("r2", "h2", "register", "2026-02-28", "Am Bach 2")])
    expect run_once() == 0
    prints("view waste", [
      `{"household":"h1","fields":{"street":"Lindenweg 3"}}`,
      `{"household":"h2","fields":{"street":"Am Bach 2"}}`,
    ])
    prints("status", [
      "inbox: 0 waiting, 1 refused",
      "registry: 2 households, 0 changes held for later",
      "waste: closed, 2 behind, holds 0 households",
    ])
  })
}

test "each retraction that waits is listed once and in order, unless its batch was refused" {
  with_offices([street_office()], () => {
    write_batch(1, [first_household()], `"z9", "r2", "m5", "f1"`)
    write_batch(2, [], `"m5"`)
    write_batch(3, [
      change("r2", "h2", "register", "2026-01-01", "Am Bach 2"),
      change("m2", "h2", "move", "2026-03-01", "Markt 1"),
      change("f1", "h1", "move", "2099-01-01", "Markt 2"),
      change("f2", "h1", "move", "2099-02-01", "Markt 3"),
    ])
    write_batch(4, [change("m7", "nobody", "move", "2026-03-01", "Markt 4")], `"a1"`)
    run_and_refuse_one()
    prints("status", [
      "inbox: 0 waiting, 1 refused",
      "registry: 1 household, 1 change held for later",
      `retraction waits for "m5"`,
      `retraction waits for "z9"`,
      "waste: closed, 1 behind, holds 0 households",
    ])
    prints("view waste", [`{"household":"h1","fields":{"street":"Lindenweg 3"}}`])
  })
}

test "no office hears of a move whose retraction came first" {
  id = "m\"1\n"
  with_tool(() => {
    report("1", [register("c1", 1, "Au")])
    retract("2", id)
    expect run_once() == 0
    waiting = command("status").stdout

    report("3", [move(id, 1, "Berg")])
    expect run_once() == 0
    expect Peers.au.heard == ["arrival"] and Peers.berg.counts.is_empty()
    expect waiting.lines()[2] == `retraction waits for "m\"1\n"`
  })
}
