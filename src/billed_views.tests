// Runs the real main's commands for an office that has periods, and is never open.
import format
import json
import time
import server/scenarios { Peers, write_file }
import ./changes { Batch, Change, Effect, Household, Move, Update }
import ./testing/configs { OfficeConfig, closed_office }
import ./testing/samples { address }
import ./testing/scenes { FakeOffices, catch_up, configure, prints, report, retract, with_offices }

with scenarios, Peers = FakeOffices {}

fn waste_and_school(periods_from: Str) -> List<OfficeConfig> {
  [OfficeConfig { ..closed_office("waste"), periods_from }, closed_office("school")]
}

// The digit in a change's id is its household's.
fn change(id: Str, day: Str, effect: Effect) -> Change {
  date = time.Date.parse(day) else panic("it's a date")
  Change { id, household: "h{id[1..2]}", date, effect: format.Flat(effect) }
}

fn register(
  id: Str,
  day: Str,
  town: Str,
  street: Str,
  members: Str,
  name: Str = "Maier",
) -> Change {
  var household = Household { address: address(town, street) }
  household.details["members"] = members
  household.details["name"] = name
  household.details["religion"] = "rk"
  change(id, day, :register(household))
}

fn move(id: Str, day: Str, town: Str, street: Str) -> Change {
  change(id, day, :move(Move { address: address(town, street) }))
}

fn update(id: Str, day: Str, name: Str, value: Text?) -> Change {
  var update = Update { details: Map() }
  update.details[name] = value
  change(id, day, :update(update))
}

fn with_five_households(scene: fn()) {
  with_offices(waste_and_school(periods_from: "2026-01-01"), () => {
    report("1", [
      register("r1", "2025-01-01", "Neustadt", "Ring 1", "2"),
      update("u1", "2026-12-01", "members", "3"),
      move("m1", "2026-09-01", "Altdorf", "Lindenweg 3"),
      register("r2", "2020-05-05", "Altdorf", "Am Bach 2", "1"),
      update("u2", "2026-04-01", "religion", none),
      move("m2", "2099-01-01", "Neustadt", "Ring 2"),
      register("r3", "2026-02-01", "Altdorf", "Markt 5", "4"),
      move("m3", "2026-03-01", "Neustadt", "Ring 3"),
      move("n3", "2026-03-02", "Altdorf", "Markt 5"),
      change("d3", "2026-07-01", :deregister),
      register("r4", "2025-06-01", "Altdorf", "Markt 6", "1"),
      move("m4", "2026-01-01", "Neustadt", "Ring 4"),
      register("r5", "2025-06-01", "Neustadt", "Ring 5", "2"),
      move("m5", "2026-05-10", "Altdorf", "Markt 7"),
      move("n5", "2026-05-11", "Neustadt", "Ring 5"),
    ])
    catch_up()
    scene()
  })
}

test "a view lists each household that has fields or periods" {
  with_five_households(() => prints("view waste", [
    `{"household":"h1","fields":{"street":"Lindenweg 3","members":"3"},"periods":[`,
    `  {"from":"2026-09-01","through":"2026-11-30",`,
    `  "fields":{"street":"Lindenweg 3","members":"2"}},`,
    `  {"from":"2026-12-01","fields":{"street":"Lindenweg 3","members":"3"}}]}`,
    `{"household":"h2","fields":{"street":"Am Bach 2","members":"1"},"periods":[`,
    `  {"from":"2026-01-01","fields":{"street":"Am Bach 2","members":"1"}}]}`,
    `{"household":"h3","periods":[`,
    `  {"from":"2026-02-01","through":"2026-02-28","fields":{"street":"Markt 5","members":"4"}},`,
    `  {"from":"2026-03-02","through":"2026-06-30","fields":{"street":"Markt 5","members":"4"}}]}`,
    `{"household":"h5","periods":[`,
    `  {"from":"2026-05-10","through":"2026-05-10","fields":{"street":"Markt 7","members":"2"}}]}`,
  ]))
}

test "a household is behind if just its periods differ" {
  with_five_households(() => prints("status", [
    "inbox: 0 waiting, 0 refused",
    "registry: 4 households, 1 change held for later",
    "waste: closed, 4 behind, holds 0 households",
    "school: closed, 2 behind, holds 0 households",
  ]))
}

fn correct_the_registry() {
  write_file("data/inbox/2.json", json.encode(Batch {
    changes: [
      move("m1b", "2026-06-01", "Altdorf", "Lindenweg 3"),
      move("o2", "2026-08-08", "Neustadt", "Ring 9"),
      move("p2", "2026-08-08", "Altdorf", "Am Bach 2"),
    ],
    retractions: ["m1", "m3", "m4", "m5"],
  }))

  catch_up()
}

test "periods follow a corrected registry, and only the office that asks for them has any" {
  with_five_households(() => {
    correct_the_registry()
    prints("view waste", [
      `{"household":"h1","fields":{"street":"Lindenweg 3","members":"3"},"periods":[`,
      `  {"from":"2026-06-01","through":"2026-11-30",`,
      `  "fields":{"street":"Lindenweg 3","members":"2"}},`,
      `  {"from":"2026-12-01","fields":{"street":"Lindenweg 3","members":"3"}}]}`,
      `{"household":"h2","fields":{"street":"Am Bach 2","members":"1"},"periods":[`,
      `  {"from":"2026-01-01","fields":{"street":"Am Bach 2","members":"1"}}]}`,
      `{"household":"h3","periods":[{"from":"2026-02-01","through":"2026-06-30",`,
      `  "fields":{"street":"Markt 5","members":"4"}}]}`,
      `{"household":"h4","fields":{"street":"Markt 6","members":"1"},"periods":[`,
      `  {"from":"2026-01-01","fields":{"street":"Markt 6","members":"1"}}]}`,
    ])
    prints("view school", [
      `{"household":"h1","fields":{"street":"Lindenweg 3","members":"3"}}`,
      `{"household":"h2","fields":{"street":"Am Bach 2","members":"1"}}`,
      `{"household":"h4","fields":{"street":"Markt 6","members":"1"}}`,
    ])
  })
}

test "while periods_from is in the future, every list is empty" {
  with_five_households(() => {
    correct_the_registry()
    configure(waste_and_school(periods_from: "2098-01-01"))
    prints("view waste", [
      `{"household":"h1","fields":{"street":"Lindenweg 3","members":"3"},"periods":[]}`,
      `{"household":"h2","fields":{"street":"Am Bach 2","members":"1"},"periods":[]}`,
      `{"household":"h4","fields":{"street":"Markt 6","members":"1"},"periods":[]}`,
    ])
  })
}

test "a mended typo leaves the periods as they were, and later reports build on it" {
  with_offices(waste_and_school(periods_from: "2026-01-01"), () => {
    report("1", [register("r1", "2025-01-01", "Altdorf", "Am Bach 2", "2")])
    mended = register("s1", "2025-01-01", "Altdorf", "Am Bach 2", "2", "Meier")
    write_file("data/inbox/2.json", json.encode(Batch { changes: [mended], retractions: ["r1"] }))
    catch_up()
    prints("view waste", [
      `{"household":"h1","fields":{"street":"Am Bach 2","members":"2"},"periods":[`,
      `  {"from":"2026-01-01","fields":{"street":"Am Bach 2","members":"2"}}]}`,
    ])

    report("3", [move("m1", "2026-09-01", "Altdorf", "Lindenweg 3")])
    catch_up()
    prints("view waste", [
      `{"household":"h1","fields":{"street":"Lindenweg 3","members":"2"},"periods":[`,
      `  {"from":"2026-01-01","through":"2026-08-31","fields":{"street":"Am Bach 2","members":"2"}},`,
      `  {"from":"2026-09-01","fields":{"street":"Lindenweg 3","members":"2"}}]}`,
    ])

    report("4", [update("u1", "2026-03-01", "members", "3")])
    catch_up()
    prints("view waste", [
      `{"household":"h1","fields":{"street":"Lindenweg 3","members":"3"},"periods":[`,
      `  {"from":"2026-01-01","through":"2026-02-28","fields":{"street":"Am Bach 2","members":"2"}},`,
      `  {"from":"2026-03-01","through":"2026-08-31","fields":{"street":"Am Bach 2","members":"3"}},`,
      `  {"from":"2026-09-01","fields":{"street":"Lindenweg 3","members":"3"}}]}`,
    ])

    retract("5", "s1")
    catch_up()
    prints("status", [
      "inbox: 0 waiting, 0 refused",
      "registry: 0 households, 0 changes held for later",
      "waste: closed, 0 behind, holds 0 households",
      "school: closed, 0 behind, holds 0 households",
    ])
  })
}
