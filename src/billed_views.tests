// Runs the real main's commands for an office that has periods, and is never open.
import server/scenarios { Peers }
import ./testing/configs { OfficeConfig, closed_office }
import ./testing/samples { about, deregister_on, move_on, register_on, update_on }
import ./testing/scenes { FakeOffices, catch_up, configure, prints, report, retract, with_offices }

with scenarios, Peers = FakeOffices {}

fn waste_and_school(periods_from: Str) -> List<OfficeConfig> {
  [OfficeConfig { ..closed_office("waste"), periods_from }, closed_office("school")]
}

fn with_five_households(scene: fn()) {
  with_offices(waste_and_school(periods_from: "2026-01-01"), () => {
    h1 = about("h1", [
      register_on("r1", "2025-01-01", "Neustadt", "Ring 1", "2"),
      update_on("u1", "2026-12-01", "members", "3"),
      move_on("m1", "2026-09-01", "Altdorf", "Lindenweg 3"),
    ])
    h2 = about("h2", [
      register_on("r2", "2020-05-05", "Altdorf", "Am Bach 2", "1"),
      update_on("u2", "2026-04-01", "religion", none),
      move_on("m2", "2099-01-01", "Neustadt", "Ring 2"),
    ])
    h3 = about("h3", [
      register_on("r3", "2026-02-01", "Altdorf", "Markt 5", "4"),
      move_on("m3", "2026-03-01", "Neustadt", "Ring 3"),
      move_on("n3", "2026-03-02", "Altdorf", "Markt 5"),
      deregister_on("d3", "2026-07-01"),
    ])
    h4 = about("h4", [
      register_on("r4", "2025-06-01", "Altdorf", "Markt 6", "1"),
      move_on("m4", "2026-01-01", "Neustadt", "Ring 4"),
    ])
    h5 = about("h5", [
      register_on("r5", "2025-06-01", "Neustadt", "Ring 5", "2"),
      move_on("m5", "2026-05-10", "Altdorf", "Markt 7"),
      move_on("n5", "2026-05-11", "Neustadt", "Ring 5"),
    ])
    report("1", h1 + h2 + h3 + h4 + h5)
    catch_up()
    scene()
  })
}

test "a view lists each household that has fields or periods" {
  with_five_households(() => prints("view waste", [
    `{"household":"h1","fields":{"street":"Lindenweg 3","members":"3"},"periods":[`,
    `  {"from":"2026-09-01","through":"2026-11-30",`,
    `  "fields":{"street":"Lindenweg 3","members":"2"}},`,
    `  {"from":"2026-12-01","fields":{"street":"Lindenweg 3","members":"3"}}]}`,
    `{"household":"h2","fields":{"street":"Am Bach 2","members":"1"},"periods":[`,
    `  {"from":"2026-01-01","fields":{"street":"Am Bach 2","members":"1"}}]}`,
    `{"household":"h3","periods":[`,
    `  {"from":"2026-02-01","through":"2026-02-28","fields":{"street":"Markt 5","members":"4"}},`,
    `  {"from":"2026-03-02","through":"2026-06-30","fields":{"street":"Markt 5","members":"4"}}]}`,
    `{"household":"h5","periods":[`,
    `  {"from":"2026-05-10","through":"2026-05-10","fields":{"street":"Markt 7","members":"2"}}]}`,
  ]))
}

test "a household is behind if just its periods differ" {
  with_five_households(() => prints("status", [
    "inbox: 0 waiting, 0 refused",
    "registry: 4 households, 1 change held for later",
    "waste: closed, 4 behind, holds 0 households",
    "school: closed, 2 behind, holds 0 households",
  ]))
}

fn correct_the_registry() {
  earlier = move_on("m1b", "2026-06-01", "Altdorf", "Lindenweg 3")
  away_and_back = about("h2", [
    move_on("o2", "2026-08-08", "Neustadt", "Ring 9"),
    move_on("p2", "2026-08-08", "Altdorf", "Am Bach 2"),
  ])
  report("2", [earlier] + away_and_back, retractions: ["m1", "m3", "m4", "m5"])
  catch_up()
}

test "periods follow a corrected registry, and only the office that asks for them has any" {
  with_five_households(() => {
    correct_the_registry()
    prints("view waste", [
      `{"household":"h1","fields":{"street":"Lindenweg 3","members":"3"},"periods":[`,
      `  {"from":"2026-06-01","through":"2026-11-30",`,
      `  "fields":{"street":"Lindenweg 3","members":"2"}},`,
      `  {"from":"2026-12-01","fields":{"street":"Lindenweg 3","members":"3"}}]}`,
      `{"household":"h2","fields":{"street":"Am Bach 2","members":"1"},"periods":[`,
      `  {"from":"2026-01-01","fields":{"street":"Am Bach 2","members":"1"}}]}`,
      `{"household":"h3","periods":[{"from":"2026-02-01","through":"2026-06-30",`,
      `  "fields":{"street":"Markt 5","members":"4"}}]}`,
      `{"household":"h4","fields":{"street":"Markt 6","members":"1"},"periods":[`,
      `  {"from":"2026-01-01","fields":{"street":"Markt 6","members":"1"}}]}`,
    ])
    prints("view school", [
      `{"household":"h1","fields":{"street":"Lindenweg 3","members":"3"}}`,
      `{"household":"h2","fields":{"street":"Am Bach 2","members":"1"}}`,
      `{"household":"h4","fields":{"street":"Markt 6","members":"1"}}`,
    ])
  })
}

test "while periods_from is in the future, every list is empty" {
  with_five_households(() => {
    correct_the_registry()
    configure(waste_and_school(periods_from: "2098-01-01"))
    prints("view waste", [
      `{"household":"h1","fields":{"street":"Lindenweg 3","members":"3"},"periods":[]}`,
      `{"household":"h2","fields":{"street":"Am Bach 2","members":"1"},"periods":[]}`,
      `{"household":"h4","fields":{"street":"Markt 6","members":"1"},"periods":[]}`,
    ])
  })
}

test "a mended typo leaves the periods as they were, and later reports build on it" {
  with_offices(waste_and_school(periods_from: "2026-01-01"), () => {
    report("1", [register_on("r1", "2025-01-01", "Altdorf", "Am Bach 2", "2")])
    mended = register_on("s1", "2025-01-01", "Altdorf", "Am Bach 2", "2", "Meier")
    report("2", [mended], retractions: ["r1"])
    catch_up()
    prints("view waste", [
      `{"household":"h1","fields":{"street":"Am Bach 2","members":"2"},"periods":[`,
      `  {"from":"2026-01-01","fields":{"street":"Am Bach 2","members":"2"}}]}`,
    ])

    report("3", [move_on("m1", "2026-09-01", "Altdorf", "Lindenweg 3")])
    catch_up()
    prints("view waste", [
      `{"household":"h1","fields":{"street":"Lindenweg 3","members":"2"},"periods":[`,
      `  {"from":"2026-01-01","through":"2026-08-31","fields":{"street":"Am Bach 2","members":"2"}},`,
      `  {"from":"2026-09-01","fields":{"street":"Lindenweg 3","members":"2"}}]}`,
    ])

    report("4", [update_on("u1", "2026-03-01", "members", "3")])
    catch_up()
    prints("view waste", [
      `{"household":"h1","fields":{"street":"Lindenweg 3","members":"3"},"periods":[`,
      `  {"from":"2026-01-01","through":"2026-02-28","fields":{"street":"Am Bach 2","members":"2"}},`,
      `  {"from":"2026-03-01","through":"2026-08-31","fields":{"street":"Am Bach 2","members":"3"}},`,
      `  {"from":"2026-09-01","fields":{"street":"Lindenweg 3","members":"3"}}]}`,
    ])

    retract("5", "s1")
    catch_up()
    prints("status", [
      "inbox: 0 waiting, 0 refused",
      "registry: 0 households, 0 changes held for later",
      "waste: closed, 0 behind, holds 0 households",
      "school: closed, 0 behind, holds 0 households",
    ])
  })
}
