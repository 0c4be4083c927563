// Runs the real main while Au's office asks what each notice replaces.
import json
import server/scenarios { CommandResult, Peers, checkpoint, day, move_clock, set_peer, wait }
import ./changes { Change }
import ./permit { Fields }
import ./testing/configs {
  OfficeConfig, au_office, closed_office, tax_office, towns, usual_offices,
}
import ./testing/samples { deregister, move, move_on, register, register_on, update }
import ./testing/scenes {
  FakeOffices, catch_up, command, configure, edit_office, report, retract, run_once, start_worker,
  with_offices, with_tool,
}
import ./testing/stories { seen }

with scenarios, Peers = FakeOffices {}

fn asking(office: OfficeConfig) -> OfficeConfig { OfficeConfig { ..office, with_previous: true } }

fn deliver(name: Str, changes: [Change]) {
  report(name, changes)
  catch_up()
}

// The offices have taken h1's arrival at Weg 1 in Au, before any of them had the option.
fn after_arrival(scene: fn()) {
  with_tool(() => {
    deliver("1", [register("c1", 1, "Au")])
    edit_office(asking(au_office()))
    scene()
  })
}

test "a change says what it replaces, just to an office that asks" {
  (with_previous, previous) =
    each((true, `,"previous":{"street":"Weg 1","name":"Müller"}`), (false, ""))
  after_arrival(() => {
    edit_office(OfficeConfig { ..au_office(), with_previous })
    since = checkpoint()
    deliver("2", [move("c2", 1, "Au", "Weg 2"), update("c3", 1, "religion", "ev")])
    expect since.outgoing_calls("POST").filter(call => call.peer == "au") is [sent]
      and json.parse(sent.body).at("notices").json() == concat([
        `[{"household":"h1","kind":"change","correction":false,"since":"2027-03-01",`,
        `"fields":{"street":"Weg 2","name":"Müller"}`,
        previous,
        `}]`,
      ])
    expect Peers.tax.heard == ["arrival", "change"] and Peers.tax.replaced.is_empty()
  })
}

test "a departure has previous, and an arrival hasn't" {
  after_arrival(() => {
    deliver("2", [each(move("c2", 1, "Berg", "Gasse 2"), deregister("c2", 1))])
    deliver("3", [register("c3", 1, "Au")])
    expect Peers.au.heard == ["arrival", "departure", "arrival"]
    expect Peers.au.replaced == [seen("Weg 1")]
  })
}

test "with periods, previous has just the fields, and a history notice has none" {
  after_arrival(() => {
    edit_office(OfficeConfig { ..asking(au_office()), periods_from: "2027-03-01" })
    catch_up()
    move_clock(day)
    deliver("2", [move("c2", 2, "Au", "Weg 2")])
    expect Peers.au.heard == ["arrival", "history", "change"] and Peers.au.lists["h1"].size == 2
    expect Peers.au.replaced == [seen("Weg 1")]
  })
}

test "a correction shows what the office was wrongly told" {
  after_arrival(() => {
    move_clock(day)
    deliver("2", [move("c2", 2, "Au", "Weg 2")])
    if each(true, false) { retract("3", "c2") } else { move_clock(-day) }
    catch_up()
    expect Peers.au.heard == ["arrival", "change", "correcting change"]
    expect Peers.au.replaced == [seen("Weg 1"), seen("Weg 2")]
  })
}

test "after a closure, previous is from before it" {
  after_arrival(() => {
    edit_office(asking(tax_office()))
    move_clock(3h)
    _ = start_worker()
    for town in ["Berg", "Celle"] {
      report(town, [move(town, 1, town)])
      wait(5s)
    }

    move_clock(day * 2 - 3h)
    wait(5s)
    expect Peers.tax.heard == ["arrival", "departure"]
    expect Peers.tax.replaced == [Map.of_pairs([("town", "Au"), ("religion", "rk")])]
  })
}

test "a notice that the office rejected doesn't count" {
  after_arrival(() => {
    Peers.au.unstorable = ["Weg 2"]
    report("2", [move("c2", 1, "Au", "Weg 2")])
    expect run_once() == 3

    deliver("3", [move("c3", 1, "Au", "Weg 3")])
    expect Peers.au.replaced == [seen("Weg 1")]
  })
}

test "a notice that got no receipt counts just if the office took it" {
  is_taken = each(false, true)
  after_arrival(() => {
    set_peer("au", if is_taken { :late(1s) } else { :down })
    report("2", [move("c2", 1, "Au", "Weg 2")])
    expect run_once() == 3

    wait(5s)
    set_peer("au", :ok)
    deliver("3", [move("c3", 1, "Au", "Weg 3")])
    expect Peers.au.replaced[0] == seen("Weg 1")
    expect Peers.au.replaced.get(1) == if is_taken { some(seen("Weg 2")) } else { none }
  })
}

test "switching the option on or off sends nothing" {
  after_arrival(() => {
    since = checkpoint()
    catch_up()
    configure(usual_offices())
    catch_up()
    expect since.outgoing_calls("POST").is_empty()
  })
}

test "previous has neither a field that's been struck off, nor one that's been added" {
  after_arrival(() => {
    edit_office(OfficeConfig { ..asking(tax_office()), fields: ["town"] })
    catch_up()
    edit_office(asking(tax_office()))
    catch_up()
    town: Fields = Map.of_pairs([("town", "Au")])
    expect Peers.tax.replaced == [town, town]
  })
}

// Au's office has Berg too during the scene, and then loses it.
fn while_it_has_berg(scene: fn()) {
  edit_office(OfficeConfig { ..asking(au_office()), territory: towns(["Au", "Berg"]) })
  scene()
  edit_office(asking(au_office()))
}

test "previous shows nothing of a place that the office has lost" {
  (town, kind) = each(("Berg", "departure"), ("Au", "change"))
  after_arrival(() => {
    while_it_has_berg(() => deliver("2", [move("c2", 1, "Berg", "Gasse 2")]))
    deliver("3", [move("c3", 1, town, "Weg 3")])
    expect Peers.au.heard == ["arrival", "change", kind]
    expect Peers.au.replaced == [seen("Weg 1"), Map()]
  })
}

test "what the office took of a lost place is repeated if it was true in its territory too" {
  after_arrival(() => {
    while_it_has_berg(() => {
      deliver("2", [move("c2", 1, "Berg", "Grenzweg 2")])
      deliver("3", [move("c3", 1, "Au", "Grenzweg 2")])
    })

    deliver("4", [move("c4", 1, "Au", "Weg 4")])
    expect Peers.au.replaced == [seen("Weg 1"), seen("Grenzweg 2")]
  })
}

test "whatever fails, previous is what the office last took" {
  set_time_limit(120s)
  after_arrival(() => {
    report("2", [move("c2", 1, "Au", "Weg 2")])
    _ = simulate(() => command("run --once"))

    deliver("3", [move("c3", 1, "Berg")])
    if Peers.au.heard == ["arrival", "departure"] {
      expect Peers.au.replaced == [seen("Weg 1")]
    } else {
      expect Peers.au.heard == ["arrival", "change", "departure"]
      expect Peers.au.replaced == [seen("Weg 1"), seen("Weg 2")]
    }
  })
}

test "view and status don't show the option" {
  waste = asking(closed_office("waste"))
  with_offices([waste], () => {
    report("1", [
      register_on("r1", "2025-01-01", name: "Meier"),
      move_on("m1", "2026-09-01", "Altdorf", "Lindenweg 3"),
    ])
    catch_up()

    row = `{"household":"h1","fields":{"street":"Lindenweg 3","members":"2"}`
    for value in [true, false] {
      configure([OfficeConfig { ..waste, with_previous: value }])
      expect command("view waste") == CommandResult { stdout: "{row}}\n" }
      expect command("status") == CommandResult {
        stdout: """
          inbox: 0 waiting, 0 refused
          registry: 1 household, 0 changes held for later
          waste: closed, 1 behind, holds 0 households\n
          """,
      }
    }

    configure([OfficeConfig { ..waste, periods_from: "2026-01-01" }])
    periods = [
      `{"from":"2026-01-01","through":"2026-08-31","fields":{"street":"Am Bach 2","members":"2"}}`,
      `{"from":"2026-09-01","fields":{"street":"Lindenweg 3","members":"2"}}`,
    ]
    expect command("view waste")
      == CommandResult { stdout: "{row},\"periods\":[{periods.join(",")}]}\n" }
  })
}
