// After an edit of the config, ordinary notices bring each office to its new view.
import server/scenarios { Peers, checkpoint, set_peer, wait }
import ./changes { Batch }
import ./distributor { Distributor }
import ./ledger { Ledger }
import ./notices { translate }
import ./permit { Permit }
import ./testing/configs { OfficeConfig, au_office, tax_office, towns, usual_offices }
import ./testing/model { Day, Office }
import ./testing/samples { caught_up_on, history_of, march, move, permit_for, register, update }
import ./testing/scenes {
  FakeOffices, command, configure, edit_office, held_periods, next_notices, report, retract,
  run_once, set_periods_from, with_billing, with_tool,
}
import ./testing/stories { wrong_move }
import ./testing/world { Rumors, World }

with scenarios, Peers = FakeOffices {}

test "a restart with another permit tells the office what it gains and loses" {
  var offices = Map<Text, Permit>()
  offices["waste"] = permit_for(["Au"])
  var before = Distributor.new(Ledger.new(), offices, march(1))
  before.apply(:received(Batch { changes: [register("c1", 1, "Au")] }))
  before.apply(:dispatched("waste", before.compose("waste", 9, Moment.epoch()) else panic("news")))
  before.apply(:settled("waste", :taken))

  offices["waste"].fields = ["town"]
  after = Distributor.new(before.ledger, offices, march(1))
  notice = (after.compose("waste", 9, Moment.epoch()) else panic("news")).items[0].notice
  expect notice.kind is :change and not notice.is_correction
  expect notice.fields == Map.of_pairs([("town", "Au")])
}

test "an office that's taken out of the config is told nothing, and carries on when it's back" {
  with_tool(() => {
    report("1", [register("c1", 1, "Au")])
    expect run_once() == 0

    configure([])
    report("2", [move("c2", 1, "Berg")])
    expect run_once() == 0
    expect Peers.au.heard == ["arrival"] and Peers.berg.heard.is_empty()

    configure(usual_offices())
    expect run_once() == 0
    expect Peers.au.heard == ["arrival", "departure"] and Peers.berg.heard == ["arrival"]
  })
}

test "ordinary notices follow periods_from as it's added, edited and removed" {
  with_billing(() => {
    configure(usual_offices())
    report("1", [register("c1", 1, "Au"), move("c2", 5, "Au", "Weg 2")])
    expect run_once() == 0 and Peers.au.lists.is_empty()

    set_periods_from("2027-03-02")
    expect run_once() == 0 and held_periods() == ["02-04 Weg 1", "05- Weg 2"]
    set_periods_from("2027-03-09")
    expect run_once() == 0 and held_periods() == ["09- Weg 2"]

    configure(usual_offices())
    expect next_notices() is [last]
      and last == concat([
        `{"household":"h1","kind":"history","correction":false,"since":"2027-03-05",`,
        `"fields":{"street":"Weg 2","name":"Müller"},"periods":[]}`,
      ])
    report("2", [move("c3", 9, "Berg")])
    expect next_notices()
      == [`{"household":"h1","kind":"departure","correction":false,"since":"2027-03-09"}`]
    expect Peers.au.heard == ["arrival", "history", "history", "history", "departure"]
  })
}

test "a list whose receipt was lost is emptied too, once periods_from is removed" {
  with_billing(() => {
    set_peer("au", :late(1s))
    report("1", [register("c1", 1, "Au")])
    expect run_once() == 3

    wait(5s)
    set_peer("au", :ok)
    configure(usual_offices())
    expect run_once() == 0
    expect Peers.au.heard == ["arrival", "history"] and held_periods().is_empty()
  })
}

test "a field that's struck off the list isn't sent by a retry" {
  with_tool(() => {
    set_peer("tax", :down)
    report("1", [register("c1", 1, "Au")])
    expect run_once() == 3

    edit_office(OfficeConfig { ..tax_office(), fields: ["town"] })
    set_peer("tax", :ok)
    since = checkpoint()
    expect run_once() == 0
    expect Peers.tax.holdings["h1"] == Map.of_pairs([("town", "Au")])
    expect not since.outgoing_calls("POST").any(call => call.contains("religion"))
  })
}

// ## It's only corrected on what both permits show

test "a field that's added to the list isn't a correction for what was retracted while hidden" {
  (wrong, is_correction) = each((update("c2", 5, "religion", "ev"), false), (wrong_move(), true))
  var history = history_of([register("c1", 1, "Au"), wrong])
  office = permit_for(["Au", "Berg"])
  known = caught_up_on(9, history, office)
  history.retract(1)

  wider = Permit { ..office, fields: ["street", "name", "religion"] }
  expect translate("h1", history, wider, known, march(31))?.is_correction == is_correction
}

test "a field that has been struck off doesn't decide whether a notice is a correction" {
  // The name's removal was hidden then, and the religion is hidden now.
  var history = history_of([
    register("c1", 1, "Au"),
    update("c2", 5, "name", none),
    update("c3", 5, "religion", "ev"),
  ])
  earlier = Permit { ..permit_for(["Au"]), fields: ["street", "religion"] }
  known = caught_up_on(9, history, earlier)
  history.retract(1)
  if each(false, true) { history.retract(2) }

  expect translate("h1", history, permit_for(["Au"]), known, march(31), earlier)?.is_correction
    == false
}

test "after the territory grows, only a move that the office could see needs a correction" {
  (wrong, arrival) = each((["c3"], "arrival"), (["c2", "c3"], "correcting arrival"))
  with_tool(() => {
    report("1", [register("c1", 1, "Au")])
    expect run_once() == 0

    // The receipt is lost, so the departure is only settled under the new permit.
    set_peer("au", each(:ok, :late(1s)))
    report("2", [move("c2", 1, "Berg", "y"), move("c3", 1, "Berg", "z")])
    _ = command("run --once")
    wait(5s)
    set_peer("au", :ok)

    for id in wrong { retract(id, id) }
    edit_office(OfficeConfig { ..au_office(), territory: towns(["Au", "Berg"]) })
    expect run_once() == 0
    expect Peers.au.heard == ["arrival", "departure", arrival]
    expect Peers.au.holdings["h1"]["street"] == if wrong.size == 1 { "y" } else { "Weg 1" }
  })
}

test "after its permit is edited, an office is only corrected on what it could see" (
  first: Rumors,
  second: Rumors,
) {
  var world = World.new(max_notices: 2)
  world.step(:set_date(4))
  world.give_all_periods(from: each(none, 1))
  for rumors in [first, second] {
    for rumor in rumors { world.report(:h1, rumor.day, rumor.report) }
    world.catch_up()
    for at, rumor in rumors {
      if rumor.is_wrong { world.step(:retract(u8(rumors.size - 1 - at))) }
    }

    // Each office gets the permit of the next, or the one after that.
    shift = each(1, 2)
    for office in Office.all {
      world.step(:edit_permit(office, Office.all[(Int(world.model.permit(office)) + shift) % 3]))
    }
  }

  world.catch_up()
}

test "after periods_from is edited, an office is only corrected on days that it could see" (
  rumors: Rumors,
  before: Day?,
  after: Day?,
  told_on: Day,
) {
  var world = World.new(max_notices: 2)
  world.step(:set_date(told_on))
  world.give_all_periods(from: before)
  for rumor in rumors { world.report(:h1, rumor.day, rumor.report) }
  world.catch_up()
  for at, rumor in rumors {
    if rumor.is_wrong { world.step(:retract(u8(rumors.size - 1 - at))) }
  }

  world.step(:set_date(4))
  world.give_all_periods(from: after)
  world.catch_up()
}
