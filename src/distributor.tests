// Plays steps in a World, which checks each notice (testing/world.tests).
import ./changes { Batch }
import ./testing/model { Day, Office }
import ./testing/samples { march, permit_for, register }
import ./testing/world { Rumors, Step, World }

test "whatever happens, offices hear only news, and end up with their views" (steps: List<Step>) {
  var world = World.new(max_notices: each(1, 2))
  if each(false, true) { world.give_all_periods(from: 2) }
  for step in steps { world.step(step) }
  world.catch_up()

  // After a restart nothing is set aside, so each office has to end up with all of its view.
  world.step(:restart)
  world.catch_up()
}

test "after its permit is edited, an office is only corrected on what it could see" (
  first: Rumors,
  second: Rumors,
) {
  var world = World.new(max_notices: 2)
  world.step(:set_date(4))
  world.give_all_periods(from: each(none, 1))
  for rumors in [first, second] {
    for rumor in rumors { world.report(:h1, rumor.day, rumor.report) }
    world.catch_up()
    for at, rumor in rumors {
      if rumor.is_wrong { world.step(:retract(u8(rumors.size - 1 - at))) }
    }

    // Each office gets the permit of the next, or the one after that.
    shift = each(1, 2)
    for office in Office.all {
      world.step(:edit_permit(office, Office.all[(Int(world.model.permit(office)) + shift) % 3]))
    }
  }

  world.catch_up()
}

test "after periods_from is edited, an office is only corrected on days that it could see" (
  rumors: Rumors,
  before: Day?,
  after: Day?,
  told_on: Day,
) {
  var world = World.new(max_notices: 2)
  world.step(:set_date(told_on))
  world.give_all_periods(from: before)
  for rumor in rumors { world.report(:h1, rumor.day, rumor.report) }
  world.catch_up()
  for at, rumor in rumors {
    if rumor.is_wrong { world.step(:retract(u8(rumors.size - 1 - at))) }
  }

  world.step(:set_date(4))
  world.give_all_periods(from: after)
  world.catch_up()
}

test "a restart with another permit tells the office what it gains and loses" {
  var offices = Map<Text, Permit>()
  offices["waste"] = permit_for(["Au"])
  var before = Distributor.new(Ledger.new(), offices, march(1))
  before.apply(:received(Batch { changes: [register("c1", 1, "Au")] }))
  before.apply(:dispatched("waste", before.compose("waste", 9, Moment.epoch()) else panic("news")))
  before.apply(:settled("waste", :taken))

  offices["waste"].fields = ["town"]
  after = Distributor.new(before.ledger, offices, march(1))
  notice = (after.compose("waste", 9, Moment.epoch()) else panic("news")).items[0].notice
  expect notice.kind is :change and not notice.is_correction
  expect notice.fields == Map.of_pairs([("town", "Au")])
}
