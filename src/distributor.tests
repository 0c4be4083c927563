// Plays steps in a World, which checks each notice (testing/world.tests).
import ./changes { Batch }
import ./testing/model { Day, Office, Report, Reported }
import ./testing/samples { march, permit_for, register }
import ./testing/world { Rumor, Rumors, Step, World }

test "whatever happens, offices hear only news, and end up with their views" (steps: List<Step>) {
  var world = World.new(max_notices: each(1, 2))
  if each(false, true) { world.give_all_periods(from: 2) }
  for step in steps { world.step(step) }
  world.catch_up()

  // After a restart nothing is set aside, so each office has to end up with all of its view.
  world.step(:restart)
  world.catch_up()
}

// A report that's retracted. In its place comes the same, but for the parts that are given.
data Mend { steps_back: u8, day: Day?, report: Report? }
type Mends = List<Mend> where 1 <= it.size <= 3

// `early` is reported before the mends, and may take effect after them.
test "once an office with periods is in the right again, what follows is ordinary news" (
  known: Rumors,
  mends: Mends,
  early: Rumor?,
  news: Rumors,
  last_step: Step?,
) {
  var world = World.new(max_notices: 2)
  world.step(:set_date(each(2, 4)))
  world.give_all_periods(from: each(1, 2, 4))
  for rumor in known { world.report(:h1, rumor.day, rumor.report) }
  world.catch_up()

  if early is some(rumor) { world.report(:h1, rumor.day, rumor.report) }
  for mend in mends {
    at = world.model.reports.size - 1 - mend.steps_back % world.model.reports.size
    Reported { family, day, report, .. } = world.model.reports[at]
    world.retract(at)
    world.report(family, mend.day else day, mend.report else report)
  }

  for rumor in news { world.report(:h1, rumor.day, rumor.report) }
  world.step(:set_date(4))
  if last_step is some(step) { world.step(step) }
  world.catch_up()
}

test "a late report is ordinary even if it voids a replacement, and wouldn't have voided the original" {
  var world = World.new(max_notices: 2)
  world.report(:h1, 2, :register(:au_south))
  world.catch_up()

  world.step(:retract(0))
  world.report(:h1, 2, :move(:au_south))
  world.report(:h1, 1, :deregister)
  world.dispatch(:waste)
  expect world.distributor.outstanding("waste")?.items[0].notice.is_correction == false
}

test "a change that was held for later doesn't hide that an office had been in the right" {
  var world = World.new(max_notices: 2)
  world.give_all_periods(from: 2)
  world.report(:h1, 3, :deregister)
  world.report(:h1, 1, :deregister)
  world.report(:h1, 2, :register(:berg))
  world.catch_up()

  for step in [Step.retract(0), :mend(1), :set_date(4)] { world.step(step) }
  world.dispatch(:tax)
  expect world.distributor.outstanding("tax")?.items[0].notice.is_correction == false
}

test "nor does one that could pass for a replacement" {
  var world = World.new(max_notices: 2)
  world.give_all_periods(from: 1)
  world.report(:h1, 3, :move(:berg))
  world.report(:h1, 2, :deregister)
  world.report(:h1, 2, :deregister)
  world.catch_up()

  world.step(:retract(0))
  world.report(:h1, 2, :register(:abroad))
  for step in [Step.retract(2), :set_date(4)] { world.step(step) }
  world.dispatch(:tax)
  expect world.distributor.outstanding("tax")?.items[0].notice.is_correction == false
}

test "a retraction isn't made good by coming while the clock is set back" {
  var world = World.new(max_notices: 2)
  world.step(:set_date(4))
  world.give_all_periods(from: 2)
  world.report(:h1, 3, :move(:abroad))
  world.report(:h1, 3, :move(:au_north))
  world.catch_up()

  for step in [Step.set_date(2), :retract(0), :set_date(4)] { world.step(step) }
  world.dispatch(:school)
  expect world.distributor.outstanding("school")?.items[0].notice.is_correction == true
}

test "after its permit is edited, an office is only corrected on what it could see" (
  first: Rumors,
  second: Rumors,
) {
  var world = World.new(max_notices: 2)
  world.step(:set_date(4))
  world.give_all_periods(from: each(none, 1))
  for rumors in [first, second] {
    for rumor in rumors { world.report(:h1, rumor.day, rumor.report) }
    world.catch_up()
    for at, rumor in rumors {
      if rumor.is_wrong { world.step(:retract(u8(rumors.size - 1 - at))) }
    }

    // Each office gets the permit of the next, or the one after that.
    shift = each(1, 2)
    for office in Office.all {
      world.step(:edit_permit(office, Office.all[(Int(world.model.permit(office)) + shift) % 3]))
    }
  }

  world.catch_up()
}

test "after periods_from is edited, an office is only corrected on days that it could see" (
  rumors: Rumors,
  before: Day?,
  after: Day?,
  told_on: Day,
) {
  var world = World.new(max_notices: 2)
  world.step(:set_date(told_on))
  world.give_all_periods(from: before)
  for rumor in rumors { world.report(:h1, rumor.day, rumor.report) }
  world.catch_up()
  for at, rumor in rumors {
    if rumor.is_wrong { world.step(:retract(u8(rumors.size - 1 - at))) }
  }

  world.step(:set_date(4))
  world.give_all_periods(from: after)
  world.catch_up()
}

test "a restart with another permit tells the office what it gains and loses" {
  var offices = Map<Text, Permit>()
  offices["waste"] = permit_for(["Au"])
  var before = Distributor.new(Ledger.new(), offices, march(1))
  before.apply(:received(Batch { changes: [register("c1", 1, "Au")] }))
  before.apply(:dispatched("waste", before.compose("waste", 9, Moment.epoch()) else panic("news")))
  before.apply(:settled("waste", :taken))

  offices["waste"].fields = ["town"]
  after = Distributor.new(before.ledger, offices, march(1))
  notice = (after.compose("waste", 9, Moment.epoch()) else panic("news")).items[0].notice
  expect notice.kind is :change and not notice.is_correction
  expect notice.fields == Map.of_pairs([("town", "Au")])
}
