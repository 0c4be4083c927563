// The registry mends a change by retracting it and reporting another. These tests are about what
// that does to later corrections (rules 10 and 11 in NOTES.md).
import random
import server/scenarios { Peers, move_clock, set_peer, wait }
import ../changes { Batch, Change }
import ../history { History, Span }
import ../notices { Knowledge, Notice, translate }
import ../permit { Fields, Permit }
import ../testing/altdorf { batch, departure, heard_after, registration, set_members, way_back }
import ../testing/model { Day, Report, Reported }
import ../testing/samples {
  caught_up_on, deregister, deregister_on, history_of, march, move, move_on, permit_for, register,
  register_on, update,
}
import ../testing/scenes { FakeOffices, next_notices, report, retract, run_once, with_billing }
import ../testing/stories { after_retracting, billing_from, is_corrected, wrong_move }
import ../testing/world { Rumor, Rumors, Step, World }

with scenarios, Peers = FakeOffices {}

fn mend(day: Str = "2025-01-01") -> Batch { batch([register_on("r2", day, name: "Meier")], ["r1"]) }

fn with_and_without_periods() -> Str? { each(none, "2026-01-01") }

fn later_periods() -> Str { each("2026-10-01", "2098-01-01") }

// ## News after a mend is ordinary

test "a move whose date was wrong doesn't make the next one a correction" {
  later = [move("c3", 7, "Berg", "Gasse 2"), move("c4", 20, "Celle")]
  expect after_retracting(wrong_move(), 5, later[..1], ["Berg"]) is none
  expect after_retracting(wrong_move(), 5, later, ["Berg"])
    == Notice { household: "h1", kind: :departure, since: march(20), fields: none }
}

test "news after a mend is ordinary, whatever its date" {
  early = [
    register("c1", 1, "Au"),
    move("c2", 2, "Au", "Gasse 2"),
    update("c3", 9, "name", "Maier"),
  ]
  later = [move("c4", each(1..=3), "Au", "Gasse 2"), move("c5", each(3, 5, 15), each("Au", "Berg"))]
  expect is_corrected(early, later[..1], billing_from(3)) is none
  expect is_corrected(early, later, billing_from(3)) == false
}

test "a mend may take several changes, and has to put every day right" {
  early = [deregister("c1", 9), register("c2", 1, "Au")]
  mend = [register("c3", 1, "Berg"), update("c4", 2, "religion", "ev"), move("c5", 3, "Au")]
  news = [update("c6", 5, "name", "Maier")]
  expect is_corrected(early, mend[..] + news, billing_from(3)) == false
  expect is_corrected(early, mend[..] + news, billing_from(2)) == true
}

test "news that's reported ahead of the mend is ordinary if it's dated after it" {
  early = [register("c1", 1, "Au"), move("c2", 9, "Au", "Gasse 2")]
  (day, is_correction) = each((12, false), (5, true))
  later = [update("c3", day, "name", "Maier"), move("c4", 9, "Au", "Gasse 2")]
  expect is_corrected(early, later, billing_from(each(3, 15, 25))) == is_correction
}

test "a late report after a mend is ordinary news" {
  lindenweg = move_on("m1", "2026-09-01", "Altdorf", "Lindenweg 3")
  (held, late) = each(
    (set_members("u1", "2026-12-01", "3"), lindenweg),
    (lindenweg, set_members("u1", "2026-03-01", "3")),
  )
  story = [batch([registration(), held]), mend(each("2025-01-01", "2025-02-01")), batch([late])]
  expect heard_after(story, with_and_without_periods()) == ["arrival", "change"]
}

test "a late report is ordinary news if a replacement came a batch before its retraction" {
  story = [
    batch([registration(), set_members("u1", "2026-12-01", "3")]),
    batch(mend().changes),
    batch([], ["r1"]),
    batch([move_on("m1", "2026-09-01", "Altdorf", "Lindenweg 3")]),
  ]
  expect heard_after(story, with_and_without_periods()) == ["arrival", "change"]
}

test "a move after a mend that sent nothing is ordinary news" {
  with_billing(() => {
    report("1", [register("r1", 1, "Au")])
    expect run_once() == 0
    report("2", [register("r2", 1, "Au")], retractions: ["r1"])
    expect next_notices().is_empty()

    report("3", [move("m1", 9, "Au", "Weg 2")])
    expect next_notices() is [notice]
      and notice == concat([
        `{"household":"h1","kind":"change","correction":false,"since":"2027-03-09",`,
        `"fields":{"street":"Weg 2","name":"Müller"},"periods":[`,
        `{"from":"2027-03-02","through":"2027-03-08","fields":{"street":"Weg 1","name":"Müller"}},`,
        `{"from":"2027-03-09","fields":{"street":"Weg 2","name":"Müller"}}],`,
        `"differs_from":"2027-03-09"}`,
      ])

    retract("4", "r2")
    expect run_once() == 0 and Peers.au.heard == ["arrival", "change", "correcting departure"]
  })
}

test "a late report is ordinary news in the batch that mends a date before periods_from" {
  with_billing(() => {
    report("1", [register("r1", 1, "Au"), move("m1", 9, "Au", "Weg 2")])
    expect run_once() == 0
    report("2", [register("r2", 2, "Au"), update("u1", 5, "name", "Maier")], retractions: ["r1"])
    expect run_once() == 0 and Peers.au.heard == ["arrival", "change"]
  })
}

test "a move that was held for later when a mend came is ordinary news" {
  with_billing(() => {
    report("1", [register("r1", 1, "Au"), move("m1", 21, "Berg")])
    expect run_once() == 0
    report("2", [register("r2", 1, "Au")], retractions: ["r1"])
    expect next_notices().is_empty()

    move_clock(scenarios.day)
    expect run_once() == 0 and Peers.au.heard == ["arrival", "departure"]
  })
}

test "a move is ordinary news after a mend that came while the receipt was missing" {
  with_billing(() => {
    set_peer("au", :late(1s))
    report("1", [register("r1", 1, "Au")])
    expect run_once() == 3

    wait(5s)
    set_peer("au", :ok)
    report("2", [register("r2", 1, "Au")], retractions: ["r1"])
    report("3", [move("m1", 9, "Berg")])
    expect run_once() == 0 and Peers.au.heard == ["arrival", "departure"]
  })
}

test "a late report is ordinary even if it voids a replacement, and wouldn't have voided the original" {
  var world = World.new(max_notices: 2)
  world.report(:h1, 2, :register(:au_south))
  world.catch_up()

  world.step(:retract(0))
  world.report(:h1, 2, :move(:au_south))
  world.report(:h1, 1, :deregister)
  world.dispatch(:waste)
  expect world.distributor.outstanding("waste")?.items[0].notice.is_correction == false
}

// ## A mend hides no correction

test "a retracted departure is corrected after a mended name or date" {
  wrong = each(departure("m1"), deregister_on("m1", "2026-09-01"))
  day = each("2025-01-01", "2025-02-01", "2024-12-01")
  story = [batch([registration()]), batch([wrong]), mend(day), batch([], ["m1"])]
  expect heard_after(story, with_and_without_periods())
    == ["arrival", "departure", "correcting arrival"]
}

test "a retracted departure is corrected if a mend comes in the same batch" {
  story = [batch([registration()]), batch([departure("m1")]), batch(mend().changes, ["r1", "m1"])]
  expect heard_after(story, with_and_without_periods())
    == ["arrival", "departure", "correcting arrival"]
}

test "a departure's date is corrected after a mend" {
  story = [
    batch([registration()]),
    batch([departure("m1")]),
    mend(each("2025-01-01", "2025-02-01")),
    batch([departure("m2", each("2026-10-01", "2026-08-01"))], ["m1"]),
  ]
  expect heard_after(story, "2026-01-01") == ["arrival", "departure", "correcting history"]
}

test "a retracted return is corrected after a mended street outside the territory" {
  story = [
    batch([registration()]),
    batch([departure("m1")]),
    batch([way_back("m2", "2026-11-01")]),
    batch([move_on("m3", "2026-09-01", "Neustadt", "Am Wall 9")], ["m1"]),
    batch([], ["m2"]),
  ]
  expect heard_after(story, with_and_without_periods())
    == ["arrival", "departure", "arrival", "correcting departure"]
}

test "a retracted departure is corrected even if the registration was wrong in what the office saw" {
  story = [
    batch([registration()]),
    batch([departure("m1")]),
    batch([register_on("r2", "2025-01-01", members: "3")], ["r1"]),
    batch([], ["m1"]),
  ]
  expect heard_after(story) == ["arrival", "departure", "correcting arrival"]
}

test "a date that the office was told isn't mended by reporting another" {
  story = [
    batch([registration(), set_members("u1", "2026-12-01", "3")]),
    batch([set_members("u2", each("2026-11-01", "2026-12-15"), "3")], ["u1"]),
    batch([move_on("m1", "2026-09-01", "Altdorf", "Lindenweg 3")]),
  ]
  expect heard_after(story) == ["arrival", "correcting change"]
}

test "an empty list of periods doesn't hide a correction" {
  late: List<Change> = [departure("m2", "2025-03-01"), way_back("m3", "2025-04-01")]
  ending: List<Batch> = each(
    [mend(), batch([], ["m1"])],
    [batch(mend().changes, ["r1", "m1"])],
    [batch([register_on("r2", "2025-01-01", members: "3")], ["r1"]), batch([], ["m1"])],
    [batch(late), batch([], ["m1"])],
    [batch(late, ["m1"])],
  )
  expect heard_after([batch([registration()]), batch([departure("m1")])] + ending, later_periods())
    == ["arrival", "departure", "correcting arrival"]
}

test "retracting what mended a change is a correction" {
  with_billing(() => {
    report("1", [register("r1", 1, "Au")])
    expect run_once() == 0
    report("2", [register("r2", 1, "Au")], retractions: ["r1"])
    expect next_notices().is_empty()

    retract("3", "r2")
    expect run_once() == 0 and Peers.au.heard == ["arrival", "correcting departure"]
  })
}

// ## Retractions that are made good

test "a later return is ordinary news if it comes with a date that's mended before the periods" {
  story = [
    batch([registration()]),
    batch([departure("m1")]),
    batch([departure("m2", "2025-03-01"), way_back("m3", "2026-11-01")], ["m1"]),
  ]
  expect heard_after(story, later_periods()) == ["arrival", "departure", "arrival"]
}

test "a return is ordinary news once a mended date has left the periods right" {
  story = [
    batch([registration()]),
    batch([departure("m1")]),
    batch([departure("m2", "2025-03-01")], ["m1"]),
    batch([way_back("m3", "2025-04-01")]),
  ]
  expect heard_after(story, later_periods()) == ["arrival", "departure", "arrival"]
}

// A report that's retracted. In its place comes the same, but for the parts that are given.
data Mend { steps_back: u8, day: Day?, report: Report? }
type Mends = List<Mend> where 1 <= it.size <= 3

// `early` is reported before the mends, and may take effect after them.
test "once an office with periods is in the right again, what follows is ordinary news" (
  known: Rumors,
  mends: Mends,
  early: Rumor?,
  news: Rumors,
  last_step: Step?,
) {
  var world = World.new(max_notices: 2)
  world.step(:set_date(each(2, 4)))
  world.give_all_periods(from: each(1, 2, 4))
  for rumor in known { world.report(:h1, rumor.day, rumor.report) }
  world.catch_up()

  if early is some(rumor) { world.report(:h1, rumor.day, rumor.report) }
  for mend in mends {
    at = world.model.reports.size - 1 - mend.steps_back % world.model.reports.size
    Reported { family, day, report, .. } = world.model.reports[at]
    world.retract(at)
    world.report(family, mend.day else day, mend.report else report)
  }

  for rumor in news { world.report(:h1, rumor.day, rumor.report) }
  world.step(:set_date(4))
  if last_step is some(step) { world.step(step) }
  world.catch_up()
}

test "a change that was held for later doesn't hide that an office had been in the right" {
  var world = World.new(max_notices: 2)
  world.give_all_periods(from: 2)
  world.report(:h1, 3, :deregister)
  world.report(:h1, 1, :deregister)
  world.report(:h1, 2, :register(:berg))
  world.catch_up()

  for step in [Step.retract(0), :mend(1), :set_date(4)] { world.step(step) }
  world.dispatch(:tax)
  expect world.distributor.outstanding("tax")?.items[0].notice.is_correction == false
}

test "a held move that could pass for a replacement is ordinary news once its date comes" {
  var world = World.new(max_notices: 2)
  world.give_all_periods(from: 1)
  world.report(:h1, 3, :move(:berg))
  world.report(:h1, 2, :deregister)
  world.report(:h1, 2, :deregister)
  world.catch_up()

  world.step(:retract(0))
  world.report(:h1, 2, :register(:abroad))
  for step in [Step.retract(2), :set_date(4)] { world.step(step) }
  world.dispatch(:tax)
  expect world.distributor.outstanding("tax")?.items[0].notice.is_correction == false
}

test "a retraction isn't made good by coming while the clock is set back" {
  var world = World.new(max_notices: 2)
  world.step(:set_date(4))
  world.give_all_periods(from: 2)
  world.report(:h1, 3, :move(:abroad))
  world.report(:h1, 3, :move(:au_north))
  world.catch_up()

  for step in [Step.set_date(2), :retract(0), :set_date(4)] { world.step(step) }
  world.dispatch(:school)
  expect world.distributor.outstanding("school")?.items[0].notice.is_correction == true
}

// ## Mends and permit edits

// The office catches up on `wrong_move()` under one permit, which `right` then replaces.
fn is_corrected_after_edit(right: Change, earlier: Permit, office: Permit) -> Bool? {
  var history = history_of([register("c1", 1, "Au"), wrong_move()])
  known = caught_up_on(20, history, earlier)
  history.retract(1)
  _ = history.add(right)
  translate("h1", history, office, known, march(20), earlier)?.is_correction
}

test "a mend still counts once the office may see more" {
  wider = Permit { ..billing_from(3), territory: permit_for(["Au", "Berg"]).territory }
  expect is_corrected_after_edit(move("c3", 5, "Berg"), billing_from(3), wider) == false
  expect is_corrected_after_edit(move("c3", 5, "Berg"), permit_for(["Au"]), wider) == false
  expect is_corrected_after_edit(move("c3", 6, "Berg"), permit_for(["Au"]), wider) == true
}

test "a mended date still counts after a permit edit, if it came before the retraction" {
  wider = Permit { ..billing_from(3), territory: permit_for(["Au", "Berg"]).territory }
  var history = history_of([register("c1", 1, "Au")])
  known = caught_up_on(20, history, wider)
  _ = history.add(register("c2", 2, "Berg"))
  history.retract(0)
  expect translate("h1", history, billing_from(3), known, march(20), wider)?.is_correction == false
}

test "a wrong move isn't made good by the office's losing that place" {
  wider = Permit { ..billing_from(3), territory: permit_for(["Au", "Berg"]).territory }
  expect is_corrected_after_edit(move("c3", 5, "Celle"), wider, billing_from(3)) == true
}

test "a field that has been struck off doesn't decide whether a retraction was made good" {
  wider = Permit { ..billing_from(3), territory: permit_for(["Au", "Berg"]).territory }
  right = move("c3", 5, "Berg", each("Gasse 2", "Gasse 3"))
  expect is_corrected_after_edit(right, wider, Permit { ..wider, fields: ["town"] }) == false
}

// ## Drawn stories of a mend that the office can't see

// Each story is told twice. In one the office hears of a household before a mend, and in the other
// only after it. Few stories have a mend that can't be seen and then matters, so this draws many.

const last_day = 6

fn draw_change(edit rng: random.Rng) -> Change {
  day = 1 + rng.below(last_day)
  match rng.below(10) {
    0 => register("c", day, "Au")
    1 => register("c", day, "Berg")
    2 => move("c", day, "Au")
    3 => move("c", day, "Au", "Gasse 2")
    4 => move("c", day, "Berg")
    5 => move("c", day, "Berg", "Gasse 2")
    6 => update("c", day, "name", "Maier")
    7 => update("c", day, "name", "Müller")
    8 => update("c", day, "religion", "ev")
    else => deregister("c", day)
  }
}

fn sets_religion(change: Change) -> Bool {
  change.effect.value is :update(hidden) and hidden.details.has("religion")
}

// Replaces a change, and returns whether that leaves the office's view of every day as it was. The
// replacement may have another date, another effect or both, and may take two changes.
fn draw_mend(edit history: History, office: Permit, edit rng: random.Rng) -> Bool {
  views = daily_views(history, office)
  at = rng.below(history.entries.size)
  wrong = history.entries[at].change
  var first = draw_change(edit rng)
  if rng.below(2) == 0 { first.date = wrong.date }
  if rng.below(2) == 0 { first.effect = wrong.effect }

  // An update of a hidden field mustn't sway a notice, so it can't pair with any other change.
  if sets_religion(wrong) != sets_religion(first) { return false }

  second = draw_change(edit rng)
  parts: List<List<Change>> = [[first], [second], [first, second]]
  replacement = parts.first_where(
    changes => daily_views(replaced(history, at, changes, :same_batch), office) == views
  ) else return false
  if replacement == [second] { return false }

  history = replaced(history, at, replacement, Timing.all[rng.below(3)])
  not has_void_arrival(history, from: history.entries.size - replacement.size)
}

// Whether a change from this position on is a move into the territory, of a household that isn't
// registered then. That may be news which was held for later, and rule 11 keeps that ordinary.
fn has_void_arrival(history: History, from: Int) -> Bool {
  order = history.in_force(march(last_day))
  for done, at in order {
    is_arrival = history.entries[at].change.effect.value is :move(to) and to.address.town == "Au"
    if at >= from and is_arrival and history.replay(order[..done]) is none { return true }
  }

  false
}

// When the retraction comes.
type Timing = batch_before | same_batch | batch_after

fn replaced(history: History, at: Size, replacement: [Change], timing: Timing) -> History {
  var mended = copy history
  for change in replacement { _ = mended.add(change) }
  (start, end) = (history.entries.size, mended.entries.size)
  mended.retract(at, :in_batch(match timing {
    :batch_before => Span { start, end: start }
    :same_batch => Span { start, end }
    :batch_after => Span { start: end, end }
  }))

  mended
}

// Periods leave out the days before them, but for those that decide `since`.
fn daily_views(history: History, office: Permit) -> List<Fields?> {
  views = List.filled_by(last_day, at => office.view(history.state_on(march(at + 1))))
  eve_of_since = views.find_last_where(view => view != views[last_day - 1]) else 0
  views[min((office.periods_from?.day else 1) - 1, eve_of_since)..]
}

fn next_notice(history: History, office: Permit, known: Knowledge) -> Notice? {
  translate("h1", history, office, known, march(last_day))
}

fn check_story(office: Permit, edit rng: random.Rng) {
  var history = history_of([register("c", 1, "Au")])
  for _ in 0..rng.below(5) { _ = history.add(draw_change(edit rng)) }
  told_before = caught_up_on(last_day, history, office)
  if not draw_mend(edit history, office, edit rng) { return }

  told_after = caught_up_on(last_day, history, office)
  for step in 0..4 {
    // With no change since the mend's own retraction, another would count as part of its batch.
    is_mend_open = step == 0
      and history.entries.any(entry => entry.retraction?.span().start == history.entries.size)
    if rng.below(2) == 0 and not is_mend_open {
      history.retract(rng.below(history.entries.size))
    } else {
      _ = history.add(draw_change(edit rng))
    }

    expect next_notice(history, office, told_before) == next_notice(history, office, told_after)
  }
}

test "after a mend that an office can't see, its notices are as if all had been right at once" {
  office = Permit { ..permit_for(["Au"]), periods_from: each(none, march(1), march(3), march(9)) }
  var rng = random.new(each(1..=4))
  for _ in 0..2000 { check_story(office, edit rng) }
}
