// Compares the distributor with a plain model of the spec, which uses none of its rules.
import format
import time
import ./changes { Address, Batch, Change, Effect, Household, Move, Update }
import ./periods { Period }
import ./permit { Area, Fields }
import ./testing/samples { march, move, permit_for, register, update }

type Family = h1 | h2
type Place = au_north | au_south | berg | abroad
type Detail = members | religion
type Value = one | two
type Office = waste | school | tax
type Day = Int where 1 <= it <= 4
type Ahead = Int where 0 <= it <= 2  // How many other reports come first.

type Report = register(Place) | move(Place) | update(Detail, Value?) | deregister

type Step =
  | report(Family, Day, Report)
  | retract(steps_back: u8)
  | mend(steps_back: u8)  // It's retracted, and reported again.
  | retract_early(Ahead)
  | set_date(Day)
  | dispatch(Office)
  | settle(Office, is_taken: Bool)
  | reject(Office, Family)
  | fall_out_of_step(Office)
  | catch_up
  | restart
  | edit_permit(Office, like: Office)
  | set_periods_from(Office, Day?)

table address_of(place: Place) -> Address {
  :au_north => Address { town: "Au", district: "Nord", postcode: "1", street: "au_north" }
  :au_south => Address { town: "Au", district: "Süd", postcode: "1", street: "au_south" }
  :berg     => Address { town: "Berg", postcode: "2", street: "berg" }
  :abroad   => Address { town: "Wien", postcode: "3", street: "abroad" }
}

fn permits() -> Map<Text, Permit> {
  var all = Map<Text, Permit>()
  all["waste"] = Permit { territory: [Area { town: "Au" }], fields: ["street", "members"] }
  all["school"] = Permit { territory: [Area { town: "Au", district: "Nord" }], fields: ["members"] }
  all["tax"] = Permit {
    territory: [Area { town: "Au" }, Area { town: "Berg" }],
    fields: ["religion"],
  }

  all
}

fn effect_of(report: Report) -> Effect {
  match report {
    :register(place) => :register(Household { address: address_of(place) })
    :move(place) => :move(Move { address: address_of(place) })
    :update(detail, value) => {
      var update = Update { details: Map() }
      update.details[detail.name] = if value is some(given) { given.name } else { none }
      :update(update)
    }
    :deregister => :deregister
  }
}

// `retracted_at` is how many reports had come before the retraction.
data Reported {
  family: Family,
  day: Day,
  report: Report,
  is_retracted: Bool = false,
  retracted_at: Size = 0,
}

// Returns the reports that count, by their indexes, in the order that they apply.
fn model_order(reports: [Reported], today: Day, family: Family) -> List<Size> {
  var order = List<Size>()
  for day in 1..=today {
    for at, each_report in reports {
      if each_report.family == family and each_report.day == day and not each_report.is_retracted {
        order.push(at)
      }
    }
  }

  order
}

fn model_view(reports: [Reported], order: [Size], office: Office) -> Fields? {
  var home: Place? = none, members: Value? = none, religion: Value? = none
  for at in order {
    match reports[at].report {
      :register(place) => (home, members, religion) = (place, none, none)
      :move(place) => if home is not none { home = place }
      :update(:members, value) => members = value
      :update(:religion, value) => religion = value
      :deregister => home = none
    }
  }

  place = try home
  var seen = Map<Text, Text>()
  match (office, place) {
    (:waste, :au_north | :au_south) | (:school, :au_north) => {
      if office is :waste { seen["street"] = place.name }
      if members is some(value) { seen["members"] = value.name }
    }
    (:tax, :au_north | :au_south | :berg) => if religion is some(value) {
      seen["religion"] = value.name
    }
    else => return none
  }

  seen
}

fn model_day(reports: [Reported], order: [Size], office: Office, day: Int) -> Fields? {
  model_view(reports, order.filter(at => reports[at].day <= day), office)
}

// `days` has the view on each day from `first_day` through today.
fn model_periods(days: [Fields?], first_day: Day) -> List<Period> {
  var periods = List<Period>()
  for start, view in days {
    fields = view else continue
    if start > 0 and days[start - 1] == view { continue }
    length = days[start..].find_where(later => later != view)
    through = length.map(count => march(first_day + start + count - 1))
    periods.push(Period { from: march(first_day + start), through, fields })
  }

  periods
}

fn listed_on(periods: [Period], day: Int) -> Fields? {
  periods.first_where(
    period => period.from <= march(day) <= (period.through else march(31))
  )?.fields
}

// Whether the office would notice this report, among those in `order`.
fn is_visible(reports: [Reported], order: [Size], office: Office, report: Size) -> Bool {
  at = order.find(report) else return false
  model_view(reports, order[..at], office) != model_view(reports, order[..at + 1], office)
}

fn last_turn(reports: [Reported], order: [Size], view: fn([Size]) -> Fields?) -> Int? {
  [1, 2, 3, 4].last_where(
    day => view(order.filter(at => reports[at].day <= day))
      != view(order.filter(at => reports[at].day < day))
  )
}

fn model_since(reports: [Reported], order: [Size], office: Office) -> time.Date? {
  march(try last_turn(reports, order, some_of => model_view(reports, some_of, office)))
}

// The reports that counted for a notice, and whose permit its office had then.
data Basis { order: List<Size>, permit: Office, periods_from: Day? = none }

// Whether the office could see, when it was told, that these aren't the same. A field that has been
// struck off since is hidden, and doesn't count.
fn differed_then(reports: [Reported], last: Basis, standing: [Size], office: Office) -> Bool {
  (a, b) =
    (model_view(reports, last.order, last.permit), model_view(reports, standing, last.permit))
  (some(was), some(stands)) = (a, b) else return a != b
  permits()[office.name].fields.any(name => was.get(name) != stands.get(name))
}

// The view by the permit of the last notice, less the fields that have been struck off since.
fn model_view_then(reports: [Reported], order: [Size], last: Basis, office: Office) -> Fields? {
  var view = try model_view(reports, order, last.permit)
  view.retain((name, _) => permits()[office.name].fields.has(name))
  view
}

// What the office last took, as far as today's permit lets it see that.
fn model_previous(reports: [Reported], last: Basis, order: [Size], office: Office) -> Fields? {
  taken = try model_view_then(reports, last.order, last, office)
  if model_view(reports, last.order, office) is not none { return taken }
  for end in 0..=order.size {
    view = model_view(reports, order[..end], office) else continue
    if taken.keys().all(name => view.get(name) == taken[name]) { return taken }
  }

  Map<Text, Text>()
}

// Whether they differ by today's permit, leaving out values that the office doesn't hold.
fn differs_now(
  reports: [Reported],
  last: Basis,
  told: [Size],
  standing: [Size],
  office: Office,
) -> Bool {
  (a, b) = (model_view(reports, told, office), model_view(reports, standing, office))
  (some(held), some(was), some(stands)) =
    (model_view(reports, last.order, last.permit), a, b) else return a != b
  permits()[office.name].fields
    .any(name => was.get(name) == held.get(name) and was.get(name) != stands.get(name))
}

// `last` is for the last notice that the office took.
fn model_correction(reports: [Reported], last: Basis, order: [Size], office: Office) -> Bool {
  told = model_view(reports, last.order, office)
  standing = last.order.filter(at => order.has(at))
  if not differed_then(reports, last, standing, office) { return false }
  if not differs_now(reports, last, last.order, standing, office) { return false }

  // It isn't one if that has been true at any time since the last visible report that stands.
  last_visible = order.find_last_where(
    at => standing.has(at)
      and (is_visible(reports, standing, office, at) or is_visible(reports, order, office, at))
  )
  not is_borne_out(reports, last, order, office, from: (last_visible else -1) + 1)
}

fn told_since(reports: [Reported], last: Basis, office: Office) -> Int? {
  last_turn(reports, last.order, order => model_view_then(reports, order, last, office))
}

// Whether `from` or more of the reports give what the office was told, on its date or later.
fn is_borne_out(
  reports: [Reported],
  last: Basis,
  order: [Size],
  office: Office,
  from: Int,
) -> Bool {
  (told, since) =
    (model_view(reports, last.order, office), told_since(reports, last, office) else 0)
  for count in from..=order.size {
    is_over = order[..count].all(
      at => reports[at].day < since or not is_visible(reports, order, office, at)
    ) and order[count..].any(at => reports[at].day <= since)
    if not is_over and model_view(reports, order[..count], office) == told { return true }
  }

  false
}

// If the last change that the office was told of has been taken back, and never came true, returns
// the view that the late reports would give with it.
fn view_but_for_retraction(
  reports: [Reported],
  last: Basis,
  order: [Size],
  office: Office,
) -> Fields?? {
  day = try told_since(reports, last, office)
  recent = last.order.filter(at => reports[at].day >= day)
  updated = Basis {
    ..last,
    order: order.filter(at => reports[at].day <= day and not recent.has(at)) + recent,
  }

  standing = updated.order.filter(at => order.has(at))
  if is_borne_out(reports, last, order, office, from: 0)
      or not differed_then(reports, updated, standing, office)
      or not differs_now(reports, last, updated.order, standing, office) {
    return none
  }

  some(model_view(reports, updated.order, office))
}

// Whether a retraction took back what the office's list shows for this day.
fn is_taken_back(
  reports: [Reported],
  last: Basis,
  held: [Period],
  office: Office,
  day: Int,
) -> Bool {
  from = last.periods_from else return false
  told = Basis { ..last, order: last.order.filter(at => reports[at].day <= day) }
  standing = told.order.filter(at => not reports[at].is_retracted)
  from <= day
    and (listed_on(held, day) is none) == (model_view(reports, told.order, told.permit) is none)
    and differed_then(reports, told, standing, office)
    and differs_now(reports, told, told.order, standing, office)
}

// Whether the household is there, and each of its fields.
fn facts_of(view: Fields?) -> List<Text> {
  fields = view else return ["away"]
  ["here"] + ["street", "members", "religion"].map(name => "{name}={fields.get(name) else ""}")
}

// Whether something that the office was told began on the next day is now so on this one.
fn begins_earlier(
  reports: [Reported],
  last: Basis,
  order: [Size],
  office: Office,
  day: Int,
) -> Bool {
  before = facts_of(model_day(reports, last.order, office, day))
  after = facts_of(model_day(reports, last.order, office, day + 1))
  facts_of(model_day(reports, order, office, day))
    .any(fact => after.has(fact) and not before.has(fact))
}

// Takes the reports that are new to the office as they arrived. Returns whether at some point they
// give `held`, or did until one of them took effect. It has a view for each of these days.
fn model_restores(
  reports: [Reported],
  given: [Size],
  order: [Size],
  days: [Int],
  held: [Fields?],
  view: fn([Size]) -> Fields?,
) -> Bool {
  for count in 0..=reports.size {
    arrived = order.filter(at => given.has(at) or at < count)
    wrong = first_wrong(reports, arrived, days, held, view) else return true

    // The news begins with the first visible report after that day's view was last right.
    var news: Size? = none
    for end, at in arrived {
      if reports[at].day <= days[wrong] and view(arrived[..end + 1]) == held[wrong] {
        news = none
      } else if news is none and view(arrived[..end + 1]) != view(arrived[..end]) {
        news = end
      }
    }

    cut = news else arrived.size
    earlier = arrived[..cut] + arrived[cut..].filter(at => given.has(at))
    if first_wrong(reports, earlier, days, held, view) is none { return true }
  }

  false
}

fn first_wrong(
  reports: [Reported],
  order: [Size],
  days: [Int],
  held: [Fields?],
  view: fn([Size]) -> Fields?,
) -> Size? {
  for index, day in days {
    if view(order.filter(at => reports[at].day <= day)) != held[index] { return index }
  }

  none
}

// `holdings` and `lists` are what the offices have, by the office and the household. `sent_from`
// has the basis of the last notice that was sent, and `told_from` of the last that was taken.
// `set_aside` has the views that were rejected since the last restart. An office in `edited` has
// the permit that another began with. One that's in `was_right` has periods, and has held just its
// view of that household at some time since anything was last taken back.
type World {
  distributor: Distributor,
  max_notices: Size,
  today: Day = 2,
  reports: List<Reported> = [],
  holdings: Map<(Office, Text), Fields> = Map(),
  lists: Map<(Office, Text), List<Period>> = Map(),
  sent_from: Map<(Office, Text), Basis> = Map(),
  told_from: Map<(Office, Text), Basis> = Map(),
  set_aside: Map<(Office, Text), View> = Map(),
  edited: Map<Office, Office> = Map(),
  periods_from: Map<Office, Day> = Map(),
  retracted_early: Set<Int> = Set(),
  was_taken_back: Bool = false,
  was_right: Set<(Office, Text)> = Set(),
}

fn World.new(max_notices: Size) -> World {
  distributor = Distributor.new(Ledger.new(), permits(), march(2))
  var world = World { distributor, max_notices }
  world.report(:h1, 1, :register(:au_north))
  world.report(:h2, 1, :register(:berg))
  world
}

fn World.receive(edit self, take batch: Batch) {
  @distributor.ledger.registry.check(batch)
  @distributor.apply(:received(batch))
}

fn World.report(edit self, family: Family, day: Day, report: Report) {
  effect = format.Flat(effect_of(report))
  change = Change { id: "c{@reports.size}", household: family.name, date: march(day), effect }
  @receive(Batch { changes: [change] })
  is_retracted = @retracted_early.has(@reports.size)
  @reports.push(Reported { family, day, report, is_retracted })
  @note_who_is_right()
}

fn World.retract(edit self, at: Size) {
  @receive(Batch { retractions: ["c{at}"] })
  if not @reports[at].is_retracted { @reports[at].retracted_at = @reports.size }
  @reports[at].is_retracted = true
  @was_taken_back = true
  for office in Office.all {
    @was_right.swap_remove((office, copy @reports[at].family.name))
  }

  @note_who_is_right()
}

fn World.note_who_is_right(edit self) {
  for office in @periods_from.keys() {
    for family in Family.all {
      key = (office, copy family.name)

      // While the clock is behind what the office was told, its view leaves some of that out.
      if @told_from.get(key) is some(last) and last.order.any(at => @reports[at].day > @today) {
        continue
      }

      if @held(office, family) == @view(office, family) { @was_right.add(key) }
    }
  }
}

// The journal only has the permits that notices were written for. So under any other, being right
// is only known for as long as the office is due the same fields and days.
fn World.forget_unrecorded_terms(edit self) {
  for key, last in @told_from {
    if last.permit != @permit(key.0) or last.periods_from != @periods_from.get(key.0) {
      @was_right.swap_remove(key)
    }
  }
}

fn World.permit(self, office: Office) -> Office { @edited.get(office) else office }

fn World.view(self, office: Office, family: Family) -> View {
  order = model_order(@reports, @today, family)
  fields = model_view(@reports, order, @permit(office))
  from = @periods_from.get(office) else return View { fields }
  days = @billed_days(office).map(day => model_day(@reports, order, @permit(office), day))
  View { fields, periods: model_periods(days, from) }
}

fn World.billed_days(self, office: Office) -> List<Int> {
  from = @periods_from.get(office) else return []
  [1, 2, 3, 4].filter(day => from <= day <= @today)
}

fn World.held(self, office: Office, family: Family) -> View {
  key = (office, copy family.name)
  View { fields: @holdings.get(key), periods: @lists.get(key) else [] }
}

fn World.is_set_aside(self, office: Office, family: Family) -> Bool {
  @set_aside.get((office, copy family.name)) is some(rejected) and rejected == @view(office, family)
}

// The days that periods reach to, or just the last if they haven't begun and only fields count.
fn World.days_from(self, from: Day) -> List<Int> {
  if from <= @today { [1, 2, 3, 4].filter(day => from <= day) } else { [4] }
}

fn World.is_made_good(self, office: Office, family: Family, settled: [Size]) -> Bool {
  key = (office, copy family.name)
  last = @told_from.get(key) else return false
  (order, permit) = (model_order(@reports, @today, family), @permit(office))
  if last.periods_from is some(from) {
    days = @days_from(from)
    shown = days.map(
      day => model_view_then(
        @reports,
        last.order.filter(at => @reports[at].day <= day),
        last,
        permit,
      )
    )
    if model_restores(
      @reports,
      last.order + settled,
      order,
      days,
      shown,
      some_of => model_view_then(@reports, some_of, last, permit),
    ) {
      return true
    }
  }

  from = @periods_from.get(office) else return false
  (held, days) = (@held(office, family), @days_from(from))
  views = days.map(day => if day == 4 { held.fields } else { listed_on(held.periods, day) })
  held.periods == (if from <= @today { model_periods(views, from) } else { [] })
    and model_restores(
      @reports,
      last.order + settled,
      order,
      days,
      views,
      some_of => model_view(@reports, some_of, permit),
    )
}

fn is_hidden(report: Report, permit: Office) -> Bool {
  report is :update(detail, _) and not permits()[permit.name].fields.has(detail.name)
}

// Replaces reports in the basis of a notice. `pool` has all that the office could come to know of,
// in the order that they apply, and `new` those that have never been in the basis.
data Mender {
  reports: [Reported],
  last: Basis,
  permit: Office,
  pool: List<Size>,
  days: List<Int>,
  basis: List<Size>,
  new: List<Size>,
  vacancies: Int = 0,
}

// Puts each of these into the basis or takes it out, unless that alters a day. Returns those it
// did.
fn Mender.toggle(edit self, candidates: [Size]) -> List<Size> {
  var done = List<Size>()
  for candidate in candidates {
    other = @pool.filter(at => @basis.has(at) != (at == candidate))
    if @days.all(day => @view(other, day) == @view(@last.order, day)) {
      @basis = other
      done.push(candidate)
    }
  }

  done
}

fn Mender.view(self, order: [Size], day: Int) -> Fields? {
  model_view_then(@reports, order.filter(at => @reports[at].day <= day), @last, @permit)
}

// Mends what it can after `count` reports, and the retractions that came before report `horizon`.
// Returns whether there's news of a day in the basis.
fn Mender.mend(edit self, count: Size, horizon: Size, today: Day) -> Bool {
  gone = @pool.filter(
    at => (@reports[at].is_retracted or @reports[at].day > today)
      and @reports[at].retracted_at <= horizon
  )
  waiting = @new.filter(at => at < count and not gone.has(at))
  before = @basis.size
  unseen = @toggle(waiting.reversed()).reversed()
  _ = @toggle(@basis.filter(at => gone.has(at)))
  dropped = @pool.filter(at => not @new.has(at) and not @basis.has(at))
  has_cover = @basis.any(at => gone.has(at))
  var needless = @toggle(unseen)
  needless.retain(
    at => not has_cover or dropped.any(other => @reports[other].day == @reports[at].day)
  )
  @vacancies = max(@vacancies + before - @basis.size, 0)
  spares = needless.filter(at => needless.count(other => other < at) < @vacancies)
  filled = @toggle(spares.reversed())
  @vacancies -= filled.size
  @new = @new.filter(at => not @basis.has(at))
  waiting.any(
    news => not unseen.has(news) and @basis.any(at => @reports[news].day <= @reports[at].day)
  )
}

// Returns the basis with all its replacements and with the timely ones, and how many reports had
// come before the last retraction.
fn World.mends(self, family: Family, last: Basis, permit: Office) -> (Basis, Basis, Size) {
  var pool = List<Size>()
  for at, reported in @reports {
    if reported.family == family
        and not is_hidden(reported.report, permit)
        and (last.order.has(at) or reported.day <= @today) {
      pool.push(at)
    }
  }

  pool.sort_by(at => @reports[at].day)
  registrations = pool.filter(at => @reports[at].report is :register(_))
  var start = last.periods_from else 1
  if last.periods_from is none
      and registrations.first_where(at => last.order.has(at)) is some(was)
      and registrations.first_where(at => model_order(@reports, @today, family).has(at))
        is some(now) {
    start = max(@reports[was].day, @reports[now].day)
  }

  since = told_since(@reports, last, permit)
  days = [1, 2, 3, 4].filter(day => day >= start or day + 1 >= (since else 0))
  new = pool.filter(at => not last.order.has(at))
  var timely = pool.filter(at => last.order.has(at))
  var mender = Mender { reports: @reports, last, permit, pool, days, basis: timely, new }
  for arrival in new.sorted() + [@reports.size] {
    for count in arrival..=arrival + 1 {
      if not mender.mend(count, arrival, @today) { timely = mender.basis }
    }
  }

  count = pool.map(at => @reports[at].retracted_at).max() else 0
  (Basis { ..last, order: mender.basis }, Basis { ..last, order: timely }, count)
}

fn World.needs_correction(self, office: Office, family: Family, differing_days: [Int]) -> Bool {
  last = @told_from.get((office, copy family.name)) else return false
  order = model_order(@reports, @today, family)
  if last.order.all(at => order.has(at)) { return false }
  if order.all(at => last.order.has(at) or is_hidden(@reports[at].report, @permit(office))) {
    return @takes_back(office, family, last, differing_days)
  }

  (mended, timely, count) = @mends(family, last, @permit(office))
  but_for_retraction = view_but_for_retraction(@reports, mended, order, @permit(office))
  is_misled = but_for_retraction == some(model_view(@reports, mended.order, @permit(office)))
  since = told_since(@reports, mended, @permit(office)) else 0
  late = order.filter(at => @reports[at].day <= since)
  due = timely.order.filter(
    at => last.order.any(
      told => @reports[at].day <= @reports[told].day
        and not is_hidden(@reports[told].report, @permit(office))
    )
  )
  settled = (if is_misled { late } else { due }).filter(at => at < count)
  (but_for_retraction is not none
      or [mended, timely].any(basis => @takes_back(office, family, basis, differing_days)))
    and not @is_made_good(office, family, settled)
}

fn World.takes_back(
  self,
  office: Office,
  family: Family,
  last: Basis,
  differing_days: [Int],
) -> Bool {
  key = (office, copy family.name)
  permit = @permit(office)
  order = model_order(@reports, @today, family)
  by_fields = model_correction(@reports, last, order, permit)
  if not @periods_from.has(office) or not @lists.has(key) { return by_fields }

  (by_fields and @holdings.get(key) != @view(office, family).fields)
    or differing_days.any(day => is_taken_back(@reports, last, @lists[key], permit, day))
    or differing_days.any(
      day => day < @today
        and is_taken_back(@reports, last, @lists[key], permit, day + 1)
        and last.periods_from != day + 1
        and begins_earlier(@reports, last, order, permit, day)
    )
}

// Whether the office holds fields that a retracted report brought about, and that haven't been true
// at any time from its date on. A report that has been replaced or made good is let off.
fn World.holds_retracted_report(self, office: Office, family: Family) -> Bool {
  last = @told_from.get((office, copy family.name)) else return false
  order = model_order(@reports, @today, family)
  if last.permit != @permit(office) { return false }

  for at in last.order {
    if order.has(at) or not @is_misled_by(at, last, order) { continue }

    (mended, _, _) = @mends(family, last, last.permit)
    earlier = order.filter(
      other => other < @reports[at].retracted_at and @reports[other].day <= @reports[at].day
    )
    if mended.order.has(at) and not @is_made_good(office, family, earlier) { return true }
  }

  false
}

fn World.is_misled_by(self, wrong: Size, last: Basis, order: [Size]) -> Bool {
  (held, day) = (model_view(@reports, last.order, last.permit), @reports[wrong].day)
  if model_since(@reports, last.order, last.permit) != march(day) { return false }

  // It was told that because of this report, and with it that would still be so on its date.
  with_it = (order + [wrong]).sorted_by(at => (@reports[at].day, at))
  if model_view(@reports, last.order.filter(at => at != wrong), last.permit) == held
      or model_day(@reports, with_it, last.permit, day) != held {
    return false
  }

  for end, at in order {
    if @reports[at].day < day or not is_visible(@reports, order, last.permit, at) { continue }
    if model_view(@reports, order[..end + 1], last.permit) == held { return false }
  }

  model_day(@reports, order, last.permit, day) != held
}

// With the option, the next delivery would be the same but for `previous`.
fn World.check_previous(self, office: Office) {
  var expected = @distributor.compose(office.name, @max_notices, Moment.epoch())
  if edit expected is some(delivery) {
    for edit item in delivery.items {
      expect item.notice.previous is none
      if item.notice.kind is :arrival | :history { continue }

      family = Family.from_name(item.notice.household) else panic("there are no others")
      (last, permit) = (@told_from[(office, copy family.name)], @permit(office))
      order = model_order(@reports, @today, family)
      item.notice.previous = model_previous(@reports, last, order, permit)
      if last.permit == permit { expect item.notice.previous == @held(office, family).fields }
    }
  }

  expect @distributor.compose(office.name, @max_notices, Moment.epoch(), with_previous: true)
    == expected
}

fn World.dispatch(edit self, office: Office) {
  if @distributor.outstanding(office.name) is not none { return }
  @check_previous(office)
  delivery = @distributor.compose(office.name, @max_notices, Moment.epoch()) else return
  for item in delivery.items {
    family = Family.from_name(item.notice.household) else panic("there are no others")
    key = (office, item.notice.household)
    (held, view) = (@held(office, family), @view(office, family))
    order = model_order(@reports, @today, family)
    permit = @permit(office)
    differing_days = @billed_days(office)
      .filter(day => listed_on(held.periods, day) != listed_on(view.periods, day))
    has_list = @periods_from.has(office) or not held.periods.is_empty()
    expect item.notice.fields == model_view(@reports, order, permit)
    expect item.notice.periods == if has_list { some(view.periods) } else { none }
    expect item.notice.differs_from == differing_days.first().map(day => march(day))
    expect view != held and not @is_set_aside(office, family)
    expect (item.notice.kind is :history) == (view.fields == held.fields)
    expect (item.notice.kind is :arrival) == (held.fields is none and view.fields is not none)
    expect @was_taken_back or not item.notice.is_correction
    expect not (@was_right.has(key) and item.notice.is_correction)
    if @holds_retracted_report(office, family) { expect item.notice.is_correction }

    expect item.notice.since is none or item.notice.since is some(date) and date <= march(@today)
    expect item.notice.since == model_since(@reports, order, permit)
    expect item.notice.is_correction == @needs_correction(office, family, differing_days)
    @sent_from[key] = Basis { order, permit, periods_from: @periods_from.get(office) }
  }

  @distributor.apply(:dispatched(office.name, delivery))
}

fn World.settle(edit self, office: Office, outcome: Outcome) {
  delivery = @distributor.outstanding(office.name) else return
  if outcome is not :recalled {
    for item in delivery.items {
      key = (office, item.notice.household)
      if outcome is :taken_except(rejected) and rejected.has(item.notice.household) {
        @set_aside[key] = View { fields: item.notice.fields, periods: item.notice.periods else [] }
        continue
      }

      @set_aside.swap_remove(key)
      @was_right.swap_remove(key)
      @told_from[key] = @sent_from[key]
      if item.notice.fields is some(fields) {
        @holdings[key] = fields
      } else {
        @holdings.swap_remove(key)
      }

      @lists.swap_remove(key)
      if item.notice.periods is some(periods) { @lists[key] = periods }
    }
  }

  @distributor.apply(:settled(office.name, outcome))
  @note_who_is_right()
}

// The worker does this after each step.
fn World.end_needless_rejections(edit self) {
  for office in Office.all {
    households = @distributor.backlogs[office.name].needless.keys()
    if not households.is_empty() {
      @distributor.apply(:ended_rejections(office.name, households))
    }

    for family in Family.all {
      key = (office, copy family.name)
      if @held(office, family) == @view(office, family) { @set_aside.swap_remove(key) }
    }
  }
}

fn World.catch_up(edit self) {
  for office in Office.all {
    @settle(office, :taken)
    for _ in Family.all {
      @dispatch(office)
      @settle(office, :taken)
    }

    expect @distributor.compose(office.name, 1, Moment.epoch()) is none
    for family in Family.all {
      expect @held(office, family) == @view(office, family) or @is_set_aside(office, family)
    }
  }
}

fn World.restart_from_snapshot(edit self) {
  var restored = Ledger.new()
  @distributor.ledger.snapshot(event => { _ = restored.apply(event) })
  expect restored == @distributor.ledger
  config = Map.of(Office.all, office => {
    periods_from = @periods_from.get(office).map(day => march(day))
    (copy office.name, Permit { ..permits()[@permit(office).name], periods_from })
  })

  @distributor = Distributor.new(restored, config, march(@today))
  @set_aside.clear()
}

fn World.step(edit self, step: Step) {
  match step {
    :report(family, day, report) => @report(family, day, report)
    :retract(steps_back) => @retract(@reports.size - 1 - steps_back % @reports.size)
    :mend(steps_back) => {
      at = @reports.size - 1 - steps_back % @reports.size
      Reported { family, day, report, .. } = @reports[at]
      @retract(at)
      @report(family, day, report)
    }
    :retract_early(ahead) => {
      @receive(Batch { retractions: ["c{@reports.size + ahead}"] })
      @retracted_early.add(@reports.size + ahead)
    }
    :set_date(day) => {
      if day < @today {
        @was_taken_back = true
        @was_right.clear()
      }

      if @periods_from.any((_, from) => @today < from <= day) { @forget_unrecorded_terms() }
      @today = day
      @distributor.set_date(march(day))
    }
    :dispatch(office) => @dispatch(office)
    :settle(office, is_taken) => @settle(office, if is_taken { :taken } else { :recalled })
    :reject(office, family) => {
      @dispatch(office)
      @settle(office, :taken_except(Set.of([copy family.name])))
    }
    :fall_out_of_step(office) => if @distributor.outstanding(office.name) is not none {
      @distributor.apply(:fell_out_of_step(office.name))
    }
    :catch_up => @catch_up()
    :restart => @restart_from_snapshot()
    :edit_permit(office, like) => {
      @forget_unrecorded_terms()
      @edited[office] = like
      @restart_from_snapshot()
    }
    :set_periods_from(office, day) => {
      @forget_unrecorded_terms()
      @periods_from.swap_remove(office)
      if day is some(from) { @periods_from[office] = from }
      @restart_from_snapshot()
    }
  }

  @end_needless_rejections()
  @note_who_is_right()
}

fn World.give_all_periods(edit self, from: Day?) {
  for office in Office.all { @step(:set_periods_from(office, from)) }
}

test "whatever happens, offices hear only news, and end up with their views" (steps: List<Step>) {
  var world = World.new(max_notices: each(1, 2))
  if each(false, true) { world.give_all_periods(from: 2) }
  for step in steps { world.step(step) }
  world.catch_up()

  // After a restart nothing is set aside, so each office has to end up with all of its view.
  world.step(:restart)
  world.catch_up()
}

// Random steps seldom retract what an office has heard, so these do little else.
data Rumor { day: Day, report: Report, is_wrong: Bool }
type Rumors = List<Rumor> where it.size <= 5

test "an office gets a correction just when a retraction took back what it was shown" (
  first: Rumors,
  second: Rumors,
  third: Rumors,
) {
  var world = World.new(max_notices: 2)
  world.step(:set_date(4))
  world.give_all_periods(from: each(none, 1, 3))
  for rumors in [first, second, third] {
    for rumor in rumors { world.report(:h1, rumor.day, rumor.report) }
    world.catch_up()
    for at, rumor in rumors {
      if rumor.is_wrong { world.step(:retract(u8(rumors.size - 1 - at))) }
    }
  }

  world.catch_up()
}

test "no late report or mend hides a correction" (
  known: Rumors,
  wrong: Rumor,
  late: Rumors,
  home: Place?,
) {
  var world = World.new(max_notices: 2)
  world.step(:set_date(4))
  world.give_all_periods(from: each(none, 1, 4))
  for rumor in known { world.report(:h1, rumor.day, rumor.report) }
  world.report(:h1, wrong.day, wrong.report)
  world.catch_up()

  at = world.reports.size - 1
  if home is some(place) {
    world.retract(0)
    world.report(:h1, 1, :register(place))
  }

  // The same was so for a while, from an earlier day.
  if each(none, 1, 2) is some(day) { world.report(:h1, day, wrong.report) }
  for rumor in late { world.report(:h1, rumor.day, rumor.report) }
  world.retract(at)
  world.catch_up()
}

// A report that's retracted. In its place comes the same, but for the parts that are given.
data Mend { steps_back: u8, day: Day?, report: Report? }
type Mends = List<Mend> where 1 <= it.size <= 3

// `early` is reported before the mends, and may take effect after them.
test "once an office with periods is in the right again, what follows is ordinary news" (
  known: Rumors,
  mends: Mends,
  early: Rumor?,
  news: Rumors,
  last_step: Step?,
) {
  var world = World.new(max_notices: 2)
  world.step(:set_date(each(2, 4)))
  world.give_all_periods(from: each(1, 2, 4))
  for rumor in known { world.report(:h1, rumor.day, rumor.report) }
  world.catch_up()

  if early is some(rumor) { world.report(:h1, rumor.day, rumor.report) }
  for mend in mends {
    at = world.reports.size - 1 - mend.steps_back % world.reports.size
    Reported { family, day, report, .. } = world.reports[at]
    world.retract(at)
    world.report(family, mend.day else day, mend.report else report)
  }

  for rumor in news { world.report(:h1, rumor.day, rumor.report) }
  world.step(:set_date(4))
  if last_step is some(step) { world.step(step) }
  world.catch_up()
}

test "a late report is ordinary even if it voids a replacement, and wouldn't have voided the original" {
  var world = World.new(max_notices: 2)
  world.report(:h1, 2, :register(:au_south))
  world.catch_up()

  world.step(:retract(0))
  world.report(:h1, 2, :move(:au_south))
  world.report(:h1, 1, :deregister)
  world.dispatch(:waste)
  expect world.distributor.outstanding("waste")?.items[0].notice.is_correction == false
}

test "a departure that was sent too early is corrected, also beside a late report" {
  var world = World.new(max_notices: 2)
  world.catch_up()
  world.step(:set_date(4))
  world.report(:h1, 2, :deregister)
  world.report(:h1, 3, :register(:berg))
  world.report(:h1, 4, :deregister)
  world.catch_up()

  world.report(:h1, 2, :register(:berg))
  world.step(:set_date(2))
  world.dispatch(:tax)
  expect world.distributor.outstanding("tax")?.items[0].notice.is_correction == true
}

test "a change that was held for later doesn't hide that an office had been in the right" {
  var world = World.new(max_notices: 2)
  world.give_all_periods(from: 2)
  world.report(:h1, 3, :deregister)
  world.report(:h1, 1, :deregister)
  world.report(:h1, 2, :register(:berg))
  world.catch_up()

  for step in [Step.retract(0), :mend(1), :set_date(4)] { world.step(step) }
  world.dispatch(:tax)
  expect world.distributor.outstanding("tax")?.items[0].notice.is_correction == false
}

test "nor does one that could pass for a replacement" {
  var world = World.new(max_notices: 2)
  world.give_all_periods(from: 1)
  world.report(:h1, 3, :move(:berg))
  world.report(:h1, 2, :deregister)
  world.report(:h1, 2, :deregister)
  world.catch_up()

  world.step(:retract(0))
  world.report(:h1, 2, :register(:abroad))
  for step in [Step.retract(2), :set_date(4)] { world.step(step) }
  world.dispatch(:tax)
  expect world.distributor.outstanding("tax")?.items[0].notice.is_correction == false
}

test "a retraction isn't made good by coming while the clock is set back" {
  var world = World.new(max_notices: 2)
  world.step(:set_date(4))
  world.give_all_periods(from: 2)
  world.report(:h1, 3, :move(:abroad))
  world.report(:h1, 3, :move(:au_north))
  world.catch_up()

  for step in [Step.set_date(2), :retract(0), :set_date(4)] { world.step(step) }
  world.dispatch(:school)
  expect world.distributor.outstanding("school")?.items[0].notice.is_correction == true
}

test "after its permit is edited, an office is only corrected on what it could see" (
  first: Rumors,
  second: Rumors,
) {
  var world = World.new(max_notices: 2)
  world.step(:set_date(4))
  world.give_all_periods(from: each(none, 1))
  for rumors in [first, second] {
    for rumor in rumors { world.report(:h1, rumor.day, rumor.report) }
    world.catch_up()
    for at, rumor in rumors {
      if rumor.is_wrong { world.step(:retract(u8(rumors.size - 1 - at))) }
    }

    // Each office gets the permit of the next, or the one after that.
    shift = each(1, 2)
    for office in Office.all {
      world.step(:edit_permit(office, Office.all[(Int(world.permit(office)) + shift) % 3]))
    }
  }

  world.catch_up()
}

test "after periods_from is edited, an office is only corrected on days that it could see" (
  rumors: Rumors,
  before: Day?,
  after: Day?,
  told_on: Day,
) {
  var world = World.new(max_notices: 2)
  world.step(:set_date(told_on))
  world.give_all_periods(from: before)
  for rumor in rumors { world.report(:h1, rumor.day, rumor.report) }
  world.catch_up()
  for at, rumor in rumors {
    if rumor.is_wrong { world.step(:retract(u8(rumors.size - 1 - at))) }
  }

  world.step(:set_date(4))
  world.give_all_periods(from: after)
  world.catch_up()
}

test "a restart with another permit tells the office what it gains and loses" {
  var offices = Map<Text, Permit>()
  offices["waste"] = permit_for(["Au"])
  var before = Distributor.new(Ledger.new(), offices, march(1))
  before.apply(:received(Batch { changes: [register("c1", 1, "Au")] }))
  before.apply(:dispatched("waste", before.compose("waste", 9, Moment.epoch()) else panic("news")))
  before.apply(:settled("waste", :taken))

  offices["waste"].fields = ["town"]
  after = Distributor.new(before.ledger, offices, march(1))
  notice = (after.compose("waste", 9, Moment.epoch()) else panic("news")).items[0].notice
  expect notice.kind is :change and not notice.is_correction
  expect notice.fields == Map.of_pairs([("town", "Au")])
}
