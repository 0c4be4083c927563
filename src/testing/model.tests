// A plain model of what each office should hold, on four days in March. It's written from the
// users' rules, looks at every day, and calls none of the program's logic. It doesn't decide
// `correction`.
import time
import ../notices { View }
import ../periods { Period }
import ../permit { Area, Fields, Permit }
import ./samples { march, move, register, update }

pub type Family = h1 | h2
pub type Place = au_north | au_south | berg | abroad
pub type Detail = members | religion
pub type Value = one | two
pub type Office = waste | school | tax
pub type Day = Int where 1 <= it <= 4

pub type Report = register(Place) | move(Place) | update(Detail, Value?) | deregister

pub fn permits() -> Map<Text, Permit> {
  var all = Map<Text, Permit>()
  all["waste"] = Permit { territory: [Area { town: "Au" }], fields: ["street", "members"] }
  all["school"] = Permit { territory: [Area { town: "Au", district: "Nord" }], fields: ["members"] }
  all["tax"] = Permit {
    territory: [Area { town: "Au" }, Area { town: "Berg" }],
    fields: ["religion"],
  }

  all
}

// `retracted_at` is how many reports had come before the retraction.
pub data Reported {
  family: Family,
  day: Day,
  report: Report,
  is_retracted: Bool = false,
  retracted_at: Size = 0,
}

// Returns the reports that count, by their indexes, in the order that they apply.
pub fn model_order(reports: [Reported], today: Day, family: Family) -> List<Size> {
  var order = List<Size>()
  for day in 1..=today {
    for at, each_report in reports {
      if each_report.family == family and each_report.day == day and not each_report.is_retracted {
        order.push(at)
      }
    }
  }

  order
}

pub fn model_view(reports: [Reported], order: [Size], office: Office) -> Fields? {
  var home: Place? = none, members: Value? = none, religion: Value? = none
  for at in order {
    match reports[at].report {
      :register(place) => (home, members, religion) = (place, none, none)
      :move(place) => if home is not none { home = place }
      :update(:members, value) => members = value
      :update(:religion, value) => religion = value
      :deregister => home = none
    }
  }

  place = try home
  var seen = Map<Text, Text>()
  match (office, place) {
    (:waste, :au_north | :au_south) | (:school, :au_north) => {
      if office is :waste { seen["street"] = place.name }
      if members is some(value) { seen["members"] = value.name }
    }
    (:tax, :au_north | :au_south | :berg) => if religion is some(value) {
      seen["religion"] = value.name
    }
    else => return none
  }

  seen
}

pub fn model_day(reports: [Reported], order: [Size], office: Office, day: Int) -> Fields? {
  model_view(reports, order.filter(at => reports[at].day <= day), office)
}

// `days` has the view on each day from `first_day` through today.
pub fn model_periods(days: [Fields?], first_day: Day) -> List<Period> {
  var periods = List<Period>()
  for start, view in days {
    fields = view else continue
    if start > 0 and days[start - 1] == view { continue }
    length = days[start..].find_where(later => later != view)
    through = length.map(count => march(first_day + start + count - 1))
    periods.push(Period { from: march(first_day + start), through, fields })
  }

  periods
}

pub fn listed_on(periods: [Period], day: Int) -> Fields? {
  periods.first_where(
    period => period.from <= march(day) <= (period.through else march(31))
  )?.fields
}

// Whether the office would notice this report, among those in `order`.
pub fn is_visible(reports: [Reported], order: [Size], office: Office, report: Size) -> Bool {
  at = order.find(report) else return false
  model_view(reports, order[..at], office) != model_view(reports, order[..at + 1], office)
}

pub fn last_turn(reports: [Reported], order: [Size], view: fn([Size]) -> Fields?) -> Int? {
  [1, 2, 3, 4].last_where(
    day => view(order.filter(at => reports[at].day <= day))
      != view(order.filter(at => reports[at].day < day))
  )
}

pub fn model_since(reports: [Reported], order: [Size], office: Office) -> time.Date? {
  march(try last_turn(reports, order, some_of => model_view(reports, some_of, office)))
}

// The reports that counted for a notice, and whose permit its office had then.
pub data Basis { order: List<Size>, permit: Office, periods_from: Day? = none }

// The view by the permit of the last notice, less the fields that have been struck off since.
pub fn model_view_then(reports: [Reported], order: [Size], last: Basis, office: Office) -> Fields? {
  var view = try model_view(reports, order, last.permit)
  view.retain((name, _) => permits()[office.name].fields.has(name))
  view
}

// What the office last took, as far as today's permit lets it see that.
pub fn model_previous(reports: [Reported], last: Basis, order: [Size], office: Office) -> Fields? {
  taken = try model_view_then(reports, last.order, last, office)
  if model_view(reports, last.order, office) is not none { return taken }
  for end in 0..=order.size {
    view = model_view(reports, order[..end], office) else continue
    if taken.keys().all(name => view.get(name) == taken[name]) { return taken }
  }

  Map<Text, Text>()
}

// The maps with pairs for keys are by the office and the household.
pub data Model {
  today: Day = 2,
  reports: List<Reported> = [],
  holdings: Map<(Office, Text), Fields> = Map(),
  lists: Map<(Office, Text), List<Period>> = Map(),
  // The basis of the last notice that was taken.
  told_from: Map<(Office, Text), Basis> = Map(),
  // The views that were rejected since the last restart.
  set_aside: Map<(Office, Text), View> = Map(),
  // Each of these offices has the permit that another began with.
  edited: Map<Office, Office> = Map(),
  periods_from: Map<Office, Day> = Map(),
  was_taken_back: Bool = false,
  // Each has periods, and has held just its view at some time since anything was last taken back.
  was_right: Set<(Office, Text)> = Set(),
}

pub fn Model.permit(self, office: Office) -> Office { @edited.get(office) else office }

pub fn Model.view(self, office: Office, family: Family) -> View {
  order = model_order(@reports, @today, family)
  fields = model_view(@reports, order, @permit(office))
  from = @periods_from.get(office) else return View { fields }
  days = @billed_days(office).map(day => model_day(@reports, order, @permit(office), day))
  View { fields, periods: model_periods(days, from) }
}

pub fn Model.billed_days(self, office: Office) -> List<Int> {
  from = @periods_from.get(office) else return []
  [1, 2, 3, 4].filter(day => from <= day <= @today)
}

pub fn Model.held(self, office: Office, family: Family) -> View {
  key = (office, copy family.name)
  View { fields: @holdings.get(key), periods: @lists.get(key) else [] }
}

// The days for which the office's periods aren't those that it should hold.
pub fn Model.differing_days(self, office: Office, family: Family) -> List<Int> {
  (held, view) = (@held(office, family), @view(office, family))
  @billed_days(office).filter(day => listed_on(held.periods, day) != listed_on(view.periods, day))
}

pub fn Model.is_set_aside(self, office: Office, family: Family) -> Bool {
  @set_aside.get((office, copy family.name)) is some(rejected) and rejected == @view(office, family)
}

pub fn Model.note_who_is_right(edit self) {
  for office in @periods_from.keys() {
    for family in Family.all {
      key = (office, copy family.name)

      // While the clock is behind what the office was told, its view leaves some of that out.
      if @told_from.get(key) is some(last) and last.order.any(at => @reports[at].day > @today) {
        continue
      }

      if @held(office, family) == @view(office, family) { @was_right.add(key) }
    }
  }
}

// The journal only has the permits that notices were written for. So under any other, being right
// is only known for as long as the office is due the same fields and days.
pub fn Model.forget_unrecorded_terms(edit self) {
  for key, last in @told_from {
    if last.permit != @permit(key.0) or last.periods_from != @periods_from.get(key.0) {
      @was_right.swap_remove(key)
    }
  }
}

// Whether the office holds fields that this report brought about, and that haven't been true at any
// time from its date on.
pub fn Model.is_misled_by(self, wrong: Size, last: Basis, order: [Size]) -> Bool {
  (held, day) = (model_view(@reports, last.order, last.permit), @reports[wrong].day)
  if model_since(@reports, last.order, last.permit) != march(day) { return false }

  // It was told that because of this report, and with it that would still be so on its date.
  with_it = (order + [wrong]).sorted_by(at => (@reports[at].day, at))
  if model_view(@reports, last.order.filter(at => at != wrong), last.permit) == held
      or model_day(@reports, with_it, last.permit, day) != held {
    return false
  }

  for end, at in order {
    if @reports[at].day < day or not is_visible(@reports, order, last.permit, at) { continue }
    if model_view(@reports, order[..end + 1], last.permit) == held { return false }
  }

  model_day(@reports, order, last.permit, day) != held
}
