// Repeats the method of corrections/decision.stet, step by step, but slowly and on the model's
// reports. It catches a slip in that code or in its shortcuts. It can't show that the method is
// what a user wants, since it shares the method's mistakes.
import ../periods { Period }
import ../permit { Fields }
import ./model {
  Basis, Day, Family, Model, Office, Report, Reported, is_visible, last_turn, listed_on, model_day,
  model_order, model_periods, model_view, model_view_then, permits,
}

pub fn needs_correction(
  model: Model,
  office: Office,
  family: Family,
  differing_days: [Int],
) -> Bool {
  last = model.told_from.get((office, copy family.name)) else return false
  order = model_order(model.reports, model.today, family)
  if last.order.all(at => order.has(at)) { return false }
  if order.all(
    at => last.order.has(at) or is_hidden(model.reports[at].report, model.permit(office))
  ) {
    return takes_back(model, office, family, last, differing_days)
  }

  (mended, timely, count) = find_replacements(model, family, last, model.permit(office))
  but_for_retraction = view_but_for_retraction(model.reports, mended, order, model.permit(office))
  is_misled =
    but_for_retraction == some(model_view(model.reports, mended.order, model.permit(office)))
  since = told_since(model.reports, mended, model.permit(office)) else 0
  late = order.filter(at => model.reports[at].day <= since)
  due = timely.order.filter(
    at => last.order.any(
      told => model.reports[at].day <= model.reports[told].day
        and not is_hidden(model.reports[told].report, model.permit(office))
    )
  )
  settled = (if is_misled { late } else { due }).filter(at => at < count)
  (but_for_retraction is not none
      or [mended, timely].any(basis => takes_back(model, office, family, basis, differing_days)))
    and not is_made_good(model, office, family, settled)
}

// ## Step 2: replacements

// Returns the basis with all its replacements and with the timely ones, and how many reports had
// come before the last retraction.
pub fn find_replacements(
  model: Model,
  family: Family,
  last: Basis,
  permit: Office,
) -> (Basis, Basis, Size) {
  var pool = List<Size>()
  for at, reported in model.reports {
    if reported.family == family
        and not is_hidden(reported.report, permit)
        and (last.order.has(at) or reported.day <= model.today) {
      pool.push(at)
    }
  }

  pool.sort_by(at => model.reports[at].day)
  registrations = pool.filter(at => model.reports[at].report is :register(_))
  var start = last.periods_from else 1
  if last.periods_from is none
      and registrations.first_where(at => last.order.has(at)) is some(was)
      and registrations.first_where(at => model_order(model.reports, model.today, family).has(at))
        is some(now) {
    start = max(model.reports[was].day, model.reports[now].day)
  }

  since = told_since(model.reports, last, permit)
  days = [1, 2, 3, 4].filter(day => day >= start or day + 1 >= (since else 0))
  new = pool.filter(at => not last.order.has(at))
  var timely = pool.filter(at => last.order.has(at))
  var replacer = Replacer { reports: model.reports, last, permit, pool, days, basis: timely, new }
  for arrival in new.sorted() + [model.reports.size] {
    for count in arrival..=arrival + 1 {
      if not replacer.replace_at(count, arrival, model.today) { timely = replacer.basis }
    }
  }

  count = pool.map(at => model.reports[at].retracted_at).max() else 0
  (Basis { ..last, order: replacer.basis }, Basis { ..last, order: timely }, count)
}

fn is_hidden(report: Report, permit: Office) -> Bool {
  report is :update(detail, _) and not permits()[permit.name].fields.has(detail.name)
}

// Replaces reports in the basis of a notice. `pool` has all that the office could come to know of,
// in the order that they apply, and `new` those that have never been in the basis.
data Replacer {
  reports: [Reported],
  last: Basis,
  permit: Office,
  pool: List<Size>,
  days: List<Int>,
  basis: List<Size>,
  new: List<Size>,
  vacancies: Int = 0,
}

// Puts each of these into the basis or takes it out, unless that alters a day. Returns those it
// did.
fn Replacer.toggle(edit self, candidates: [Size]) -> List<Size> {
  var done = List<Size>()
  for candidate in candidates {
    other = @pool.filter(at => @basis.has(at) != (at == candidate))
    if @days.all(day => @view(other, day) == @view(@last.order, day)) {
      @basis = other
      done.push(candidate)
    }
  }

  done
}

fn Replacer.view(self, order: [Size], day: Int) -> Fields? {
  model_view_then(@reports, order.filter(at => @reports[at].day <= day), @last, @permit)
}

// Replaces what it can after `count` reports, and the retractions that came before report
// `horizon`. Returns whether there's news of a day in the basis.
fn Replacer.replace_at(edit self, count: Size, horizon: Size, today: Day) -> Bool {
  gone = @pool.filter(
    at => (@reports[at].is_retracted or @reports[at].day > today)
      and @reports[at].retracted_at <= horizon
  )
  waiting = @new.filter(at => at < count and not gone.has(at))
  before = @basis.size
  unseen = @toggle(waiting.reversed()).reversed()
  _ = @toggle(@basis.filter(at => gone.has(at)))
  dropped = @pool.filter(at => not @new.has(at) and not @basis.has(at))
  has_cover = @basis.any(at => gone.has(at))
  var needless = @toggle(unseen)
  needless.retain(
    at => not has_cover or dropped.any(other => @reports[other].day == @reports[at].day)
  )
  @vacancies = max(@vacancies + before - @basis.size, 0)
  spares = needless.filter(at => needless.count(other => other < at) < @vacancies)
  filled = @toggle(spares.reversed())
  @vacancies -= filled.size
  @new = @new.filter(at => not @basis.has(at))
  waiting.any(
    news => not unseen.has(news) and @basis.any(at => @reports[news].day <= @reports[at].day)
  )
}

// ## Step 3: what was taken back

fn takes_back(
  model: Model,
  office: Office,
  family: Family,
  last: Basis,
  differing_days: [Int],
) -> Bool {
  key = (office, copy family.name)
  permit = model.permit(office)
  order = model_order(model.reports, model.today, family)
  by_fields = takes_back_fields(model.reports, last, order, permit)
  if not model.periods_from.has(office) or not model.lists.has(key) { return by_fields }

  (by_fields and model.holdings.get(key) != model.view(office, family).fields)
    or differing_days.any(day => is_taken_back(model.reports, last, model.lists[key], permit, day))
    or differing_days.any(
      day => day < model.today
        and is_taken_back(model.reports, last, model.lists[key], permit, day + 1)
        and last.periods_from != day + 1
        and begins_earlier(model.reports, last, order, permit, day)
    )
}

// `last` is for the last notice that the office took.
fn takes_back_fields(reports: [Reported], last: Basis, order: [Size], office: Office) -> Bool {
  told = model_view(reports, last.order, office)
  standing = last.order.filter(at => order.has(at))
  if not differed_then(reports, last, standing, office) { return false }
  if not differs_now(reports, last, last.order, standing, office) { return false }

  // It isn't one if that has been true at any time since the last visible report that stands.
  last_visible = order.find_last_where(
    at => standing.has(at)
      and (is_visible(reports, standing, office, at) or is_visible(reports, order, office, at))
  )
  not is_borne_out(reports, last, order, office, from: (last_visible else -1) + 1)
}

// Whether the office could see, when it was told, that these aren't the same. A field that has been
// struck off since is hidden, and doesn't count.
fn differed_then(reports: [Reported], last: Basis, standing: [Size], office: Office) -> Bool {
  (a, b) =
    (model_view(reports, last.order, last.permit), model_view(reports, standing, last.permit))
  (some(was), some(stands)) = (a, b) else return a != b
  permits()[office.name].fields.any(name => was.get(name) != stands.get(name))
}

// Whether they differ by today's permit, leaving out values that the office doesn't hold.
fn differs_now(
  reports: [Reported],
  last: Basis,
  told: [Size],
  standing: [Size],
  office: Office,
) -> Bool {
  (a, b) = (model_view(reports, told, office), model_view(reports, standing, office))
  (some(held), some(was), some(stands)) =
    (model_view(reports, last.order, last.permit), a, b) else return a != b
  permits()[office.name].fields
    .any(name => was.get(name) == held.get(name) and was.get(name) != stands.get(name))
}

fn told_since(reports: [Reported], last: Basis, office: Office) -> Int? {
  last_turn(reports, last.order, order => model_view_then(reports, order, last, office))
}

// Whether `from` or more of the reports give what the office was told, on its date or later.
fn is_borne_out(
  reports: [Reported],
  last: Basis,
  order: [Size],
  office: Office,
  from: Int,
) -> Bool {
  (told, since) =
    (model_view(reports, last.order, office), told_since(reports, last, office) else 0)
  for count in from..=order.size {
    is_over = order[..count].all(
      at => reports[at].day < since or not is_visible(reports, order, office, at)
    ) and order[count..].any(at => reports[at].day <= since)
    if not is_over and model_view(reports, order[..count], office) == told { return true }
  }

  false
}

// Whether a retraction took back what the office's list shows for this day.
fn is_taken_back(
  reports: [Reported],
  last: Basis,
  held: [Period],
  office: Office,
  day: Int,
) -> Bool {
  from = last.periods_from else return false
  told = Basis { ..last, order: last.order.filter(at => reports[at].day <= day) }
  standing = told.order.filter(at => not reports[at].is_retracted)
  from <= day
    and (listed_on(held, day) is none) == (model_view(reports, told.order, told.permit) is none)
    and differed_then(reports, told, standing, office)
    and differs_now(reports, told, told.order, standing, office)
}

// Whether the household is there, and each of its fields.
fn facts_of(view: Fields?) -> List<Text> {
  fields = view else return ["away"]
  ["here"] + ["street", "members", "religion"].map(name => "{name}={fields.get(name) else ""}")
}

// Whether something that the office was told began on the next day is now so on this one.
fn begins_earlier(
  reports: [Reported],
  last: Basis,
  order: [Size],
  office: Office,
  day: Int,
) -> Bool {
  before = facts_of(model_day(reports, last.order, office, day))
  after = facts_of(model_day(reports, last.order, office, day + 1))
  facts_of(model_day(reports, order, office, day))
    .any(fact => after.has(fact) and not before.has(fact))
}

// ## Step 4: the last turn

// If the last change that the office was told of has been taken back, and never came true, returns
// the view that the late reports would give with it.
fn view_but_for_retraction(
  reports: [Reported],
  last: Basis,
  order: [Size],
  office: Office,
) -> Fields?? {
  day = try told_since(reports, last, office)
  recent = last.order.filter(at => reports[at].day >= day)
  updated = Basis {
    ..last,
    order: order.filter(at => reports[at].day <= day and not recent.has(at)) + recent,
  }

  standing = updated.order.filter(at => order.has(at))
  if is_borne_out(reports, last, order, office, from: 0)
      or not differed_then(reports, updated, standing, office)
      or not differs_now(reports, last, updated.order, standing, office) {
    return none
  }

  some(model_view(reports, updated.order, office))
}

// ## Step 5: made good

pub fn is_made_good(model: Model, office: Office, family: Family, settled: [Size]) -> Bool {
  key = (office, copy family.name)
  last = model.told_from.get(key) else return false
  (order, permit) = (model_order(model.reports, model.today, family), model.permit(office))
  if last.periods_from is some(from) {
    days = days_from(model, from)
    shown = days.map(
      day => model_view_then(
        model.reports,
        last.order.filter(at => model.reports[at].day <= day),
        last,
        permit,
      )
    )
    if was_in_the_right(
      model.reports,
      last.order + settled,
      order,
      days,
      shown,
      some_of => model_view_then(model.reports, some_of, last, permit),
    ) {
      return true
    }
  }

  from = model.periods_from.get(office) else return false
  (held, days) = (model.held(office, family), days_from(model, from))
  views = days.map(day => if day == 4 { held.fields } else { listed_on(held.periods, day) })
  held.periods == (if from <= model.today { model_periods(views, from) } else { [] })
    and was_in_the_right(
      model.reports,
      last.order + settled,
      order,
      days,
      views,
      some_of => model_view(model.reports, some_of, permit),
    )
}

// The days that periods reach to, or just the last if they haven't begun and only fields count.
fn days_from(model: Model, from: Day) -> List<Int> {
  if from <= model.today { [1, 2, 3, 4].filter(day => from <= day) } else { [4] }
}

// Takes the reports that are new to the office as they arrived. Returns whether at some point they
// give `held`, or did until one of them took effect. It has a view for each of these days.
fn was_in_the_right(
  reports: [Reported],
  given: [Size],
  order: [Size],
  days: [Int],
  held: [Fields?],
  view: fn([Size]) -> Fields?,
) -> Bool {
  for count in 0..=reports.size {
    arrived = order.filter(at => given.has(at) or at < count)
    wrong = first_wrong(reports, arrived, days, held, view) else return true

    // The news begins with the first visible report after that day's view was last right.
    var news: Size? = none
    for end, at in arrived {
      if reports[at].day <= days[wrong] and view(arrived[..end + 1]) == held[wrong] {
        news = none
      } else if news is none and view(arrived[..end + 1]) != view(arrived[..end]) {
        news = end
      }
    }

    cut = news else arrived.size
    earlier = arrived[..cut] + arrived[cut..].filter(at => given.has(at))
    if first_wrong(reports, earlier, days, held, view) is none { return true }
  }

  false
}

fn first_wrong(
  reports: [Reported],
  order: [Size],
  days: [Int],
  held: [Fields?],
  view: fn([Size]) -> Fields?,
) -> Size? {
  for index, day in days {
    if view(order.filter(at => reports[at].day <= day)) != held[index] { return index }
  }

  none
}
