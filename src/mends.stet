// A retraction is made good if the changes in its place leave the office holding just the right
// fields and periods. That sends no notice, so the office's Knowledge still names the retracted
// change. This finds such a moment again from the order in which the changes arrived.
part of notices

// Returns whether an office with periods has been in the right since the last retraction, by the
// permit of its last notice or by today's.
fn is_made_good(
  history: History,
  permit: Permit,
  then: Permit,
  known: Knowledge,
  today: time.Date,
) -> Bool {
  // What it holds may have fields that have been struck off since, and those mustn't decide.
  shown = view_by(history, then, known.basis, today)
  (known.periods is not none and is_restored(shown, history, then, known.basis, today))
    or is_restored(known.view(), history, permit, known.basis, today)
}

// A change that counts today. It's new if the office's last notice wasn't based on it.
data Report { position: Size, date: time.Date, is_new: Bool }

// Takes the new changes as they arrived, and returns whether at some point they give `held` again.
fn is_restored(
  held: View,
  history: History,
  permit: Permit,
  basis: [Size],
  today: time.Date,
) -> Bool {
  from = permit.periods_from else return false
  reports = reports_of(history, permit, basis, today)
  if not reports.any(report => report.is_new) { return false }

  var count = first_count(reports, held.periods, from) else return false
  loop {
    arrived = reports.filter(report => not report.is_new or report.position < count)
    wrong_day = find_wrong_day(held, history, permit, arrived, from, today) else return true

    // A change that's dated after that day can't put it right.
    count = next_count(reports, count, wrong_day) else return false
  }
}

// Leaves out the updates of hidden fields, so that they can't sway the search.
fn reports_of(history: History, permit: Permit, basis: [Size], today: time.Date) -> List<Report> {
  told = Set.of(basis)
  history.in_force(today).filter(at => not is_secret(history, permit, at)).map(at => Report {
    position: at,
    date: history.entries[at].change.date,
    is_new: not told.has(at),
  })
}

// Returns the first day on which these changes don't give `held`. It's none if they gave all of it
// until a new one took effect, since that may have been held for later when the mend came.
fn find_wrong_day(
  held: View,
  history: History,
  permit: Permit,
  arrived: [Report],
  from: time.Date,
  today: time.Date,
) -> time.Date? {
  stages = timeline(history, permit, arrived.map(report => report.position))
  day = first_difference(held.periods, view_from(stages, permit, today).periods, from, today)
    else today
  right: Fields? = if day == today { held.fields } else { fields_on(held.periods, day) }
  last_right = stages.find_last_where(stage => stage.date <= day and stage.view == right)
  earlier = without_news(arrived, stages.get((last_right else -1) + 1))
  if view_by(history, permit, earlier, today) == held { none } else { day }
}

// Leaves out the new changes that apply at this stage or after it.
fn without_news(reports: [Report], first: Stage?) -> List<Size> {
  reports
    .filter(report => {
      stage = first else return true
      not report.is_new or (report.date, report.position) < (stage.date, stage.position)
    })
    .map(report => report.position)
}

// Periods only begin or end on the date of a change. Returns how many changes have arrived by the
// time that there's one for each such day, or none if there never is.
fn first_count(reports: [Report], held: [Period], from: time.Date) -> Int? {
  var count = 0
  for day in turning_days(held) {
    if day == from { continue }
    first = try reports.get(reports.partition_point(report => report.date < day))
    if first.date != day { return none }
    if first.is_new { count = max(count, first.position + 1) }
  }

  count
}

// Returns how many changes have arrived with the next new one that's dated by this day.
fn next_count(reports: [Report], count: Int, day: time.Date) -> Int? {
  later =
    reports.filter(report => report.is_new and report.position >= count and report.date <= day)
  (try later.map(report => report.position).min()) + 1
}

// All that the office would be due after just these changes.
fn view_by(history: History, permit: Permit, positions: [Size], today: time.Date) -> View {
  view_from(timeline(history, permit, positions), permit, today)
}

fn view_from(stages: [Stage], permit: Permit, today: time.Date) -> View {
  first_day = permit.first_day(today) else return View { fields: view_after(stages) }
  View { fields: view_after(stages), periods: periods_of(stages, first_day) }
}

// An update of nothing but fields that aren't on the office's list.
fn is_secret(history: History, permit: Permit, at: Int) -> Bool {
  entry = history.entries.get(at) else return false
  entry.change.effect.value is :update(update)
    and not permit.fields.any(name => update.details.has(name))
}
