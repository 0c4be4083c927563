// A retraction is made good if the changes in its place leave the office holding just the right
// fields and periods. That sends no notice, so the office's Knowledge still names the retracted
// change. This finds such a moment again from the order in which the changes arrived.
part of notices

// Returns whether an office with periods has been in the right since the last retraction, by the
// permit of its last notice or by today's. The `settled` changes had arrived by then, so they
// aren't new.
fn is_made_good(
  history: History,
  permit: Permit,
  then: Permit,
  known: Knowledge,
  settled: [Size],
  today: time.Date,
) -> Bool {
  // It takes periods.
  claim if result { permit.periods_from is not none or known.periods is not none }

  // Changes that still count give all that the office holds, or was shown of what it may still see.
  claim if result {
    is_borne_out(known.view(), history, permit, today)
      or (known.periods is not none
        and is_borne_out(view_by(history, then, known.basis, today), history, then, today))
  }

  given = known.basis + settled

  // What it holds may have fields that have been struck off since, and those mustn't decide.
  if known.periods is not none {
    shown = view_by(history, then, known.basis, today)
    if was_in_the_right(shown, history, then, given, today) { return true }
  }

  was_in_the_right(known.view(), history, permit, given, today)
}

// An office mustn't seem to have been in the right just because something is left out that had come
// by the last retraction. Returns the changes that can't be.
fn settled_changes(
  history: History,
  permit: Permit,
  found: Replacements,
  turn: Fate,
) -> List<Size> {
  needed = if turn is :misleading(day) { visible_changes(history, permit, day) } else { found.due }

  needed.filter(at => at < found.count_at_retraction)
}

// Takes the new changes as they arrived, and returns whether at some point they give `held` again.
fn was_in_the_right(
  held: View,
  history: History,
  permit: Permit,
  basis: [Size],
  today: time.Date,
) -> Bool {
  claim if result {
    permit.periods_from is not none and is_borne_out(held, history, permit, today)
  }

  from = permit.periods_from else return false
  reports = reports_of(history, permit, basis, today)
  Search { held, reports, from, today }.finds_right_point(history, permit)
}

// A change that counts today. It's new if the office's last notice wasn't based on it.
data Report { position: Size, date: time.Date, is_new: Bool }

// Leaves out the updates of hidden fields, so that they can't sway the search.
fn reports_of(history: History, permit: Permit, basis: [Size], today: time.Date) -> List<Report> {
  spec positions = without_secrets(history, permit, history.in_force(today))
  claim result.size == positions.size and every index, at in positions {
    result[index]
      == Report { position: at, date: history.entries[at].change.date, is_new: not basis.has(at) }
  }

  told = Set.of(basis)
  visible_changes(history, permit, today).map(at => Report {
    position: at,
    date: history.entries[at].change.date,
    is_new: not told.has(at),
  })
}

// The reports are in the order that they apply. A `count` is how many of the household's changes
// had arrived at some point.
data Search { held: View, reports: List<Report>, from: time.Date, today: time.Date }

fn Search.finds_right_point(self, history: History, permit: Permit) -> Bool {
  claim result
    == (@first_count() is some(first) and @finds_right_point_from(first, history, permit))
  claim if result and @has_only_what_counts(history) {
    is_borne_out(@held, history, permit, @today)
  }

  first = @first_count() else return false
  var count = first
  loop {
    invariant @finds_right_point_from(count, history, permit)
      == @finds_right_point_from(first, history, permit)

    day = @wrong_day(count, history, permit) else return true
    count = @next_count(count, day) else return false
  }
}

// Periods only begin or end on the date of a change. Returns the count by which there's one for
// each such day, or none if there never is.
fn Search.first_count(self) -> Int? {
  var count = 0
  for day in turning_days(@held.periods) {
    if day == @from { continue }
    first = try @reports.get(@reports.partition_point(report => report.date < day))
    if first.date != day { return none }
    if first.is_new { count = max(count, first.position + 1) }
  }

  count
}

// Returns the count with the next new change that could put this day right.
fn Search.next_count(self, count: Int, day: time.Date) -> Int? {
  claim if result is some(next) { count < next <= Size.largest() + 1 }

  later =
    @reports.filter(report => report.is_new and report.position >= count and report.date <= day)
  (try later.map(report => report.position).min()) + 1
}

// Returns the first day that's wrong at this count. It's none if all was right until a new change
// took effect, since that one may have been held for later when the mend came.
fn Search.wrong_day(self, count: Int, history: History, permit: Permit) -> time.Date? {
  claim if result is none and @has_only_what_counts(history) {
    is_borne_out(@held, history, permit, @today)
  }

  stages = timeline(history, permit, @arrived(count))
  (day, news) = @divergence(stages, permit)
  earlier = @arrived(count, news)
  if view_by(history, permit, earlier, @today) == @held { none } else { day }
}

// Returns the first day on which these stages don't give what's held, or else today. With it comes
// the stage after the last that gave what's held for that day.
fn Search.divergence(self, stages: [Stage], permit: Permit) -> (time.Date, Stage?) {
  periods = view_from(stages, permit, @today).periods
  day = first_difference(@held.periods, periods, @from, @today) else @today
  right: Fields? = if day == @today { @held.fields } else { fields_on(@held.periods, day) }
  last_right = stages.find_last_where(stage => stage.date <= day and stage.view == right)
  (day, stages.get((last_right else -1) + 1))
}

// Returns the changes at this count, less the new ones that apply at `news` or after it.
fn Search.arrived(self, count: Int, news: Stage? = none) -> List<Size> {
  claim every at in result {
    any report in @reports { report.position == at }
  }

  @reports
    .filter(report => not report.is_new or (report.position < count and report.is_before(news)))
    .map(report => report.position)
}

fn Report.is_before(self, end: Stage?) -> Bool {
  stage = end else return true
  (@date, @position) < (stage.date, stage.position)
}

// ## Terms for the claims

// Whether some of the changes that count today give just this view.
spec fn is_borne_out(view: View, history: History, permit: Permit, today: time.Date) -> Bool {
  any positions: List<Size> {
    (every at in positions { history.counts(at, today) })
      and view_by(history, permit, positions, today) == view
  }
}

spec fn Search.has_only_what_counts(self, history: History) -> Bool {
  every report in @reports { history.counts(report.position, @today) }
}

// What the loop in `finds_right_point` returns from this count on.
spec fn Search.finds_right_point_from(self, count: Int, history: History, permit: Permit) -> Bool {
  decreases Size.largest() + 1 - count

  day = @wrong_day(count, history, permit) else return true
  next = @next_count(count, day) else return false
  count < next <= Size.largest() + 1 and @finds_right_point_from(next, history, permit)
}
