// A retraction is made good if the changes in its place leave the office holding just the right
// fields and periods. That sends no notice, so the office's Knowledge still names the retracted
// change. This finds such a moment again from the order in which the changes arrived. decision.stet
// has all the steps.
part of notices

// Returns whether an office with periods has been in the right since the last retraction, by the
// permit of its last notice or by today's. The `settled` changes had arrived by then, so they
// aren't new.
fn Case.is_made_good(self, settled: [Size]) -> Bool {
  // It takes periods.
  claim if result {
    @permit.periods_from is not none or @known.periods is not none
  }

  // Changes that still count give all that the office holds, or was shown of what it may still see.
  claim if result {
    is_borne_out(@known.view(), @history, @permit, @today)
      or (@known.periods is not none
        and is_borne_out(
          view_by(@history, @told_under, @known.basis, @today),
          @history,
          @told_under,
          @today,
        ))
  }

  given = @known.basis + settled

  // What it holds may have fields that have been struck off since, and those mustn't decide.
  if @known.periods is not none {
    shown = view_by(@history, @told_under, @known.basis, @today)
    if was_in_the_right(shown, @history, @told_under, given, @today) { return true }
  }

  was_in_the_right(@known.view(), @history, @permit, given, @today)
}

// An office mustn't seem to have been in the right just because something is left out that had come
// by the last retraction. Returns the changes that can't be.
fn Case.settled_changes(self, found: Replacements, turn: Fate) -> List<Size> {
  needed = if turn is :misleading(day) {
    visible_changes(@history, @permit, day)
  } else {
    found.due
  }

  needed.filter(at => at < found.count_at_retraction)
}

// Takes the new changes as they arrived, and returns whether at some point they give `held` again.
fn was_in_the_right(
  held: View,
  history: History,
  permit: Permit,
  basis: [Size],
  today: time.Date,
) -> Bool {
  claim if result {
    permit.periods_from is not none and is_borne_out(held, history, permit, today)
  }

  from = permit.periods_from else return false
  Search.new(held, candidates_of(history, permit, basis, today), from, today)
    .finds_right_point(history, permit)
}

// The candidates count today, and are in the order that they apply. A `count` is how many of the
// household's changes had arrived at some point.
data Search { held: View, candidates: List<Candidate>, from: time.Date, today: time.Date }

fn Search.new(take held: View, all: [Candidate], from: time.Date, today: time.Date) -> Search {
  standing = in_applying_order(all.filter(one => one.retraction is none))
  Search { held, candidates: standing, from, today }
}

fn Search.finds_right_point(self, history: History, permit: Permit) -> Bool {
  claim result
    == (@first_count() is some(first) and @finds_right_point_from(first, history, permit))
  claim if result and @has_only_what_counts(history) {
    is_borne_out(@held, history, permit, @today)
  }

  first = @first_count() else return false
  var count = first
  loop {
    invariant @finds_right_point_from(count, history, permit)
      == @finds_right_point_from(first, history, permit)

    day = @wrong_day(count, history, permit) else return true
    count = @next_count(count, day) else return false
  }
}

// Periods only begin or end on the date of a change. Returns the count by which there's one for
// each such day, or none if there never is.
fn Search.first_count(self) -> Int? {
  var count = 0
  for day in turning_days(@held.periods) {
    if day == @from { continue }
    first = try @candidates.get(@candidates.partition_point(one => one.date < day))
    if first.date != day { return none }
    if first.is_new { count = max(count, first.position + 1) }
  }

  count
}

// Returns the count with the next new change that could put this day right.
fn Search.next_count(self, count: Int, day: time.Date) -> Int? {
  claim if result is some(next) { count < next <= Size.largest() + 1 }

  later = positions_of(@candidates, one => one.is_new and one.position >= count and one.date <= day)
  (try later.min()) + 1
}

// Returns the first day that's wrong at this count. It's none if all was right until a new change
// took effect, since that one may have been held for later when the mend came.
fn Search.wrong_day(self, count: Int, history: History, permit: Permit) -> time.Date? {
  claim if result is none and @has_only_what_counts(history) {
    is_borne_out(@held, history, permit, @today)
  }

  stages = timeline(history, permit, @arrived(count))
  (day, news) = @divergence(stages, permit)
  earlier = @arrived(count, news)
  if view_by(history, permit, earlier, @today) == @held { none } else { day }
}

// Returns the first day on which these stages don't give what's held, or else today. With it comes
// the stage after the last that gave what's held for that day.
fn Search.divergence(self, stages: [Stage], permit: Permit) -> (time.Date, Stage?) {
  periods = view_from(stages, permit, @today).periods
  day = first_difference(@held.periods, periods, @from, @today) else @today
  right: Fields? = if day == @today { @held.fields } else { fields_on(@held.periods, day) }
  last_right = stages.find_last_where(stage => stage.date <= day and stage.view == right)
  (day, stages.get((last_right else -1) + 1))
}

// Returns the changes at this count, less the new ones that apply at `news` or after it.
fn Search.arrived(self, count: Int, news: Stage? = none) -> List<Size> {
  claim every at in result {
    any one in @candidates { one.position == at }
  }

  positions_of(
    @candidates,
    one => not one.is_new or (one.position < count and applies_before(one, news)),
  )
}

fn applies_before(candidate: Candidate, end: Stage?) -> Bool {
  stage = end else return true
  (candidate.date, candidate.position) < (stage.date, stage.position)
}

// ## Terms for the claims

// Whether some of the changes that count today give just this view.
spec fn is_borne_out(view: View, history: History, permit: Permit, today: time.Date) -> Bool {
  any positions: List<Size> {
    (every at in positions { history.counts(at, today) })
      and view_by(history, permit, positions, today) == view
  }
}

spec fn Search.has_only_what_counts(self, history: History) -> Bool {
  every one in @candidates { history.counts(one.position, @today) }
}

// What the loop in `finds_right_point` returns from this count on.
spec fn Search.finds_right_point_from(self, count: Int, history: History, permit: Permit) -> Bool {
  decreases Size.largest() + 1 - count

  day = @wrong_day(count, history, permit) else return true
  next = @next_count(count, day) else return false
  count < next <= Size.largest() + 1 and @finds_right_point_from(next, history, permit)
}
