// Whether a retraction took back a day of the periods that an office holds. decision.stet has all
// the steps.
part of notices

// The periods by the changes that a notice was based on, and by those of them that still stand.
data Revision { told: List<Period>, standing: List<Period> }

fn revision_of(
  history: History,
  permit: Permit,
  basis: [Size],
  first_day: time.Date,
  today: time.Date,
) -> Revision {
  claim identical(result.told, built_from(stages_of(history, permit, basis), first_day))
  claim identical(
    result.standing,
    built_from(stages_of(history, permit, history.still_in_force(basis, today)), first_day),
  )

  claim if history.are_by_date(basis) {
    give_each_day(result.told, history, permit, basis, first_day)
      and give_each_day(
        result.standing,
        history,
        permit,
        history.still_in_force(basis, today),
        first_day,
      )
  }

  Revision {
    told: periods_by(history, permit, basis, first_day),
    standing: periods_by(history, permit, history.still_in_force(basis, today), first_day),
  }
}

// Returns whether `new` puts right a day of the office's list. Only
// the days that both permits cover count.
fn Case.corrects_periods(self, basis: [Size], new: [Period]) -> Bool {
  // It only does if a retraction has changed some day, in a way that both permits show.
  spec kept = @history.still_in_force(basis, @today)
  claim if result { kept != basis }
  claim if result and @history.are_by_date(basis) {
    any day: time.Date {
      day <= @today
        and shows_difference(@history, @permit, basis, kept, day)
        and shows_difference(@history, @told_under, basis, kept, day)
    }
  }

  (some(from), some(from_then)) = (@permit.periods_from, @told_under.periods_from) else return false
  first_day = max(from, from_then)
  lists = Lists {
    held: @known.periods else [],
    new,
    by_permit: revision_of(@history, @permit, basis, first_day, @today),
    by_told_under: revision_of(@history, @told_under, basis, first_day, @today),
  }

  day = lists.find_corrected_day(first_day, @today) else return false
  proof revision_shows_difference(lists.by_permit, @history, @permit, basis, kept, first_day, day)
  proof revision_shows_difference(
    lists.by_told_under, @history, @told_under, basis, kept, first_day, day,
  )
  true
}

// All that a day is judged by.
data Lists { held: List<Period>, new: List<Period>, by_permit: Revision, by_told_under: Revision }

// A day on which no list turns is judged like the one before it, so it needn't be looked at.
fn Lists.find_corrected_day(self, first_day: time.Date, today: time.Date) -> time.Date? {
  claim if result is some(day) {
    first_day <= day <= today
      and @by_permit.is_revised_on(day)
      and @by_told_under.is_revised_on(day)
  }

  days = [first_day]
    + turning_days(@held)
    + turning_days(@new)
    + @by_permit.turning_days()
    + @by_told_under.turning_days()
  for day in days {
    if first_day <= day <= today and @is_corrected_on(day, first_day) { return day }
  }

  none
}

fn Revision.turning_days(self) -> List<time.Date> { turning_days(@told) + turning_days(@standing) }

fn Lists.is_corrected_on(self, day: time.Date, first_day: time.Date) -> Bool {
  @is_taken_back_on(day) and (@differ_on(day) or (first_day < day and @is_brought_forward(day)))
}

fn Lists.differ_on(self, day: time.Date) -> Bool { fields_on(@held, day) != fields_on(@new, day) }

fn Lists.is_taken_back_on(self, day: time.Date) -> Bool {
  claim if result {
    @by_permit.is_revised_on(day) and @by_told_under.is_revised_on(day)
  }

  (held, shown) = (fields_on(@held, day), fields_on(@by_told_under.told, day))

  // A list from before `periods_from` is empty, whatever its changes say.
  (held is none) == (shown is none)
    and shown != fields_on(@by_told_under.standing, day)
    and loses_something(held, fields_on(@by_permit.told, day), fields_on(@by_permit.standing, day))
}

// Whether something that the office was told began on this day is now so on the day before. A date
// that's corrected to an earlier one changes none of the days that were taken back.
fn Lists.is_brought_forward(self, day: time.Date) -> Bool {
  eve = day_before(day) else return false
  @differ_on(eve)
    and has_begun(
      fields_on(@new, eve),
      fields_on(@by_permit.told, eve),
      fields_on(@by_permit.told, day),
    )
}

// Whether `view` has any part of the change from `before` to `after`.
fn has_begun(view: Fields?, before: Fields?, after: Fields?) -> Bool {
  (some(has), some(was), some(became)) = (view, before, after)
    else return (view is none) == (after is none) and (before is none) != (after is none)

  (was.keys() + became.keys()).any(
    name => has.get(name) == became.get(name) and was.get(name) != became.get(name)
  )
}

// ## Terms for the claims

spec fn Revision.is_revised_on(self, day: time.Date) -> Bool {
  not identical(@told, @standing)
    and if is_in_order(@told) and is_in_order(@standing) {
      listed_on(@told, day) != listed_on(@standing, day)
    }
}

// Whether the permit's periods cover this day, and give another view of it by the changes `a` than
// by `b`.
spec fn shows_difference(
  history: History,
  permit: Permit,
  a: [Size],
  b: [Size],
  day: time.Date,
) -> Bool {
  permit.periods_from is some(from)
    and from <= day
    and view_of(history, permit, history.dated_by(a, day))
      != view_of(history, permit, history.dated_by(b, day))
}

proof fn revision_shows_difference(
  revision: Revision,
  history: History,
  permit: Permit,
  basis: [Size],
  kept: [Size],
  first_day: time.Date,
  day: time.Date,
) {
  require permit.periods_from is some(from) and from <= first_day <= day
  require revision.is_revised_on(day)
  claim if give_each_day(revision.told, history, permit, basis, first_day)
      and give_each_day(revision.standing, history, permit, kept, first_day) {
    shows_difference(history, permit, basis, kept, day)
  } by {
    equals_differ_alike(
      listed_on(revision.told, day),
      listed_on(revision.standing, day),
      view_of(history, permit, history.dated_by(basis, day)),
      view_of(history, permit, history.dated_by(kept, day)),
    )
  }
}
