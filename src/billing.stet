// What a household's history means, day by day, to an office that has `periods_from`.
part of notices

import ./history { earlier_changes_counted_then }
import ./periods {
  are_longest, day_before, fields_on, has_no_change_after, is_in_order, listed_on, set_from,
  turning_days,
}

// All that an office holds about a household, or should. No list is the same as an empty one.
pub data View { fields: Fields? = none, periods: List<Period> = [] }

pub fn Knowledge.view(self) -> View { View { fields: @fields, periods: @periods else [] } }

pub fn Notice.view(self) -> View { View { fields: @fields, periods: @periods else [] } }

pub fn view_on(history: History, permit: Permit, today: time.Date) -> View {
  claim identical(result, due_view(history, permit, today))

  View { fields: permit.view(history.state_on(today)), periods: periods_on(history, permit, today) }
}

pub fn periods_on(history: History, permit: Permit, today: time.Date) -> List<Period> {
  claim identical(result, due_periods(history, permit, today))
  claim is_in_order(result) and are_longest(result)

  // For each day, they give just what the office may see of the household as it was then.
  claim every day: time.Date {
    if permit.periods_from is some(from) and from <= day <= today {
      listed_on(result, day) == view_of(history, permit, history.in_force(day))
    }
  }

  // They show no future change, no earlier day, and no field that's off the list.
  claim has_no_change_after(result, today)
  claim every period in result { permit.periods_from is some(from) and from <= period.from }
  claim every period in result { permit.allows(period.fields) }

  first_day = permit.first_day(today) else return []
  spec stages = stages_of(history, permit, history.in_force(today))
  proof stages_follow_dates(history, permit, history.in_force(today), today)
  prove every day: time.Date {
    if day <= today {
      staged_on(stages, day) == view_of(history, permit, history.in_force(day))
    }
  } by {
    stages_give_each_day(history, permit, history.in_force(today), day)
    earlier_changes_counted_then(history, day, today)
  }

  periods_of(timeline(history, permit, history.in_force(today)), first_day)
}

fn periods_of(stages: [Stage], first_day: time.Date) -> List<Period> {
  claim if are_by_date(stages) { follow(result, stages, first_day) }
  claim every period in result {
    first_day <= period.from and any stage in stages { identical(period.fields, stage.view) }
  }

  var periods = List<Period>()
  for done, stage in stages {
    invariant if are_by_date(stages) { follow(periods, stages[..done], first_day) }

    set_from(edit periods, max(stage.date, first_day), stage.view)
  }

  periods
}

// ## Corrections

// The periods by the changes that a notice was based on, and by those of them that still stand.
data Revision { told: List<Period>, standing: List<Period> }

fn revision_of(
  history: History,
  permit: Permit,
  basis: [Size],
  first_day: time.Date,
  today: time.Date,
) -> Revision {
  claim identical(result.told, built_from(stages_of(history, permit, basis), first_day))
  claim identical(
    result.standing,
    built_from(stages_of(history, permit, history.still_in_force(basis, today)), first_day),
  )

  claim if history.are_by_date(basis) {
    give_each_day(result.told, history, permit, basis, first_day)
      and give_each_day(
        result.standing,
        history,
        permit,
        history.still_in_force(basis, today),
        first_day,
      )
  }

  Revision {
    told: periods_by(history, permit, basis, first_day),
    standing: periods_by(history, permit, history.still_in_force(basis, today), first_day),
  }
}

fn periods_by(
  history: History,
  permit: Permit,
  positions: [Size],
  first_day: time.Date,
) -> List<Period> {
  claim identical(result, built_from(stages_of(history, permit, positions), first_day))
  claim if history.are_by_date(positions) {
    give_each_day(result, history, permit, positions, first_day)
  }

  spec stages = stages_of(history, permit, positions)
  prove if history.are_by_date(positions) { are_by_date(stages) } by {
    stages_follow_dates(history, permit, positions, first_day)
  }

  prove every day: time.Date {
    if history.are_by_date(positions) {
      staged_on(stages, day) == view_of(history, permit, history.dated_by(positions, day))
    }
  } by {
    stages_give_each_day(history, permit, positions, day)
  }

  periods_of(timeline(history, permit, positions), first_day)
}

// Returns whether `new` puts right a day of the office's list. `then` is the permit that it had for
// that list, and only the days that both permits cover count.
fn corrects_periods(
  history: History,
  permit: Permit,
  then: Permit,
  known: Knowledge,
  new: [Period],
  today: time.Date,
) -> Bool {
  // It only does if a retraction has changed some day, in a way that both permits show.
  spec kept = history.still_in_force(known.basis, today)
  claim if result { kept != known.basis }
  claim if result and history.are_by_date(known.basis) {
    any day: time.Date {
      day <= today
        and shows_difference(history, permit, known.basis, kept, day)
        and shows_difference(history, then, known.basis, kept, day)
    }
  }

  (some(from), some(from_then)) = (permit.periods_from, then.periods_from) else return false
  first_day = max(from, from_then)
  lists = Lists {
    held: known.periods else [],
    new,
    now: revision_of(history, permit, known.basis, first_day, today),
    then: revision_of(history, then, known.basis, first_day, today),
  }

  day = lists.find_corrected_day(first_day, today) else return false
  proof revision_shows_difference(lists.now, history, permit, known.basis, kept, first_day, day)
  proof revision_shows_difference(lists.then, history, then, known.basis, kept, first_day, day)
  true
}

// All that a correction is judged by. `now` is by today's permit, and `then` by the earlier one.
data Lists { held: List<Period>, new: List<Period>, now: Revision, then: Revision }

// A day on which no list turns is judged like the one before it, so it needn't be looked at.
fn Lists.find_corrected_day(self, first_day: time.Date, today: time.Date) -> time.Date? {
  claim if result is some(day) {
    first_day <= day <= today and @now.is_revised_on(day) and @then.is_revised_on(day)
  }

  days = [first_day]
    + turning_days(@held)
    + turning_days(@new)
    + @now.turning_days()
    + @then.turning_days()
  for day in days {
    if first_day <= day <= today and @is_corrected_on(day, first_day) { return day }
  }

  none
}

fn Revision.turning_days(self) -> List<time.Date> { turning_days(@told) + turning_days(@standing) }

fn Lists.is_corrected_on(self, day: time.Date, first_day: time.Date) -> Bool {
  @is_taken_back_on(day) and (@differ_on(day) or (first_day < day and @is_brought_forward(day)))
}

fn Lists.differ_on(self, day: time.Date) -> Bool { fields_on(@held, day) != fields_on(@new, day) }

fn Lists.is_taken_back_on(self, day: time.Date) -> Bool {
  claim if result { @now.is_revised_on(day) and @then.is_revised_on(day) }

  (held, shown) = (fields_on(@held, day), fields_on(@then.told, day))

  // A list from before `periods_from` is empty, whatever its changes say.
  (held is none) == (shown is none)
    and shown != fields_on(@then.standing, day)
    and loses_something(held, fields_on(@now.told, day), fields_on(@now.standing, day))
}

// Whether something that the office was told began on this day is now so on the day before. A date
// that's corrected to an earlier one changes none of the days that were taken back.
fn Lists.is_brought_forward(self, day: time.Date) -> Bool {
  eve = day_before(day) else return false
  @differ_on(eve)
    and has_begun(fields_on(@new, eve), fields_on(@now.told, eve), fields_on(@now.told, day))
}

// Whether `view` has any part of the change from `before` to `after`.
fn has_begun(view: Fields?, before: Fields?, after: Fields?) -> Bool {
  (some(has), some(was), some(became)) = (view, before, after)
    else return (view is none) == (after is none) and (before is none) != (after is none)

  (was.keys() + became.keys()).any(
    name => has.get(name) == became.get(name) and was.get(name) != became.get(name)
  )
}

// ## Terms for the claims

// What `view_on` returns, in a form that a proof can use where the code doesn't call it.
pub spec fn due_view(history: History, permit: Permit, today: time.Date) -> View {
  View {
    fields: permit.view(history.state_on(today)),
    periods: due_periods(history, permit, today) else [],
  }
}

pub spec fn due_periods(history: History, permit: Permit, today: time.Date) -> List<Period>? {
  first_day = permit.first_day(today) else return List<Period>()
  built_from(stages_of(history, permit, history.in_force(today)), first_day)
}

// To a proof, this is none if the list would be too large.
fn built_from(stages: [Stage], first_day: time.Date) -> List<Period>? {
  periods_of(stages, first_day)
}

spec fn are_by_date(stages: [Stage]) -> Bool {
  every later in 0..stages.size {
    every earlier in 0..later { stages[earlier].date <= stages[later].date }
  }
}

// The view after all the stages up to the end of this day.
spec fn staged_on(stages: [Stage], day: time.Date) -> Fields? {
  claim (result is none and every stage in stages { day < stage.date }) or any at, stage in stages {
    stage.date <= day
      and identical(result, stage.view)
      and every later in at + 1..stages.size { day < stages[later].date }
  }

  last = try stages.last()
  if last.date <= day { last.view } else { staged_on(stages[..stages.size - 1], day) }
}

spec fn follow(periods: [Period], stages: [Stage], first_day: time.Date) -> Bool {
  is_in_order(periods)
    and are_longest(periods)
    and has_no_change_after(periods, max(stages.last()?.date else first_day, first_day))
    and every day: time.Date {
      if first_day <= day { listed_on(periods, day) == staged_on(stages, day) }
    }
}

spec fn give_each_day(
  periods: [Period],
  history: History,
  permit: Permit,
  positions: [Size],
  first_day: time.Date,
) -> Bool {
  is_in_order(periods) and every day: time.Date {
    if first_day <= day {
      listed_on(periods, day) == view_of(history, permit, history.dated_by(positions, day))
    }
  }
}

spec fn Revision.is_revised_on(self, day: time.Date) -> Bool {
  not identical(@told, @standing)
    and if is_in_order(@told) and is_in_order(@standing) {
      listed_on(@told, day) != listed_on(@standing, day)
    }
}

// Whether the permit's periods cover this day, and give another view of it by the changes `a` than
// by `b`.
spec fn shows_difference(
  history: History,
  permit: Permit,
  a: [Size],
  b: [Size],
  day: time.Date,
) -> Bool {
  permit.periods_from is some(from)
    and from <= day
    and view_of(history, permit, history.dated_by(a, day))
      != view_of(history, permit, history.dated_by(b, day))
}
