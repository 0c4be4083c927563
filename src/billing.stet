// What a household's history means, day by day, to an office that has `periods_from`.
part of notices

import ./history { earlier_changes_counted_then }
import ./periods {
  are_longest, day_before, fields_on, has_no_change_after, is_in_order, listed_on, set_from,
  turning_days,
}

// All that an office holds about a household, or should. No list is the same as an empty one.
pub data View { fields: Fields? = none, periods: List<Period> = [] }

pub fn Knowledge.view(self) -> View { View { fields: @fields, periods: @periods else [] } }

pub fn Notice.view(self) -> View { View { fields: @fields, periods: @periods else [] } }

pub fn view_on(history: History, permit: Permit, today: time.Date) -> View {
  claim identical(result, due_view(history, permit, today))

  View { fields: permit.view(history.state_on(today)), periods: periods_on(history, permit, today) }
}

pub fn periods_on(history: History, permit: Permit, today: time.Date) -> List<Period> {
  claim identical(result, due_periods(history, permit, today))
  claim is_in_order(result) and are_longest(result)

  // For each day, they give just what the office may see of the household as it was then.
  claim every day: time.Date {
    if permit.periods_from is some(from) and from <= day <= today {
      listed_on(result, day) == view_of(history, permit, history.in_force(day))
    }
  }

  // They show no future change, no earlier day, and no field that's off the list.
  claim has_no_change_after(result, today)
  claim every period in result { permit.periods_from is some(from) and from <= period.from }
  claim every period in result { permit.allows(period.fields) }

  first_day = permit.first_day(today) else return []
  spec stages = stages_of(history, permit, history.in_force(today))
  proof stages_follow_dates(history, permit, history.in_force(today), today)
  prove every day: time.Date {
    if day <= today {
      staged_on(stages, day) == view_of(history, permit, history.in_force(day))
    }
  } by {
    stages_give_each_day(history, permit, history.in_force(today), day)
    earlier_changes_counted_then(history, day, today)
  }

  periods_of(timeline(history, permit, history.in_force(today)), first_day)
}

fn periods_of(stages: [Stage], first_day: time.Date) -> List<Period> {
  claim if are_by_date(stages) { follow(result, stages, first_day) }
  claim every period in result {
    first_day <= period.from and any stage in stages { identical(period.fields, stage.view) }
  }

  var periods = List<Period>()
  for done, stage in stages {
    invariant if are_by_date(stages) { follow(periods, stages[..done], first_day) }

    set_from(edit periods, max(stage.date, first_day), stage.view)
  }

  periods
}

// All that the office would be due after just these changes.
fn view_by(history: History, permit: Permit, positions: [Size], today: time.Date) -> View {
  view_from(timeline(history, permit, positions), permit, today)
}

fn view_from(stages: [Stage], permit: Permit, today: time.Date) -> View {
  first_day = permit.first_day(today) else return View { fields: view_after(stages) }
  View { fields: view_after(stages), periods: periods_of(stages, first_day) }
}

fn periods_by(
  history: History,
  permit: Permit,
  positions: [Size],
  first_day: time.Date,
) -> List<Period> {
  claim identical(result, built_from(stages_of(history, permit, positions), first_day))
  claim if history.are_by_date(positions) {
    give_each_day(result, history, permit, positions, first_day)
  }

  spec stages = stages_of(history, permit, positions)
  prove if history.are_by_date(positions) { are_by_date(stages) } by {
    stages_follow_dates(history, permit, positions, first_day)
  }

  prove every day: time.Date {
    if history.are_by_date(positions) {
      staged_on(stages, day) == view_of(history, permit, history.dated_by(positions, day))
    }
  } by {
    stages_give_each_day(history, permit, positions, day)
  }

  periods_of(timeline(history, permit, positions), first_day)
}

// ## Terms for the claims

// What `view_on` returns, in a form that a proof can use where the code doesn't call it.
pub spec fn due_view(history: History, permit: Permit, today: time.Date) -> View {
  View {
    fields: permit.view(history.state_on(today)),
    periods: due_periods(history, permit, today) else [],
  }
}

pub spec fn due_periods(history: History, permit: Permit, today: time.Date) -> List<Period>? {
  first_day = permit.first_day(today) else return List<Period>()
  built_from(stages_of(history, permit, history.in_force(today)), first_day)
}

// To a proof, this is none if the list would be too large.
fn built_from(stages: [Stage], first_day: time.Date) -> List<Period>? {
  periods_of(stages, first_day)
}

spec fn are_by_date(stages: [Stage]) -> Bool {
  every later in 0..stages.size {
    every earlier in 0..later { stages[earlier].date <= stages[later].date }
  }
}

// The view after all the stages up to the end of this day.
spec fn staged_on(stages: [Stage], day: time.Date) -> Fields? {
  claim (result is none and every stage in stages { day < stage.date }) or any at, stage in stages {
    stage.date <= day
      and identical(result, stage.view)
      and every later in at + 1..stages.size { day < stages[later].date }
  }

  last = try stages.last()
  if last.date <= day { last.view } else { staged_on(stages[..stages.size - 1], day) }
}

spec fn follow(periods: [Period], stages: [Stage], first_day: time.Date) -> Bool {
  is_in_order(periods)
    and are_longest(periods)
    and has_no_change_after(periods, max(stages.last()?.date else first_day, first_day))
    and every day: time.Date {
      if first_day <= day { listed_on(periods, day) == staged_on(stages, day) }
    }
}

spec fn give_each_day(
  periods: [Period],
  history: History,
  permit: Permit,
  positions: [Size],
  first_day: time.Date,
) -> Bool {
  is_in_order(periods) and every day: time.Date {
    if first_day <= day {
      listed_on(periods, day) == view_of(history, permit, history.dated_by(positions, day))
    }
  }
}
