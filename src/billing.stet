// What a household's history means, day by day, to an office that has `periods_from`.
part of notices

import ./periods { set_from }

// All that an office holds about a household, or should. No list is the same as an empty one.
pub data View { fields: Fields? = none, periods: List<Period> = [] }

pub fn Knowledge.view(self) -> View { View { fields: @fields, periods: @periods else [] } }

pub fn Notice.view(self) -> View { View { fields: @fields, periods: @periods else [] } }

pub fn view_on(history: History, permit: Permit, today: time.Date) -> View {
  View { fields: permit.view(history.state_on(today)), periods: periods_on(history, permit, today) }
}

pub fn periods_on(history: History, permit: Permit, today: time.Date) -> List<Period> {
  first_day = permit.first_day(today) else return []
  periods_of(timeline(history, permit, history.in_force(today)), first_day)
}

fn periods_of(stages: [Stage], first_day: time.Date) -> List<Period> {
  var periods = List<Period>()
  for stage in stages {
    set_from(edit periods, max(stage.date, first_day), stage.view)
  }

  periods
}
