// Words the difference between what an office holds about a household and what it should hold.
// Since a notice never describes a change itself, a backlog condenses to one notice, and a change
// that's retracted in time leaves none.
import time
import ./changes { Household }
import ./history { History }
import ./permit { Fields, Permit }

pub type Kind = arrival | change | departure

pub data Notice {
  household: Text,
  kind: Kind,
  // The date from which this has been so, or none if the household never lived in the territory.
  since: time.Date?,
  // All that the office may hold from now on, or none for a departure.
  fields: Fields?,
}

// `held` is what the office has about the household now.
pub fn translate(
  household: Str,
  history: History,
  permit: Permit,
  held: Fields?,
  today: time.Date,
) -> Notice? {
  // There's a notice exactly when something that the office can see has changed.
  claim (result is none) == (held == permit.view(history.state_on(today)))

  // It leaves the office with exactly its view.
  claim if result is some(notice) {
    notice.household == household and notice.fields == permit.view(history.state_on(today))
  }

  claim if result is some(notice) {
    (notice.kind is :arrival) == (held is none)
      and (notice.kind is :departure) == (notice.fields is none)
  }

  fields = permit.view(history.state_on(today))
  if fields == held { return none }

  kind: Kind = if held is none { :arrival } else if fields is none { :departure } else { :change }
  Notice { household, kind, since: last_visible_change(timeline(history, permit, today)), fields }
}

// The office's view after one of the changes in force.
data Stage { date: time.Date, view: Fields? }

fn timeline(history: History, permit: Permit, today: time.Date) -> List<Stage> {
  var state: Household? = none, stages = List<Stage>()
  for position in history.in_force(today) {
    change = history.entries[position].change
    change.effect.value.apply(edit state)
    stages.push(Stage { date: change.date, view: permit.view(state) })
  }

  stages
}

// The date of any other change would tell the office of something that it may not know.
fn last_visible_change(stages: [Stage]) -> time.Date? {
  for at, stage in reverse stages {
    is_visible = if at == 0 { stage.view is not none } else { stage.view != stages[at - 1].view }
    if is_visible { return stage.date }
  }

  none
}
