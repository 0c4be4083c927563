// Words the difference between what an office holds about a household and what it should hold.
// Since a notice never describes a change itself, a backlog condenses to one notice, and a change
// that's retracted in time leaves none.
import json { Json }
import time
import ./changes { Household }
import ./history { History }
import ./permit { Fields, Permit }

pub type Kind = arrival | change | departure

pub data Notice {
  household: Text,
  kind: Kind,
  // What the office was told before was wrong, and hasn't merely gone out of date.
  is_correction: Bool = false,
  // The date from which this has been so, or none if the household never lived in the territory.
  since: time.Date?,
  // All that the office may hold from now on, or none for a departure.
  fields: Fields?,
}

pub Notice is Json { is_correction as "correction" }

// What an office has about a household. `basis` has the positions in the household's history of the
// changes that were in force when its last notice was written.
pub data Knowledge { fields: Fields? = none, basis: List<Size> = [] }

pub fn translate(
  household: Str,
  history: History,
  permit: Permit,
  known: Knowledge,
  today: time.Date,
) -> Notice? {
  // There's a notice exactly when something that the office can see has changed.
  claim (result is none) == (known.fields == permit.view(history.state_on(today)))

  claim if result is some(notice) { permit.allows(notice.fields) }

  // It leaves the office with exactly its view.
  claim if result is some(notice) {
    notice.household == household and notice.fields == permit.view(history.state_on(today))
  }

  claim if result is some(notice) {
    (notice.kind is :arrival) == (known.fields is none)
      and (notice.kind is :departure) == (notice.fields is none)
  }

  fields = permit.view(history.state_on(today))
  if fields == known.fields { return none }

  stages = timeline(history, permit, today)
  Notice {
    household,
    kind: kind_of(was_held: known.fields is not none, is_held: fields is not none),
    is_correction: was_misinformed(history, permit, known.basis, stages),
    since: last_visible_change(stages),
    fields,
  }
}

table kind_of(was_held: Bool, is_held: Bool) -> Kind {
  false | _     => :arrival
  true  | true  => :change
  true  | false => :departure
}

// The office's view after one of the changes in force.
data Stage { position: Size, date: time.Date, view: Fields? }

fn timeline(history: History, permit: Permit, today: time.Date) -> List<Stage> {
  var state: Household? = none, stages = List<Stage>()
  for position in history.in_force(today) {
    change = history.entries[position].change
    change.effect.value.apply(edit state)
    stages.push(Stage { position, date: change.date, view: permit.view(state) })
  }

  stages
}

// The date of any other change would tell the office of something that it may not know.
fn last_visible_change(stages: [Stage]) -> time.Date? {
  for at, stage in reverse stages {
    is_visible = if at == 0 { stage.view is not none } else { stage.view != stages[at - 1].view }
    if is_visible { return stage.date }
  }

  none
}

// Returns whether the office's last notice showed it something that has since been taken back.
fn was_misinformed(history: History, permit: Permit, basis: [Size], stages: [Stage]) -> Bool {
  in_force = Set.of(stages.map(stage => stage.position))
  standing = basis.filter(position => in_force.has(position))
  told = permit.view(history.replay(basis))
  if told == permit.view(history.replay(standing)) { return false }

  // A later change may have made it true after all, as when a move is retracted only to be reported
  // again with another date.
  later = if standing.last() is some(last) {
    stages[(stages.find_where(stage => stage.position == last) else panic("it's in force"))..]
  } else {
    stages
  }

  not later.any(stage => stage.view == told)
}
