// Words the difference between what an office holds about a household and what it should hold.
// Since a notice never describes a change itself, a backlog condenses to one notice, and a change
// that's retracted in time leaves none.
part billing, billing_lemmas, secrecy
part corrections/decision, corrections/by_fields, corrections/by_days, corrections/last_turn
part corrections/made_good

import json { Json }
import time
import ./changes { Household }
import ./history { History }
import ./periods { Period, first_difference }
import ./permit { Fields, Permit, fewer_fields_show_less }
import ./secrets { is_secret, visible_changes, without_secrets }

pub type Kind = arrival | change | departure | history

pub data Notice {
  household: Text,
  kind: Kind,
  // What the office was told before was wrong, and hasn't merely gone out of date.
  is_correction: Bool = false,
  // The last day whose view differs from the day before's, if there is one.
  since: time.Date?,
  // The household as the office may see it today, or none if it doesn't live in the territory.
  fields: Fields?,
  // The fields that a change or a departure replaces, if the office asks for them.
  previous: Fields? = none,
  // Replaces the list that the office holds.
  periods: List<Period>? = none,
  // The first day for which those two lists differ, where the office starts billing again.
  differs_from: time.Date? = none,
}

pub Notice is Json { is_correction as "correction" }

// What an office has about a household. `basis` has the positions in the household's history of the
// changes that were in force when its last notice was written. `permit_at` is the position on the
// office's desk of the permit that it had then, if that was recorded. `periods` is none if that
// notice had no list.
pub data Knowledge {
  fields: Fields? = none,
  basis: List<Size> = [],
  permit_at: Size? = none,
  periods: List<Period>? = none,
}

// `told_under` is the permit that the office had for its last notice. If that isn't known, it's
// taken to be today's.
pub fn translate(
  household: Str,
  history: History,
  permit: Permit,
  known: Knowledge,
  today: time.Date,
  told_under: Permit? = none,
  with_previous: Bool = false,
) -> Notice? {
  // There's a notice exactly when something that the office can see has changed.
  claim (result is none) == (known.view() == due_view(history, permit, today))

  claim if result is some(notice) { notice.is_allowed_by(permit) }

  // It leaves the office with exactly its view.
  claim if result is some(notice) {
    notice.household == household and identical(notice.view(), due_view(history, permit, today))
  }

  claim if result is some(notice) {
    notice.differs_from
      == if permit.periods_from is some(from) {
        first_difference(known.view().periods, notice.view().periods, from, today)
      } else {
        none
      }
  }

  // It only has a list for an office that asks for periods, or still holds some.
  claim if result is some(notice) {
    (notice.periods is none) == (permit.periods_from is none and known.view().periods.is_empty())
  }

  claim if result is some(notice) {
    (notice.kind is :history) == (notice.fields == known.fields)
      and (notice.kind is :arrival) == (known.fields is none and notice.fields is not none)
      and (notice.kind is :departure) == (known.fields is not none and notice.fields is none)
  }

  // Just a change or a departure says what it replaces, and only to an office that asks.
  claim if result is some(notice) {
    (notice.previous is not none) == (with_previous and notice.kind is :change | :departure)
  }

  // That never tells the office anything that it doesn't hold.
  claim if result is some(notice) and notice.previous is some(previous) {
    known.fields is some(taken) and every name, value in previous { taken.get(name) == value }
  }

  // It's all that the office holds, if the office still has that place and those fields.
  claim if result is some(notice)
      and notice.previous is not none
      and view_of(history, permit, known.basis) is not none
      and permit.allows(known.fields) {
    notice.previous == known.fields
  }

  claim if result is some(notice) and notice.previous is not none {
    stages = stages_of(history, permit, history.in_force(today))
    has_place = view_of(history, permit, known.basis) is not none
    identical(notice.previous, repeatable_fields(known.fields, permit, has_place, stages))
  }

  claim if result is some(notice) { is_last_turn(notice.since, history, permit, today) }

  // New fields are always a correction if nothing has happened since the last notice but
  // retractions.
  claim if result is some(notice)
      and notice.kind is not :history
      and has_only_retractions(history, permit, known, today, told_under) {
    notice.is_correction
  }

  claim if result is some(notice) {
    notice.since == since_of(stages_of(history, permit, history.in_force(today)))
      and notice.is_correction == is_correction(history, permit, known, today, told_under)
  }

  fields = permit.view(history.state_on(today))
  periods = periods_on(history, permit, today)
  held = known.periods else []
  prove identical(due_view(history, permit, today), View { fields, periods })
  if known.fields == fields and held == periods { return none }

  stages = timeline(history, permit, history.in_force(today))
  prove identical(fields, view_of(history, permit, history.in_force(today)))
  proof since_is_last_turn(since_of(stages), history, permit, today)
  kind = kind_of(
    is_same: fields == known.fields,
    was_held: known.fields is not none,
    is_held: fields is not none,
  )
  Notice {
    household,
    kind,
    is_correction: is_correction(history, permit, known, today, told_under),
    since: since_of(stages),
    fields,
    previous: if with_previous and kind is :change | :departure {
      has_place = permit.view(history.replay(known.basis)) is not none
      repeatable_fields(known.fields, permit, has_place, stages)
    } else {
      none
    },
    periods: if permit.periods_from is none and held.is_empty() { none } else { periods },
    differs_from: if permit.periods_from is some(from) {
      first_difference(held, periods, from, today)
    } else {
      none
    },
  }
}

table kind_of(is_same: Bool, was_held: Bool, is_held: Bool) -> Kind {
  true  | _     | _     => :history
  false | false | _     => :arrival
  false | true  | true  => :change
  false | true  | false => :departure
}

// Returns the fields that the office holds, less any that an edit of its permit has hidden since.
// `has_place` says whether it still has the place that its last notice was about.
fn repeatable_fields(held: Fields?, permit: Permit, has_place: Bool, stages: [Stage]) -> Fields? {
  claim (result is none) == (held is none)
  claim permit.allows(result)
  claim if result is some(repeated) and held is some(taken) {
    every name, value in repeated { taken.get(name) == value }
  }

  // Of a place that the office still has, no field on its list is left out.
  claim if has_place and permit.allows(held) { result == held }
  claim if has_place and result is some(repeated) and held is some(taken) {
    every name in permit.fields { repeated.get(name) == taken.get(name) }
  }

  // Of one that it has lost, it gets no value that the household didn't also have in its territory.
  claim if not has_place and result is some(repeated) {
    every name, value in repeated {
      any stage in stages { stage.view?.get(name) == value }
    }
  }

  var fields = try held
  fields.retain((name, _) => permit.fields.any(permitted => permitted == name))

  // A move that changes no field gives no notice, so they may be true of more than one place.
  if has_place or stages.any(stage => stage.shows(fields)) { fields } else { Map<Text, Text>() }
}

// A change that altered the office's view, and the view after it.
data Stage { position: Size, date: time.Date, view: Fields? }

fn Stage.is_before(self, other: Stage) -> Bool {
  @date < other.date or (@date == other.date and @position < other.position)
}

fn Stage.shows(self, fields: Fields) -> Bool {
  @view is some(view) and fields.all((name, value) => view.get(name) == value)
}

fn view_after(stages: [Stage]) -> Fields? { stages.last()?.view }

// Returns the last day that ends with another view than the day before.
fn since_of(stages: [Stage]) -> time.Date? {
  claim if are_by_date(stages) { has_held_since(result, stages) }

  for at, stage in reverse stages {
    before = stages.get(at - 1)
    if before?.date != stage.date and before?.view != stages.last()?.view { return stage.date }
  }

  none
}

// Returns these changes as the office would see them. The rest are left out here, so that neither a
// notice's date nor its being a correction can give them away.
fn timeline(history: History, permit: Permit, positions: [Size]) -> List<Stage> {
  claim identical(result, stages_of(history, permit, positions))
  claim view_after(result) == view_of(history, permit, positions)
  claim every stage in result { positions.has(stage.position) }
  claim every stage in result { permit.allows(stage.view) }

  var state: Household? = none, stages = List<Stage>()
  for done, position in positions {
    invariant identical(state, history.replayed(positions[..done]))
    invariant identical(stages, stages_of(history, permit, positions[..done]))
    invariant view_after(stages) == view_of(history, permit, positions[..done])
    invariant every stage in stages { positions.has(stage.position) }
    invariant every stage in stages { permit.allows(stage.view) }

    change = history.entries[position].change
    change.effect.value.apply(edit state)
    view = permit.view(state)
    if view != view_after(stages) { stages.push(Stage { position, date: change.date, view }) }
  }

  stages
}

// `with_previous` changes nothing else in a notice, nor whether there is one. Nothing calls this.
pub fn previous_changes_nothing_else(
  household: Str,
  history: History,
  permit: Permit,
  known: Knowledge,
  today: time.Date,
  told_under: Permit?,
) -> Bool {
  claim result

  plain = translate(household, history, permit, known, today, told_under, with_previous: false)
  notice = translate(household, history, permit, known, today, told_under, with_previous: true)
    else return plain is none
  plain == Notice { ..notice, previous: none }
}

// ## Terms for the claims

pub spec fn Notice.is_allowed_by(self, permit: Permit) -> Bool {
  permit.allows(@fields)
    and permit.allows(@previous)
    and if @periods is some(periods) {
      every period in periods { permit.allows(period.fields) }
    }
}

// What the office would see after just these changes.
pub spec fn view_of(history: History, permit: Permit, positions: [Size]) -> Fields? {
  permit.view(history.replayed(positions))
}

// Whether this is the last day whose view differs from the day before's, or none if no day's does.
spec fn is_last_turn(
  since: time.Date?,
  history: History,
  permit: Permit,
  today: time.Date,
) -> Bool {
  view = view_of(history, permit, history.in_force(today))
  first = since else return every day: time.Date {
    if day <= today { view_of(history, permit, history.in_force(day)) is none }
  }

  first <= today
    and (every day: time.Date {
      if first <= day <= today { view_of(history, permit, history.in_force(day)) == view }
    })
    and if day_before(first) is some(eve) {
      view_of(history, permit, history.in_force(eve)) != view
    } else {
      view is not none
    }
}

// The same, in terms of stages.
spec fn has_held_since(since: time.Date?, stages: [Stage]) -> Bool {
  view = stages.last()?.view
  first = since else return every day: time.Date { staged_on(stages, day) is none }
  (any stage in stages { stage.date == first })
    and (every day: time.Date {
      if first <= day { staged_on(stages, day) == view }
    })
    and if day_before(first) is some(eve) {
      staged_on(stages, eve) != view
    } else {
      view is not none
    }
}

// Those of these changes that alter the office's view.
spec fn stages_of(history: History, permit: Permit, positions: [Size]) -> [Stage] {
  claim result.size <= positions.size

  position = positions.last() else return []
  earlier = stages_of(history, permit, positions[..positions.size - 1])
  entry = history.entries.get(position) else return earlier
  view = view_of(history, permit, positions)
  if view == earlier.last()?.view { return earlier }
  earlier + [Stage { position, date: entry.change.date, view }]
}
