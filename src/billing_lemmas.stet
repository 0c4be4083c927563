// Lemmas for the claims in billing.stet.
part of notices

import ./history { only_what_counts_matters }

proof fn stages_follow_dates(
  history: History,
  permit: Permit,
  positions: [Size],
  today: time.Date,
) {
  require history.are_by_date(positions)
  claim are_by_date(stages_of(history, permit, positions))
  claim if (every at in positions { history.is_dated_by(at, today) }) {
    every stage in stages_of(history, permit, positions) { stage.date <= today }
  }

  if positions.last() is some(last) {
    stages_follow_dates(
      history,
      permit,
      positions[..positions.size - 1],
      history.entries[last].change.date,
    )
  }
}

proof fn stages_give_each_day(history: History, permit: Permit, positions: [Size], day: time.Date) {
  require history.are_by_date(positions)
  claim staged_on(stages_of(history, permit, positions), day)
    == view_of(history, permit, history.dated_by(positions, day))

  if positions.last() is some(last) {
    if history.is_dated_by(last, day) {
      stages_follow_dates(history, permit, positions, day)
      prove history.dated_by(positions, day) == positions
    } else {
      stages_give_each_day(history, permit, positions[..positions.size - 1], day)
      prove history.dated_by(positions, day)
        == history.dated_by(positions[..positions.size - 1], day)
    }
  }
}

proof fn since_is_last_turn(since: time.Date?, history: History, permit: Permit, today: time.Date) {
  spec stages = stages_of(history, permit, history.in_force(today))
  claim are_by_date(stages)
  claim if has_held_since(since, stages) { is_last_turn(since, history, permit, today) }

  stages_follow_dates(history, permit, history.in_force(today), today)
  spec view = view_of(history, permit, history.in_force(today))
  prove stages.last()?.view == view
  prove every day: time.Date {
    if day <= today {
      (staged_on(stages, day) == stages.last()?.view)
        == (view_of(history, permit, history.in_force(day)) == view)
    }
  } by {
    stages_give_each_day(history, permit, history.in_force(today), day)
    earlier_changes_counted_then(history, day, today)
    equals_differ_alike(
      staged_on(stages, day),
      stages.last()?.view,
      view_of(history, permit, history.in_force(day)),
      view,
    )
  }
}

pub proof fn same_changes_give_same_periods(
  a: History,
  b: History,
  permit: Permit,
  today: time.Date,
) {
  require a.has_same_in_force(b, today)
  claim identical(due_periods(a, permit, today), due_periods(b, permit, today))

  only_what_counts_matters(a, b, today)
  same_changes_give_same_stages(a, b, permit, a.in_force(today))
}

proof fn same_changes_give_same_stages(a: History, b: History, permit: Permit, positions: [Size]) {
  require every at in positions {
    identical(a.entries.get(at)?.change, b.entries.get(at)?.change)
  }

  claim identical(a.replayed(positions), b.replayed(positions))
    and identical(stages_of(a, permit, positions), stages_of(b, permit, positions))
}

proof fn equals_differ_alike(a: Fields?, b: Fields?, like_a: Fields?, like_b: Fields?) {
  claim if a == like_a and b == like_b { (a == b) == (like_a == like_b) }
}
