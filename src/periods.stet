// The list of dated periods that an office bills a household by.
import time
import ./permit { Fields }

// A run of days with the same fields, including both ends. Without `through`, it's still going on.
pub data Period { from: time.Date, through: time.Date? = none, fields: Fields }

// Makes the list give this view from `day` on. The days have to come in order, and may repeat.
pub fn set_from(edit periods: List<Period>, day: time.Date, view: Fields?) {
  spec was_ready = is_in_order(old periods) and has_no_change_after(old periods, day)
  claim if was_ready { is_in_order(periods) and has_no_change_after(periods, day) }
  claim if was_ready and are_longest(old periods) { are_longest(periods) }
  claim if was_ready {
    every other: time.Date {
      if other < day {
        identical(listed_on(periods, other), listed_on(old periods, other))
      }
    }
  }

  claim if was_ready {
    every other: time.Date {
      if other >= day { listed_on(periods, other) == view }
    }
  }

  claim every period in periods {
    (period.from == day and identical(period.fields, view)) or any was in old periods {
      period.from == was.from and identical(period.fields, was.fields)
    }
  }

  eve = day_before(day)
  if periods.last()?.from == day {
    _ = periods.pop()
  } else if edit periods.last() is some(last) and last.through is none {
    last.through = eve
  }

  fields = view else return
  if edit periods.last() is some(last) and last.through == eve and last.fields == fields {
    last.through = none
  } else {
    periods.push(Period { from: day, fields })
  }
}

pub fn fields_on(periods: [Period], day: time.Date) -> read Fields? {
  claim if is_in_order(periods) { identical(result, listed_on(periods, day)) }

  period = try periods.get(periods.partition_point(each_period => each_period.from <= day) - 1)
  if period.through is some(last_day) and last_day < day { return none }
  period.fields
}

// Returns the days for which the list may not give what it gives for the day before.
pub fn turning_days(periods: [Period]) -> List<time.Date> {
  claim has_turns_of(result, periods)

  periods.map(period => period.from) + periods.filter_map(period => day_after(try period.through))
}

pub fn first_difference(
  a: [Period],
  b: [Period],
  first_day: time.Date,
  today: time.Date,
) -> time.Date? {
  spec are_in_order = is_in_order(a) and is_in_order(b)
  claim if result is some(day) { first_day <= day <= today }
  claim if are_in_order and result is some(day) { listed_on(a, day) != listed_on(b, day) }
  claim every day: time.Date {
    if are_in_order and first_day <= day <= today and listed_on(a, day) != listed_on(b, day) {
      result is some(found) and found <= day
    }
  }

  days = [first_day] + turning_days(a) + turning_days(b)
  prove has_turns_of(days, a) and has_turns_of(days, b) and days.has(first_day)

  // If the lists differ on any day, they did on the last of these days before it.
  prove every day: time.Date {
    if first_day <= day and listed_on(a, day) != listed_on(b, day) {
      turn = last_turn(days, day, first_day)
      days.has(turn) and first_day <= turn <= day and listed_on(a, turn) != listed_on(b, turn)
    }
  } by {
    nothing_changes_between_turns(a, days, day, first_day)

    // The same goes for the other list.
    nothing_changes_between_turns(b, days, day, first_day)
  }

  var first: time.Date? = none
  for done, day in days {
    invariant if first is some(found) {
      first_day <= found <= today and if are_in_order { listed_on(a, found) != listed_on(b, found) }
    }

    invariant every turn in days[..done] {
      if are_in_order and first_day <= turn <= today and listed_on(a, turn) != listed_on(b, turn) {
        first is some(found) and found <= turn
      }
    }

    if first_day <= day <= (first else today) and fields_on(a, day) != fields_on(b, day) {
      first = day
    }
  }

  first
}

pub fn day_before(day: time.Date) -> time.Date? {
  claim every other: time.Date { (other < day) == (result is some(eve) and other <= eve) } by {
    time.epoch_day_round_trip(other)
  }

  day.plus_days(-1)
}

fn day_after(day: time.Date) -> time.Date? {
  claim every other: time.Date { (day < other) == (result is some(next) and next <= other) } by {
    time.epoch_day_round_trip(other)
  }

  day.plus_days(1)
}

// ## Terms for the claims

spec fn Period.includes(self, day: time.Date) -> Bool { @from <= day <= (@through else day) }

// What an office reads from the list for this day.
pub spec fn listed_on(periods: [Period], day: time.Date) -> Fields? {
  claim (result is none) == every period in periods { not period.includes(day) }
  claim result is none
    or any period in periods { period.includes(day) and identical(result, period.fields) }

  last = periods.last() else return none
  if last.includes(day) { last.fields } else { listed_on(periods[..periods.size - 1], day) }
}

// None is empty, and each ends before the next begins.
pub spec fn is_in_order(periods: [Period]) -> Bool {
  every later in 0..periods.size {
    periods[later].includes(periods[later].from) and every earlier in 0..later {
      periods[earlier].through is some(end) and end < periods[later].from
    }
  }
}

// No two could be joined into one.
pub spec fn are_longest(periods: [Period]) -> Bool {
  every at in 1..periods.size {
    periods[at - 1].through != day_before(periods[at].from)
      or periods[at - 1].fields != periods[at].fields
  }
}

// None begins after this day, and one that includes it has no end.
pub spec fn has_no_change_after(periods: [Period], day: time.Date) -> Bool {
  every period in periods {
    period.from <= day and if period.through is some(end) { end < day }
  }
}

spec fn has_turns_of(days: [time.Date], periods: [Period]) -> Bool {
  every period in periods {
    days.has(period.from)
      and if period.through is some(end) and day_after(end) is some(next) { days.has(next) }
  }
}

// The latest of these days that isn't after `day`, or else `first_day`.
spec fn last_turn(days: [time.Date], day: time.Date, first_day: time.Date) -> time.Date {
  claim result == first_day or (days.has(result) and first_day <= result <= day)
  claim every turn in days { turn <= result or day < turn }

  last = days.last() else return first_day
  earlier = last_turn(days[..days.size - 1], day, first_day)
  if earlier < last <= day { last } else { earlier }
}

proof fn nothing_changes_between_turns(
  periods: [Period],
  days: [time.Date],
  day: time.Date,
  first_day: time.Date,
) {
  require has_turns_of(days, periods), first_day <= day
  claim identical(listed_on(periods, day), listed_on(periods, last_turn(days, day, first_day)))

  if not periods.is_empty() {
    nothing_changes_between_turns(periods[..periods.size - 1], days, day, first_day)
  }
}
