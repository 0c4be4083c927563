// The list of dated periods that an office bills a household by.
import time
import ./permit { Fields }

// A run of days with the same fields, including both ends. Without `through`, it's still going on.
pub data Period { from: time.Date, through: time.Date? = none, fields: Fields }

// Makes the list give this view from `day` on. The days have to come in order, and may repeat.
pub fn set_from(edit periods: List<Period>, day: time.Date, view: Fields?) {
  spec was_ready = is_in_order(old periods) and has_no_change_after(old periods, day)
  claim if was_ready { is_in_order(periods) and has_no_change_after(periods, day) }
  claim if was_ready and are_longest(old periods) { are_longest(periods) }
  claim if was_ready {
    every other: time.Date {
      if other < day {
        identical(listed_on(periods, other), listed_on(old periods, other))
      }
    }
  }

  claim if was_ready {
    every other: time.Date {
      if other >= day { listed_on(periods, other) == view }
    }
  }

  claim every period in periods {
    (period.from == day and identical(period.fields, view)) or any was in old periods {
      period.from == was.from and identical(period.fields, was.fields)
    }
  }

  eve = day_before(day)
  if periods.last()?.from == day {
    _ = periods.pop()
  } else if edit periods.last() is some(last) and last.through is none {
    last.through = eve
  }

  fields = view else return
  if edit periods.last() is some(last) and last.through == eve and last.fields == fields {
    last.through = none
  } else {
    periods.push(Period { from: day, fields })
  }
}

pub fn fields_on(periods: [Period], day: time.Date) -> read Fields? {
  period = try periods.get(periods.partition_point(each_period => each_period.from <= day) - 1)
  if period.through is some(last_day) and last_day < day { return none }
  period.fields
}

// Returns the days for which the list may not give what it gives for the day before.
pub fn turning_days(periods: [Period]) -> List<time.Date> {
  periods.map(period => period.from) + periods.filter_map(period => day_after(try period.through))
}

pub fn first_difference(
  a: [Period],
  b: [Period],
  first_day: time.Date,
  today: time.Date,
) -> time.Date? {
  days = [first_day] + turning_days(a) + turning_days(b)
  days.filter(day => first_day <= day <= today and fields_on(a, day) != fields_on(b, day)).min()
}

pub fn day_before(day: time.Date) -> time.Date? {
  claim every other: time.Date { (other < day) == (result is some(eve) and other <= eve) } by {
    time.date_round_trip_from_day(time.epoch_day(day) - 1)
    time.epoch_day_round_trip(day)
    time.epoch_day_round_trip(other)
  }

  day.plus_days(-1)
}

fn day_after(day: time.Date) -> time.Date? {
  claim every other: time.Date { (day < other) == (result is some(next) and next <= other) } by {
    time.date_round_trip_from_day(time.epoch_day(day) + 1)
    time.epoch_day_round_trip(day)
    time.epoch_day_round_trip(other)
  }

  day.plus_days(1)
}

// ## Terms for the claims

spec fn Period.includes(self, day: time.Date) -> Bool { @from <= day <= (@through else day) }

// What an office reads from the list for this day.
pub spec fn listed_on(periods: [Period], day: time.Date) -> Fields? {
  claim (result is none) == every period in periods { not period.includes(day) }

  last = periods.last() else return none
  if last.includes(day) { last.fields } else { listed_on(periods[..periods.size - 1], day) }
}

// None is empty, and each ends before the next begins.
pub spec fn is_in_order(periods: [Period]) -> Bool {
  every later in 0..periods.size {
    periods[later].includes(periods[later].from) and every earlier in 0..later {
      periods[earlier].through is some(end) and end < periods[later].from
    }
  }
}

// No two could be joined into one.
pub spec fn are_longest(periods: [Period]) -> Bool {
  every at in 1..periods.size {
    periods[at - 1].through != day_before(periods[at].from)
      or periods[at - 1].fields != periods[at].fields
  }
}

// None begins after this day, and one that includes it has no end.
pub spec fn has_no_change_after(periods: [Period], day: time.Date) -> Bool {
  every period in periods {
    period.from <= day and if period.through is some(end) { end < day }
  }
}
