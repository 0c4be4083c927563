// The list of dated periods that an office bills a household by.
import time
import ./permit { Fields }

// A run of days with the same fields, including both ends. Without `through`, it's still going on.
pub data Period { from: time.Date, through: time.Date? = none, fields: Fields }

// Makes the list give this view from `day` on. The days have to come in order, and may repeat.
pub fn set_from(edit periods: List<Period>, day: time.Date, view: Fields?) {
  eve = day.plus_days(-1)
  if periods.last()?.from == day {
    _ = periods.pop()
  } else if edit periods.last() is some(last) and last.through is none {
    last.through = eve
  }

  fields = view else return
  if edit periods.last() is some(last) and last.through == eve and last.fields == fields {
    last.through = none
  } else {
    periods.push(Period { from: day, fields })
  }
}

pub fn fields_on(periods: [Period], day: time.Date) -> read Fields? {
  period = try periods.get(periods.partition_point(each_period => each_period.from <= day) - 1)
  if period.through is some(last_day) and last_day < day { return none }
  period.fields
}

// Returns the days for which the list may not give what it gives for the day before.
pub fn turning_days(periods: [Period]) -> List<time.Date> {
  periods.map(period => period.from) + periods.filter_map(period => period.through?.plus_days(1))
}

pub fn first_difference(
  a: [Period],
  b: [Period],
  first_day: time.Date,
  today: time.Date,
) -> time.Date? {
  days = [first_day] + turning_days(a) + turning_days(b)
  days.filter(day => first_day <= day <= today and fields_on(a, day) != fields_on(b, day)).min()
}
