// The list of dated periods that an office bills a household by.
import time
import ./permit { Fields }

// A run of days with the same fields, including both ends. Without `through`, it's still going on.
pub data Period { from: time.Date, through: time.Date? = none, fields: Fields }

// Makes the list give this view from `day` on. The days have to come in order, and may repeat.
pub fn set_from(edit periods: List<Period>, day: time.Date, view: Fields?) {
  eve = day.plus_days(-1)
  if periods.last()?.from == day {
    _ = periods.pop()
  } else if edit periods.last() is some(last) and last.through is none {
    last.through = eve
  }

  fields = view else return
  if edit periods.last() is some(last) and last.through == eve and last.fields == fields {
    last.through = none
  } else {
    periods.push(Period { from: day, fields })
  }
}
