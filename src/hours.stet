// When an office receives data. All dates and times are Germany's.
import json { Json }
import time
import tzdata
import zone { LocalTime, Zone }

pub type Weekday = mon | tue | wed | thu | fri | sat | sun

// A window opens at `from` on each of its days. If `until` isn't later than that, it closes on the
// next day.
pub data Window { days: List<Weekday>, from: time.TimeOfDay, until: time.TimeOfDay }

// Whole days on which no window counts, such as holidays.
pub data Closure { from: time.Date, through: time.Date }
  where from <= through, "can't end before it begins"

pub data Hours is Json { open: List<Window>, closed: List<Closure> = [] }

pub fn germany() -> Zone { tzdata.load("Europe/Berlin") else panic("tzdata has Berlin") }

pub fn Hours.is_open(self, now: LocalTime) -> Bool {
  claim if any closure in @closed { closure.from <= now.date <= closure.through } { not result }
  claim if not any closure in @closed { closure.from <= now.date <= closure.through } {
    result == any window in @open {
      any day in window.days { window.is_open_from(day, now) }
    }
  }

  not @closed.any(closure => closure.from <= now.date <= closure.through)
    and @open.any(window => window.contains(now))
}

fn Window.contains(self, now: LocalTime) -> Bool {
  claim result == any day in @days { @is_open_from(day, now) }

  today = now.date.weekday() - 1
  has_opened_today = @days.has(Weekday.all[today]) and @from <= now.time
  if @from < @until { return has_opened_today and now.time < @until }

  has_opened_today or (@days.has(Weekday.all[(today + 6) % 7]) and now.time < @until)
}

// Whether the window is still open since it last opened on this day, counted round the week.
spec fn Window.is_open_from(self, day: Weekday, now: LocalTime) -> Bool {
  day_ms = 86_400_000
  opens = Int(day) * day_ms + @from.ms_since_midnight()
  clock = (now.date.weekday() - 1) * day_ms + now.time.ms_since_midnight()
  length = (@until.ms_since_midnight() - @from.ms_since_midnight() - 1).floor_mod(day_ms) + 1
  (clock - opens).floor_mod(7 * day_ms) < length
}
