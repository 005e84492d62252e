// Dates and times in the reader's own zone, which the browser always knows.
import locale
import time { Date, TimeOfDay }

pub fn day_of(moment: Moment) -> Date { locale.local_date(moment) else time.date(moment) }

pub fn moment_at(day: Date, clock: TimeOfDay) -> Moment {
  locale.moment_at(day, clock) else day.at(clock)
}

pub fn midnight_before(moment: Moment) -> Moment {
  moment_at(day_of(moment), TimeOfDay { hour: 0, minute: 0, second: 0, ms: 0 })
}
