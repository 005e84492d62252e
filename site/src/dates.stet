// Dates and times in the reader's own zone, which the browser always knows.
import locale
import time { Date, TimeOfDay }

pub fn day_of(moment: Moment) -> Date { locale.local_date(moment) else time.date(moment) }

pub fn moment_at(day: Date, clock: TimeOfDay) -> Moment {
  locale.moment_at(day, clock) else day.at(clock)
}

// Returns the time that a clock shows, to the minute.
pub fn clock_of(moment: Moment) -> TimeOfDay {
  TimeOfDay { ..time.time_of_day(moment + (locale.utc_offset(moment) else 0s)), second: 0, ms: 0 }
}

pub fn midnight_before(moment: Moment) -> Moment { moment_at(day_of(moment), on_the_hour(0)) }

pub fn tomorrow_morning(now: Moment) -> Moment {
  moment_at(day_of(now).plus_days(1) else panic("the calendar has ended"), on_the_hour(10))
}

fn on_the_hour(hour: time.Hour) -> TimeOfDay { TimeOfDay { hour, minute: 0, second: 0, ms: 0 } }
