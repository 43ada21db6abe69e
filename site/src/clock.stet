// The time on this device, by which a task turns overdue while it's on the screen.
import locale

pub var now = Clock.now()

task tick {
  loop {
    await sleep(10s)
    @now = Clock.now()
  }
}

pub fn day_and_time(at: Moment) -> Text {
  "{locale.moment_date(at, :month_and_day)}, {locale.moment_time(at)}"
}

// This leaves out the day if it's today, and the year if it's this one.
pub fn short_time(at: Moment, today: Moment) -> Text {
  (day, this_day) = (locale.local_date(at), locale.local_date(today))
  if day == this_day { return locale.moment_time(at) }
  if day?.year == this_day?.year { day_and_time(at) } else { locale.date_time(at) }
}
