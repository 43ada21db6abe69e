// The time on this device, by which a task turns overdue, and a date gets its year, while it's on
// the screen.
import locale

pub var now = Clock.now()

task tick {
  loop {
    await sleep(10s)
    @now = Clock.now()
  }
}

// This leaves out the year if it's this one.
pub fn day_and_time(at: Moment, today: Moment) -> Text {
  if locale.local_date(at)?.year != locale.local_date(today)?.year { return locale.date_time(at) }
  "{locale.moment_date(at, :month_and_day)}, {locale.moment_time(at)}"
}

// This also leaves out the day if it's today.
pub fn short_time(at: Moment, today: Moment) -> Text {
  if locale.local_date(at) == locale.local_date(today) { return locale.moment_time(at) }
  day_and_time(at, today)
}
