// The time on this device, by which a task turns overdue while it's on the screen.
import locale

pub var now = Clock.now()

task tick {
  loop {
    await sleep(10s)
    @now = Clock.now()
  }
}

pub fn day_and_time(at: Moment) -> Text {
  "{locale.moment_date(at, :month_and_day)}, {locale.moment_time(at)}"
}

// This leaves out the day if it's today.
pub fn short_time(at: Moment, today: Moment) -> Text {
  if locale.local_date(at) == locale.local_date(today) {
    locale.moment_time(at)
  } else {
    day_and_time(at)
  }
}
