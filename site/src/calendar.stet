// Today's date where the person is. It moves on at midnight, since a page may stay open for days.
import locale
import ./rules/network { Day }

pub var today = day_of(Clock.now())

pub fn day_of(moment: Moment) -> Day {
  date = locale.local_date(moment) else panic("the clock is within the calendar")
  date.day_number()
}

// Runs and marks take their day from here, so that it's right even just after midnight.
pub fn refresh() -> ignorable Day {
  @today = day_of(Clock.now())
  @today
}

task follow_clock {
  loop {
    await sleep(30s)
    refresh()
  }
}

// A hidden or sleeping tab's timers are held back.
task catch_up {
  loop {
    await Window.wait_for(["focus", "visibilitychange"])
    refresh()
  }
}
