// The record of missed intervals, which is worked out afresh from the runs.
import ./history { Mark, Run }
import ./logbook { Logbook, has_begun, outlet_of }
import ./network { Day, Id, Outlet }
import ./schedule { Schedule, has_run_out }

// An outlet was late from the day after `due` up to `end`. That's the day on which it was flushed,
// or if the lapse is open, today or the day on which it was removed.
pub data Lapse { due: Int, end: Int, is_open: Bool }

pub fn Lapse.days_late(self) -> Int {
  claim @due + result == @end

  @end - @due
}

// Each further interval that goes by without a flush is one more that's missed. They're all as long
// as the one that was in force on the due date.
pub fn Lapse.intervals(self, schedule: Schedule) -> Int {
  spec interval = schedule.on(@due)
  claim @due + (result - 1) * interval < @end <= @due + result * interval

  @days_late().ceil_div(schedule.on(@due))
}

// Whether an outlet that was flushed on these days was past its date when `day` began.
spec fn is_late(flushes: [Day], added: Day, schedule: Schedule, day: Int) -> Bool {
  if every flush in flushes { flush >= day } { return added < day }
  every flush in flushes { flush >= day or has_run_out(schedule, flush, day) }
}

spec fn is_recorded(found: [Lapse], day: Int) -> Bool {
  any lapse in found { lapse.due < day <= lapse.end }
}

// Whether a lapse begins and ends where `is_spell` asks, going by the days of the flushes.
spec fn is_whole(lapse: Lapse, flushes: [Day], added: Day, schedule: Schedule, today: Day) -> Bool {
  lapse.due < lapse.end <= today
    and not is_late(flushes, added, schedule, lapse.due)
    and lapse.is_open == (every flush in flushes { flush != lapse.end })
    and (lapse.end == today or not lapse.is_open)
}

// Oldest first, with at least a day in time between each and the next.
spec fn are_apart(found: [Lapse]) -> Bool {
  every j in 0..found.size {
    every i in 0..j { found[i].end < found[j].due }
  }
}

// Whether an outlet was past its date when `day` began, going by its runs.
spec fn was_late(book: Logbook, outlet: Outlet, day: Int) -> Bool {
  runs = book.history(outlet.id).runs
  if every run in runs { run.day >= day or not book.is_flush(run, outlet) } {
    return outlet.fitting.added < day
  }

  every run in runs {
    run.day >= day or not book.is_flush(run, outlet) or has_run_out(book.schedule, run.day, day)
  }
}

// Whether the record has an outlet as late on a day. It has none that the log doesn't know.
pub spec fn is_shown_late(book: Logbook, known: Outlet?, day: Int) -> Bool {
  known is some(outlet) and day <= (outlet.removal?.day else day) and was_late(book, outlet, day)
}

// Whether a lapse is one whole spell of late days. It began with the outlet in time, and either
// ended with a flush, or is open and runs up to today.
spec fn is_spell(lapse: Lapse, book: Logbook, outlet: Outlet, today: Day) -> Bool {
  lapse.due < lapse.end <= today
    and not was_late(book, outlet, lapse.due)
    and (every day: Int {
      if lapse.due < day <= lapse.end { was_late(book, outlet, day) }
    })
    and lapse.is_open == (every run in book.history(outlet.id).runs {
      run.day != lapse.end or not book.is_flush(run, outlet)
    })
    and (lapse.end == today or not lapse.is_open)
}

// The lapses of one outlet, oldest first.
pub fn lapses(book: Logbook, outlet: Outlet, today: Day) -> List<Lapse> {
  // The record has every day on which the outlet was late, and no other.
  claim every day: Int {
    is_recorded(result, day) == (day <= today and was_late(book, outlet, day))
  }

  // No two overlap, and none is split in two.
  claim are_apart(result) and every lapse in result { is_spell(lapse, book, outlet, today) }

  // The record and the round agree: a lapse is open just when the outlet is past its date.
  claim (any lapse in result { lapse.is_open }) == (book.due(outlet, today) < today)
  claim every lapse in result {
    if lapse.is_open { lapse.due == book.due(outlet, today) }
  }

  flushes = flush_days(book, outlet, today)
  prove every day: Int {
    if day <= today {
      is_late(flushes, outlet.fitting.added, book.schedule, day) == was_late(book, outlet, day)
    }
  }

  // The due date comes from the last of the same flushes.
  prove book.last_flush(outlet, today) == flushes.last()
  lapses_between(flushes, outlet.fitting.added, book.schedule, today)
}

// The days on which a run cleared the outlet, in order.
fn flush_days(book: Logbook, outlet: Outlet, today: Day) -> List<Day> {
  claim every day: Day {
    result.has(day)
      == (day <= today and any run in book.history(outlet.id).runs {
        run.day == day and book.is_flush(run, outlet)
      })
  }

  past = book.history(outlet.id)
  full_runs = past.runs.filter(run => run.day <= today and past.is_flush(run, outlet))
  full_runs.map(run => run.day).sorted()
}

fn lapses_between(flushes: [Day], added: Day, schedule: Schedule, today: Day) -> List<Lapse> {
  proved require every j in 0..flushes.size {
    flushes[j] <= today and every i in 0..j { flushes[i] <= flushes[j] }
  }

  claim every day: Int {
    is_recorded(result, day) == (day <= today and is_late(flushes, added, schedule, day))
  }

  claim are_apart(result)
  claim every lapse in result { is_whole(lapse, flushes, added, schedule, today) }
  claim every lapse in result {
    if lapse.is_open {
      lapse.due == if flushes.last() is some(last) { schedule.due(last, today) } else { added }
    }
  }

  var found = List<Lapse>(), due: Int = added
  for i, flush in flushes {
    invariant due == if i == 0 { added } else { schedule.due(flushes[i - 1], today) }

    // The late days up to the last flush have been found.
    invariant every day: Int {
      is_recorded(found, day)
        == (i > 0 and day <= flushes[i - 1] and is_late(flushes, added, schedule, day))
    }

    // Each lapse so far is a whole spell, and is over before the next can begin.
    invariant every lapse in found {
      lapse.end < due and is_whole(lapse, flushes, added, schedule, today)
    }

    if flush > due { found.push(Lapse { due, end: flush, is_open: false }) }
    due = schedule.due(flush, today)
  }

  if today > due { found.push(Lapse { due, end: today, is_open: true }) }
  found
}

// A lapse, with what the log can say about why it happened.
pub data LapseReport { outlet: Outlet, lapse: Lapse, short_runs: Int, marks: List<Mark> }

spec fn is_true(report: LapseReport, book: Logbook, today: Day) -> Bool {
  outlet_of(book, report.outlet.id) == report.outlet
    and is_spell(report.lapse, book, report.outlet, report.outlet.last_day(today))
}

spec fn is_covered(
  found: [LapseReport],
  book: Logbook,
  outlet: Outlet,
  since: Int,
  today: Day,
) -> Bool {
  every day: Int {
    if since <= day <= outlet.last_day(today) and was_late(book, outlet, day) {
      any report in found {
        report.outlet.id == outlet.id and report.lapse.due < day <= report.lapse.end
      }
    }
  }
}

spec fn are_separate(found: [LapseReport]) -> Bool {
  every j in 0..found.size {
    every i in 0..j {
      found[i].outlet.id != found[j].outlet.id
        or found[i].lapse.end < found[j].lapse.due
        or found[j].lapse.end < found[i].lapse.due
    }
  }
}

// The first day of a record of the last so many days, or else of the whole log.
pub fn period_start(book: Logbook, days: Int?, today: Day) -> Int {
  // A record vouches for no day before the log began.
  claim result >= today or has_begun(book, result)

  // It's as long as was asked for, unless there's nothing earlier in the log.
  claim if days is some(count) { result >= today - count + 1 }
  claim (days is some(count) and result == today - count + 1)
    or (result <= today and not has_begun(book, result - 1))

  first = book.first_day(today)
  count = days else return first
  max(today - count + 1, first)
}

// A report on every lapse that was still going on `since` or later, with the newest first.
pub fn reports(book: Logbook, since: Int, today: Day) -> List<LapseReport> {
  // Each is one whole spell of late days, at an outlet that this logbook has or had.
  claim every report in result { is_true(report, book, today) and report.lapse.end >= since }

  // No late day in the period is left off, and none is counted twice.
  claim every id: Id {
    if outlet_of(book, id) returns some(outlet) { is_covered(result, book, outlet, since, today) }
  }

  claim are_separate(result)
  claim every id: Id {
    every day in since..=today {
      is_shown_late(book, outlet_of(book, id), day) == any report in result {
        report.outlet.id == id and report.lapse.due < day <= report.lapse.end
      }
    }
  }

  claim every i in 1..result.size { result[i - 1].lapse.due >= result[i].lapse.due }

  outlets = book.outlets()
  var found = List<LapseReport>()
  for at, outlet in outlets {
    invariant every report in found { is_true(report, book, today) and report.lapse.end >= since }
    invariant every report in found {
      every k in at..outlets.size { outlets[k].id != report.outlet.id }
    }

    invariant every k in 0..at { is_covered(found, book, outlets[k], since, today) }

    own = reports_at(book, outlet, since, today)
    proof joining(found, own, book, since, today)
    found.append(own)
  }

  spec unsorted = found
  found.sort_by(report => -report.lapse.due)
  proof reordering(unsorted, found, book, since, today)
  found
}

fn reports_at(book: Logbook, outlet: Outlet, since: Int, today: Day) -> List<LapseReport> {
  proved require outlet_of(book, outlet.id) == outlet
  claim every report in result {
    report.outlet.id == outlet.id and is_true(report, book, today) and report.lapse.end >= since
  }

  claim is_covered(result, book, outlet, since, today)
  claim are_separate(result)

  lapses(book, outlet, outlet.last_day(today))
    .filter(lapse => lapse.end >= since)
    .map(lapse => explain(book, outlet, lapse))
}

proof fn joining(a: [LapseReport], b: [LapseReport], book: Logbook, since: Int, today: Day) {
  require are_separate(a) and are_separate(b)
  require every x in a {
    every y in b { x.outlet.id != y.outlet.id }
  }

  claim are_separate(a + b)
  claim every outlet: Outlet {
    if is_covered(a, book, outlet, since, today) or is_covered(b, book, outlet, since, today) {
      is_covered(a + b, book, outlet, since, today)
    }
  }
}

proof fn reordering(a: [LapseReport], b: [LapseReport], book: Logbook, since: Int, today: Day) {
  require is_permutation(a, b) and are_separate(a)
  claim are_separate(b)
  claim every outlet: Outlet {
    if is_covered(a, book, outlet, since, today) { is_covered(b, book, outlet, since, today) }
  }
}

fn explain(book: Logbook, outlet: Outlet, lapse: Lapse) -> LapseReport {
  claim result.outlet == outlet and result.lapse == lapse

  past = book.history(outlet.id)

  // A short run counts as an attempt if it was made since the flush before this lapse, or if
  // there's none, within an interval of its date.
  flushed: Int? = past.last_flush(outlet, Day(lapse.due))
  since = flushed else (lapse.due - book.schedule.on(lapse.due))
  attempts = past.runs.filter(run => since < run.day <= lapse.end)
  LapseReport {
    outlet,
    lapse,
    short_runs: attempts.count(run => not past.is_flush(run, outlet)),
    marks: past.marks_during(lapse.due, lapse.end),
  }
}
