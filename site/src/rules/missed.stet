// The record of missed intervals, which is worked out afresh from the runs.
import ./history { Closure, Run }
import ./logbook { Logbook, has_begun, tap_of }
import ./network { Day, Id, Tap }
import ./schedule { Schedule, has_run_out }

// An outlet was late from the day after `due` up to `end`. That's the day on which it was flushed,
// or if the gap is open, today or the day on which it was removed.
pub data Gap { due: Int, end: Int, is_open: Bool }

pub fn Gap.days_late(self) -> Int {
  claim @due + result == @end

  @end - @due
}

// Each further interval that goes by without a flush is one more that's missed. They're all as long
// as the one that was in force on the due date.
pub fn Gap.intervals(self, schedule: Schedule) -> Int {
  spec interval = schedule.on(@due)
  claim @due + (result - 1) * interval < @end <= @due + result * interval

  @days_late().ceil_div(schedule.on(@due))
}

// Whether an outlet that was flushed on these days was past its date when `day` began.
spec fn is_late(flushes: [Day], added: Day, schedule: Schedule, day: Int) -> Bool {
  if every flush in flushes { flush >= day } { return added < day }
  every flush in flushes { flush >= day or has_run_out(schedule, flush, day) }
}

spec fn is_recorded(found: [Gap], day: Int) -> Bool {
  any gap in found { gap.due < day <= gap.end }
}

// Whether a gap begins and ends where `is_spell` asks, going by the days of the flushes.
spec fn is_whole(gap: Gap, flushes: [Day], added: Day, schedule: Schedule, today: Day) -> Bool {
  gap.due < gap.end <= today
    and not is_late(flushes, added, schedule, gap.due)
    and gap.is_open == (every flush in flushes { flush != gap.end })
    and (gap.end == today or not gap.is_open)
}

// Oldest first, with at least a day in time between each and the next.
spec fn are_apart(found: [Gap]) -> Bool {
  every j in 0..found.size {
    every i in 0..j { found[i].end < found[j].due }
  }
}

// Whether an outlet was past its date when `day` began, going by its runs.
spec fn was_late(book: Logbook, tap: Tap, day: Int) -> Bool {
  runs = book.history(tap.id).runs
  if every run in runs { run.day >= day or not book.is_flush(run, tap) } {
    return tap.outlet.added < day
  }

  every run in runs {
    run.day >= day or not book.is_flush(run, tap) or has_run_out(book.schedule, run.day, day)
  }
}

// Whether the record has an outlet as late on a day. It has none that the log doesn't know.
pub spec fn is_shown_late(book: Logbook, known: Tap?, day: Int) -> Bool {
  known is some(tap) and day <= (tap.removal?.day else day) and was_late(book, tap, day)
}

// Whether a gap is one whole spell of late days. It began with the outlet in time, and either
// ended with a flush, or is open and runs up to today.
spec fn is_spell(gap: Gap, book: Logbook, tap: Tap, today: Day) -> Bool {
  gap.due < gap.end <= today
    and not was_late(book, tap, gap.due)
    and (every day: Int {
      if gap.due < day <= gap.end { was_late(book, tap, day) }
    })
    and gap.is_open == (every run in book.history(tap.id).runs {
      run.day != gap.end or not book.is_flush(run, tap)
    })
    and (gap.end == today or not gap.is_open)
}

// The gaps of one outlet, oldest first.
pub fn gaps(book: Logbook, tap: Tap, today: Day) -> List<Gap> {
  // The record has every day on which the outlet was late, and no other.
  claim every day: Int {
    is_recorded(result, day) == (day <= today and was_late(book, tap, day))
  }

  // No two overlap, and none is split in two.
  claim are_apart(result) and every gap in result { is_spell(gap, book, tap, today) }

  // The record and the round agree: a gap is open just when the outlet is past its date.
  claim (any gap in result { gap.is_open }) == (book.due(tap, today) < today)
  claim every gap in result {
    if gap.is_open { gap.due == book.due(tap, today) }
  }

  flushes = flush_days(book, tap, today)
  prove every day: Int {
    if day <= today {
      is_late(flushes, tap.outlet.added, book.schedule, day) == was_late(book, tap, day)
    }
  }

  // The due date comes from the last of the same flushes.
  prove book.last_flush(tap, today) == flushes.last()
  gaps_between(flushes, tap.outlet.added, book.schedule, today)
}

// The days on which a run cleared the outlet, in order.
fn flush_days(book: Logbook, tap: Tap, today: Day) -> List<Day> {
  claim every day: Day {
    result.has(day)
      == (day <= today
        and any run in book.history(tap.id).runs { run.day == day and book.is_flush(run, tap) })
  }

  past = book.history(tap.id)
  full_runs = past.runs.filter(run => run.day <= today and past.is_flush(run, tap))
  full_runs.map(run => run.day).sorted()
}

fn gaps_between(flushes: [Day], added: Day, schedule: Schedule, today: Day) -> List<Gap> {
  proved require every j in 0..flushes.size {
    flushes[j] <= today and every i in 0..j { flushes[i] <= flushes[j] }
  }

  claim every day: Int {
    is_recorded(result, day) == (day <= today and is_late(flushes, added, schedule, day))
  }

  claim are_apart(result)
  claim every gap in result { is_whole(gap, flushes, added, schedule, today) }
  claim every gap in result {
    if gap.is_open {
      gap.due == if flushes.last() is some(last) { schedule.due(last, today) } else { added }
    }
  }

  var found = List<Gap>(), due: Int = added
  for i, flush in flushes {
    invariant due == if i == 0 { added } else { schedule.due(flushes[i - 1], today) }

    // The late days up to the last flush have been found.
    invariant every day: Int {
      is_recorded(found, day)
        == (i > 0 and day <= flushes[i - 1] and is_late(flushes, added, schedule, day))
    }

    // Each gap so far is a whole spell, and is over before the next can begin.
    invariant every gap in found {
      gap.end < due and is_whole(gap, flushes, added, schedule, today)
    }

    if flush > due { found.push(Gap { due, end: flush, is_open: false }) }
    due = schedule.due(flush, today)
  }

  if today > due { found.push(Gap { due, end: today, is_open: true }) }
  found
}

// A gap, with what the log can say about why it happened.
pub data Lapse { tap: Tap, gap: Gap, short_runs: Int, closures: List<Closure> }

spec fn is_true(lapse: Lapse, book: Logbook, today: Day) -> Bool {
  tap_of(book, lapse.tap.id) == lapse.tap
    and is_spell(lapse.gap, book, lapse.tap, lapse.tap.last_day(today))
}

spec fn is_covered(found: [Lapse], book: Logbook, tap: Tap, since: Int, today: Day) -> Bool {
  every day: Int {
    if since <= day <= tap.last_day(today) and was_late(book, tap, day) {
      any lapse in found {
        lapse.tap.id == tap.id and lapse.gap.due < day <= lapse.gap.end
      }
    }
  }
}

spec fn are_separate(found: [Lapse]) -> Bool {
  every j in 0..found.size {
    every i in 0..j {
      found[i].tap.id != found[j].tap.id
        or found[i].gap.end < found[j].gap.due
        or found[j].gap.end < found[i].gap.due
    }
  }
}

// The first day of a record of the last so many days, or else of the whole log.
pub fn period_start(book: Logbook, days: Int?, today: Day) -> Int {
  // A record vouches for no day before the log began.
  claim result >= today or has_begun(book, result)

  // It's as long as was asked for, unless there's nothing earlier in the log.
  claim if days is some(count) { result >= today - count + 1 }
  claim (days is some(count) and result == today - count + 1)
    or (result <= today and not has_begun(book, result - 1))

  first = book.first_day(today)
  count = days else return first
  max(today - count + 1, first)
}

// Every lapse that was still going on `since` or later, with the newest first.
pub fn lapses(book: Logbook, since: Int, today: Day) -> List<Lapse> {
  // Each is one whole spell of late days, at an outlet that this logbook has or had.
  claim every lapse in result { is_true(lapse, book, today) and lapse.gap.end >= since }

  // No late day in the period is left off, and none is counted twice.
  claim every id: Id {
    if tap_of(book, id) returns some(tap) { is_covered(result, book, tap, since, today) }
  }

  claim are_separate(result)
  claim every id: Id {
    every day in since..=today {
      is_shown_late(book, tap_of(book, id), day)
        == any lapse in result { lapse.tap.id == id and lapse.gap.due < day <= lapse.gap.end }
    }
  }

  claim every i in 1..result.size { result[i - 1].gap.due >= result[i].gap.due }

  taps = book.taps()
  var found = List<Lapse>()
  for at, tap in taps {
    invariant every lapse in found { is_true(lapse, book, today) and lapse.gap.end >= since }
    invariant every lapse in found {
      every k in at..taps.size { taps[k].id != lapse.tap.id }
    }

    invariant every k in 0..at { is_covered(found, book, taps[k], since, today) }

    own = lapses_at(book, tap, since, today)
    proof joining(found, own, book, since, today)
    found.append(own)
  }

  spec unsorted = found
  found.sort_by(lapse => -lapse.gap.due)
  proof reordering(unsorted, found, book, since, today)
  found
}

fn lapses_at(book: Logbook, tap: Tap, since: Int, today: Day) -> List<Lapse> {
  proved require tap_of(book, tap.id) == tap
  claim every lapse in result {
    lapse.tap.id == tap.id and is_true(lapse, book, today) and lapse.gap.end >= since
  }

  claim is_covered(result, book, tap, since, today)
  claim are_separate(result)

  gaps(book, tap, tap.last_day(today))
    .filter(gap => gap.end >= since)
    .map(gap => explain(book, tap, gap))
}

proof fn joining(a: [Lapse], b: [Lapse], book: Logbook, since: Int, today: Day) {
  require are_separate(a) and are_separate(b)
  require every x in a {
    every y in b { x.tap.id != y.tap.id }
  }

  claim are_separate(a + b)
  claim every tap: Tap {
    if is_covered(a, book, tap, since, today) or is_covered(b, book, tap, since, today) {
      is_covered(a + b, book, tap, since, today)
    }
  }
}

proof fn reordering(a: [Lapse], b: [Lapse], book: Logbook, since: Int, today: Day) {
  require is_permutation(a, b) and are_separate(a)
  claim are_separate(b)
  claim every tap: Tap {
    if is_covered(a, book, tap, since, today) { is_covered(b, book, tap, since, today) }
  }
}

fn explain(book: Logbook, tap: Tap, gap: Gap) -> Lapse {
  claim result.tap == tap and result.gap == gap

  past = book.history(tap.id)

  // A short run counts as an attempt if it was made since the flush before this gap, or if there's
  // none, within an interval of its date.
  flushed: Int? = past.last_flush(tap, Day(gap.due))
  since = flushed else (gap.due - book.schedule.on(gap.due))
  attempts = past.runs.filter(run => since < run.day <= gap.end)
  Lapse {
    tap,
    gap,
    short_runs: attempts.count(run => not past.is_flush(run, tap)),
    closures: past.closures_during(gap.due, gap.end),
  }
}
