// The record of missed intervals, which is worked out afresh from the runs.
import ./history { Closure, Run }
import ./logbook { Interval, Logbook }
import ./network { Day, Id, Outlet, Pipe }

// An outlet was late from the day after `due` up to `end`. That's the day on which it was flushed,
// or today if it's still waiting.
pub data Gap { due: Int, end: Int, is_open: Bool }

pub fn Gap.days_late(self) -> Int {
  claim @due + result == @end

  @end - @due
}

// Each further interval that goes by without a flush is one more that's missed.
pub fn Gap.intervals(self, interval: Interval) -> Int {
  claim @due + (result - 1) * interval < @end <= @due + result * interval

  @days_late().ceil_div(interval)
}

// Whether an outlet that was flushed on these days was past its date when `day` began.
spec fn is_late(flushes: [Day], added: Day, interval: Interval, day: Int) -> Bool {
  if every flush in flushes { flush >= day } { return added < day }
  every flush in flushes { flush >= day or flush + interval < day }
}

spec fn is_recorded(found: [Gap], day: Int) -> Bool {
  any gap in found { gap.due < day <= gap.end }
}

// Whether a gap is one whole spell of late days. It began with the outlet in time, and either
// ended with a flush, or is open and runs up to today.
spec fn is_whole(gap: Gap, flushes: [Day], added: Day, interval: Interval, today: Day) -> Bool {
  gap.due < gap.end <= today
    and not is_late(flushes, added, interval, gap.due)
    and gap.is_open == (every flush in flushes { flush != gap.end })
    and (gap.end == today or not gap.is_open)
}

// Oldest first, with at least a day in time between each and the next.
spec fn are_apart(found: [Gap]) -> Bool {
  every j in 0..found.size {
    every i in 0..j { found[i].end < found[j].due }
  }
}

// The gaps of one outlet, oldest first.
pub fn gaps(book: Logbook, pipe: Pipe, outlet: Outlet, today: Day) -> List<Gap> {
  // The record has every day on which the outlet was late, and no other.
  claim if flush_days(book, pipe, today) returns flushes {
    every day: Int {
      is_recorded(result, day)
        == (day <= today and is_late(flushes, outlet.added, book.interval, day))
    }
  }

  // No two overlap, and none is split in two.
  claim are_apart(result)
  claim if flush_days(book, pipe, today) returns flushes {
    every gap in result { is_whole(gap, flushes, outlet.added, book.interval, today) }
  }

  gaps_between(flush_days(book, pipe, today), outlet.added, book.interval, today)
}

// The days on which a run cleared the outlet, in order.
fn flush_days(book: Logbook, pipe: Pipe, today: Day) -> List<Day> {
  claim every day: Day {
    result.has(day)
      == (day <= today and any run in book.history(pipe.id).runs {
        run.day == day and run.volume() >= book.network.volume_to_clear(pipe)
      })
  }

  needed = book.network.volume_to_clear(pipe)
  full_runs = book.history(pipe.id).runs.filter(run => run.day <= today and run.volume() >= needed)
  full_runs.map(run => run.day).sorted()
}

fn gaps_between(flushes: [Day], added: Day, interval: Interval, today: Day) -> List<Gap> {
  proved require every j in 0..flushes.size {
    flushes[j] <= today and every i in 0..j { flushes[i] <= flushes[j] }
  }

  claim every day: Int {
    is_recorded(result, day) == (day <= today and is_late(flushes, added, interval, day))
  }

  claim are_apart(result)
  claim every gap in result { is_whole(gap, flushes, added, interval, today) }

  var found = List<Gap>(), due: Int = added
  for i, flush in flushes {
    invariant due == if i == 0 { added } else { flushes[i - 1] + interval }
    invariant every day: Int {
      is_recorded(found, day)
        == (i > 0 and day <= flushes[i - 1] and is_late(flushes, added, interval, day))
    }

    invariant are_apart(found)
    invariant every gap in found {
      gap.end < due and is_whole(gap, flushes, added, interval, today)
    }

    if flush > due { found.push(Gap { due, end: flush, is_open: false }) }
    due = flush + interval
  }

  if today > due { found.push(Gap { due, end: today, is_open: true }) }
  found
}

// A gap, with what the log can say about why it happened.
pub data Lapse { id: Id, name: Text, gap: Gap, short_runs: Int, closures: List<Closure> }

// Every lapse that was still going on `since` or later, with the newest first.
pub fn lapses(book: Logbook, since: Int, today: Day) -> List<Lapse> {
  var found = List<Lapse>()
  for pipe in book.network.in_order() {
    outlet = pipe.details.outlet else continue
    for gap in gaps(book, pipe, outlet, today) {
      if gap.end >= since { found.push(explain(book, pipe, gap)) }
    }
  }

  found.sorted_by(lapse => -lapse.gap.due)
}

fn explain(book: Logbook, pipe: Pipe, gap: Gap) -> Lapse {
  past = book.history(pipe.id)
  needed = book.network.volume_to_clear(pipe)

  // A short run counts as an attempt if it was made since the flush before this gap.
  attempts = past.runs.filter(run => gap.due - book.interval < run.day <= gap.end)
  Lapse {
    id: pipe.id,
    name: pipe.details.name,
    gap,
    short_runs: attempts.count(run => run.volume() < needed),
    closures: past.closures_during(gap.due, gap.end),
  }
}
