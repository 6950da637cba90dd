// Where each outlet stands on a given day.
import ./history { Mark, Run }
import ./logbook { Logbook }
import ./network { Day, Pipe, Tap }

pub data Status {
  tap: Tap,
  last_flush: Day?,
  due: Int,
  mark: Mark?,
  // The latest run since the last flush, which was too short to count.
  short_run: Run?,
} where tap.volume > 0

// Nobody can vouch for an outlet that they can't reach, so it's overdue whatever its date.
pub fn Status.is_overdue(self, today: Day) -> Bool { @mark is not none or @due < today }

spec fn describes(status: Status, book: Logbook, pipe: Pipe, today: Day) -> Bool {
  status.tap.id == pipe.id
    and status.tap.name == pipe.details.name
    and pipe.details.fitting == status.tap.fitting
    and status.mark == book.history(pipe.id).mark
    and book.network.tap(pipe) is some(tap)
    and status.tap == tap
    and status.last_flush == book.last_flush(tap, today)
    and status.due == book.due(tap, today)
    and status.tap.volume == book.network.volume_to_clear(pipe)
}

// Whether each line is one of this logbook's outlets, as it stands, and no outlet has two.
pub spec fn are_outlets_of(lines: [Status], book: Logbook, today: Day) -> Bool {
  lines.all_distinct(line => line.tap.id) and every line in lines {
    book.network.pipes.get(line.tap.id) is some(pipe) and describes(line, book, pipe, today)
  }
}

// It's none for a pipe that doesn't end in an outlet.
pub fn of(book: Logbook, pipe: Pipe, today: Day) -> Status? {
  claim (result is none) == (pipe.details.fitting is none)
  claim if result is some(status) { describes(status, book, pipe, today) }

  tap = try book.network.tap(pipe)
  last_flush = book.last_flush(tap, today)
  past = book.history(pipe.id)
  Status {
    tap,
    last_flush,
    due: book.due(tap, today),
    mark: past.mark,
    short_run: latest_after(past.runs, last_flush, today),
  }
}

// The same for an earlier day, with the mark of no access that the outlet had then.
pub fn back_on(book: Logbook, pipe: Pipe, day: Day) -> Status? {
  Status { ..try of(book, pipe, day), mark: book.history(pipe.id).marks_during(day, day).last() }
}

fn latest_after(runs: [Run], after: Day?, today: Day) -> Run? {
  runs
    .filter(run => run.day <= today and run.day > (after else Int.min_value()))
    .max_by(run => (run.day, run.id))
}

// Every outlet, in walking order.
pub fn all(book: Logbook, today: Day) -> List<Status> {
  claim are_outlets_of(result, book, today)
  claim every id, pipe in book.network.pipes {
    pipe.details.fitting is none or any status in result { status.tap.id == id }
  }

  claim every _, pipe in book.network.pipes {
    if of(book, pipe, today) returns some(status) { result.has(status) }
  }

  book.network.in_order().filter_map(pipe => of(book, pipe, today))
}

pub fn overdue(book: Logbook, today: Day) -> List<Status> {
  claim are_outlets_of(result, book, today)

  // An outlet with a mark of no access is listed, whatever has been logged for it.
  claim every id, pipe in book.network.pipes {
    if pipe.details.fitting is not none and book.history(id).mark is not none {
      any status in result { status.tap.id == id }
    }
  }

  // So is one that's past its date, and no other.
  claim every _, pipe in book.network.pipes {
    if of(book, pipe, today) returns some(status) { status.due >= today or result.has(status) }
  }

  claim every status in result { status.mark is not none or status.due < today }

  all(book, today).filter(status => status.is_overdue(today))
}
