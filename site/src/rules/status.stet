// Where each outlet stands on a given day.
import ./history { Mark, Run }
import ./logbook { Logbook }
import ./network { Day, Outlet, Pipe }

pub data Status {
  outlet: Outlet,
  last_flush: Day?,
  due: Int,
  mark: Mark?,
  // The latest run since the last flush, which was too short to count.
  short_run: Run?,
} where outlet.volume > 0

// Nobody can vouch for an outlet that they can't reach, so it's overdue whatever its date.
pub fn Status.is_overdue(self, today: Day) -> Bool { @mark is not none or @due < today }

spec fn describes(status: Status, book: Logbook, pipe: Pipe, today: Day) -> Bool {
  status.outlet.id == pipe.id
    and status.outlet.name == pipe.details.name
    and pipe.details.fitting == status.outlet.fitting
    and status.mark == book.history(pipe.id).mark
    and book.network.outlet(pipe) is some(outlet)
    and status.outlet == outlet
    and status.last_flush == book.last_flush(outlet, today)
    and status.due == book.due(outlet, today)
    and status.outlet.volume == book.network.volume_to_clear(pipe)
}

// Whether each line is one of this logbook's outlets, as it stands, and no outlet has two.
pub spec fn are_outlets_of(lines: [Status], book: Logbook, today: Day) -> Bool {
  lines.all_distinct(line => line.outlet.id) and every line in lines {
    book.network.pipes.get(line.outlet.id) is some(pipe) and describes(line, book, pipe, today)
  }
}

// It's none for a pipe that doesn't end in an outlet.
pub fn of(book: Logbook, pipe: Pipe, today: Day) -> Status? {
  claim (result is none) == (pipe.details.fitting is none)
  claim if result is some(status) { describes(status, book, pipe, today) }

  outlet = try book.network.outlet(pipe)
  last_flush = book.last_flush(outlet, today)
  past = book.history(pipe.id)
  Status {
    outlet,
    last_flush,
    due: book.due(outlet, today),
    mark: past.mark,
    short_run: latest_after(past.runs, last_flush, today),
  }
}

// The same for an earlier day, with the mark of no access that the outlet had then.
pub fn back_on(book: Logbook, pipe: Pipe, day: Day) -> Status? {
  Status { ..try of(book, pipe, day), mark: book.history(pipe.id).marks_during(day, day).last() }
}

fn latest_after(runs: [Run], after: Day?, today: Day) -> Run? {
  runs
    .filter(run => run.day <= today and run.day > (after else Int.min_value()))
    .max_by(run => (run.day, run.id))
}

// Every outlet, in walking order.
pub fn all(book: Logbook, today: Day) -> List<Status> {
  claim are_outlets_of(result, book, today)
  claim every id, pipe in book.network.pipes {
    pipe.details.fitting is none or any status in result { status.outlet.id == id }
  }

  claim every _, pipe in book.network.pipes {
    if of(book, pipe, today) returns some(status) { result.has(status) }
  }

  book.network.in_order().filter_map(pipe => of(book, pipe, today))
}

pub fn overdue(book: Logbook, today: Day) -> List<Status> {
  claim are_outlets_of(result, book, today)

  // An outlet with a mark of no access is listed, whatever has been logged for it.
  claim every id, pipe in book.network.pipes {
    if pipe.details.fitting is not none and book.history(id).mark is not none {
      any status in result { status.outlet.id == id }
    }
  }

  // So is one that's past its date, and no other.
  claim every _, pipe in book.network.pipes {
    if of(book, pipe, today) returns some(status) { status.due >= today or result.has(status) }
  }

  claim every status in result { status.mark is not none or status.due < today }

  all(book, today).filter(status => status.is_overdue(today))
}
