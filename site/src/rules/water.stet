// How old the water is along each pipe. A run pushes fresh water along its own path, from the end
// of the pipes that were already cleared, as far as the volume that it draws will fill. Short runs
// don't add up, so the water is never called fresher than it is.
import ./history { Run }
import ./logbook { Logbook, differs_only_in_names }
import ./measures
import ./network { Day, Fitting, Pipe, Span }

// A stretch of pipe that was last refreshed on one day, or never. `from` and `to` are the
// milliliters between it and the supply.
pub data Stretch { from: Int, to: Int, refreshed: Day? }

// How far along a pipe one run's fresh water got, in today's milliliters from the supply.
data Reach { day: Day, to: Int }

// The stretches of one pipe on `today`, from its start to its end.
pub fn stretches(book: Logbook, pipe: Pipe, today: Day) -> List<Stretch> {
  spec span = book.network.span(pipe)

  // Water is only refreshed by a run of an outlet that this pipe leads to, and led to when the run
  // was logged, and that drew enough by the pipework and flow of both times.
  claim every stretch in result {
    if stretch.refreshed is some(day) {
      day <= today and any id, end in book.network.pipes {
        end.details.fitting is some(fitting)
          and end.draws_through(pipe.id)
          and any run in book.history(id).runs {
            run.day == day
              and book.history(id).span(run, pipe.id) is some(logged)
              and reach(run, logged, span, fitting) >= stretch.to
          }
      }
    }
  }

  // Every such run does refresh the stretches that it reaches.
  claim every stretch in result {
    every id, end in book.network.pipes {
      every run in book.history(id).runs {
        if end.details.fitting is some(fitting)
            and end.draws_through(pipe.id)
            and run.day <= today
            and book.history(id).span(run, pipe.id) is some(logged)
            and reach(run, logged, span, fitting) > stretch.from {
          stretch.refreshed is some(day) and day >= run.day
        }
      }
    }
  }

  claim covers(result, book.network.volume_before(pipe), book.network.volume_to_clear(pipe))

  // A dead leg never looks refreshed, and the water at an outlet is never newer than its last
  // flush.
  claim if book.network.is_dead_leg(pipe.id) {
    every stretch in result { stretch.refreshed is none }
  }

  claim if book.network.pipes.get(pipe.id) == pipe and book.network.outlet(pipe) is some(outlet) {
    result.last() is some(at_outlet) and at_outlet.refreshed == book.last_flush(outlet, today)
  }

  now = book.network.span(pipe)
  reaches = reaches_in(book, pipe, now, today)

  // Nothing branches off an outlet, so only its own flushes get to the end of its pipe.
  prove if book.network.pipes.get(pipe.id) == pipe and book.network.outlet(pipe) is some(outlet) {
    (every found in reaches {
      found.to < now.to or any run in book.history(pipe.id).runs {
        run.day == found.day and run.day <= today and book.is_flush(run, outlet)
      }
    })
      and every run in book.history(pipe.id).runs {
        if run.day <= today and book.is_flush(run, outlet) {
          any found in reaches { found.day == run.day and found.to >= now.to }
        }
      }
  }

  parts = divide(reaches, now.from, now.to)

  // The last stretch is dated by the newest run that got to the end.
  prove parts.last() is some(at_end)
    and (every run in reaches {
      run.to < now.to or (at_end.refreshed is some(day) and run.day <= day)
    })
    and if at_end.refreshed is some(day) {
      any run in reaches { run.day == day and run.to >= now.to }
    }

  parts
}

// The age of the water at any point of a pipe doesn't depend on who ran an outlet.
pub proof fn names_change_no_age(now: Logbook, before: Logbook, pipe: Pipe, today: Day) {
  require differs_only_in_names(now, before)
  claim if stretches(now, pipe, today) returns parts {
    if stretches(before, pipe, today) returns earlier {
      every part in parts {
        every was in earlier {
          part.to <= was.from or was.to <= part.from or part.refreshed == was.refreshed
        }
      }
    }
  }

  // Both logs have the same reaches, and a stretch is dated by those alone.
  names_keep_reaches(now, before, pipe, today)
  names_keep_reaches(before, now, pipe, today)
  if stretches(now, pipe, today) returns parts {
    if stretches(before, pipe, today) returns earlier {
      if now.network.span(pipe) returns span {
        if reaches_in(now, pipe, span, today) returns these {
          if reaches_in(before, pipe, span, today) returns those {
            prove every part in parts { is_dated_by(part, these) }
            prove every was in earlier { is_dated_by(was, those) }
            prove every found in these { those.has(found) }
            prove every found in those { these.has(found) }
          }
        }
      }
    }
  }
}

// Each run gets just as far along the pipe in the other log.
proof fn names_keep_reaches(one: Logbook, other: Logbook, pipe: Pipe, today: Day) {
  require differs_only_in_names(one, other)
  claim if one.network.span(pipe) returns span {
    if reaches_in(one, pipe, span, today) returns these {
      if reaches_in(other, pipe, span, today) returns those {
        every found in these { those.has(found) }
      }
    }
  }

  if one.network.span(pipe) returns span {
    prove every id, end in one.network.pipes {
      every i, run in one.history(id).runs {
        if reach_of(one, end, run, pipe, span) returns found {
          reach_of(other, end, other.history(id).runs[i], pipe, span) == found
        }
      }
    }
  }
}

// How far a run got along a pipe that lay at `logged` then, and lies at `now` today. It's the
// lesser of the two shares of the pipe.
fn reach(run: Run, logged: Span, now: Span, fitting: Fitting) -> Int {
  spec got_then = run.cleared() + run.volume()
  spec got_now = run.cleared_today() + measures.volume_drawn(fitting.flow, run.seconds)

  // It clears the pipe just if it does so both ways, and gets into it only if it does both ways.
  claim (result >= now.to) == (got_then >= logged.to and got_now >= now.to)
  claim if result > now.from { got_then > logged.from and got_now > now.from }
  claim result <= got_now

  // If nothing has changed, it gets as far as its credit and the volume that it drew.
  claim if logged == now and run.flow == fitting.flow and run.cleared() == run.cleared_today() {
    result == min(got_then, now.to)
  }

  filled = (run.cleared() + run.volume()).clamp(logged.from, logged.to) - logged.from
  as_logged = if filled == logged.to - logged.from {
    now.to
  } else {
    now.from + Int(i128(filled) * (now.to - now.from) / (logged.to - logged.from))
  }

  min(as_logged, run.cleared_today() + measures.volume_drawn(fitting.flow, run.seconds))
}

// Whether the stretches join up, with no gap or overlap, from `start` to `end`.
spec fn covers(parts: [Stretch], start: Int, end: Int) -> Bool {
  if parts.is_empty() { return start == end }
  parts[0].from == start
    and parts[parts.size - 1].to == end
    and (every part in parts { part.from < part.to })
    and every i in 1..parts.size { parts[i - 1].to == parts[i].from }
}

fn reaches_in(book: Logbook, pipe: Pipe, now: Span, today: Day) -> List<Reach> {
  claim every id, end in book.network.pipes {
    every run in book.history(id).runs {
      if end.draws_through(pipe.id) and reach_of(book, end, run, pipe, now) returns some(found) {
        run.day > today or result.has(found)
      }
    }
  }

  claim every found in result {
    found.day <= today and any id, end in book.network.pipes {
      end.draws_through(pipe.id)
        and any run in book.history(id).runs { reach_of(book, end, run, pipe, now) == found }
    }
  }

  book.network.pipes.values()
    .filter(end => end.draws_through(pipe.id))
    .flat_map(end => reaches_from(book, end, pipe, now, today))
}

fn reaches_from(book: Logbook, end: Pipe, pipe: Pipe, now: Span, today: Day) -> List<Reach> {
  claim every run in book.history(end.id).runs {
    if reach_of(book, end, run, pipe, now) returns some(found) {
      run.day > today or result.has(found)
    }
  }

  claim every found in result {
    found.day <= today
      and any run in book.history(end.id).runs { reach_of(book, end, run, pipe, now) == found }
  }

  var all = List<Reach>()
  for run in book.history(end.id).runs {
    if reach_of(book, end, run, pipe, now) is some(found) and run.day <= today { all.push(found) }
  }

  all
}

// It's none if the pipe was off the run's path when it was logged.
fn reach_of(book: Logbook, end: Pipe, run: Run, pipe: Pipe, now: Span) -> Reach? {
  logged = try book.history(end.id).span(run, pipe.id)
  Reach { day: run.day, to: reach(run, logged, now, try end.details.fitting) }
}

fn divide(runs: [Reach], start: Int, end: Int) -> List<Stretch> {
  require start <= end
  claim covers(result, start, end)
  claim every stretch in result { is_dated_by(stretch, runs) }

  var found = List<Stretch>(), from = start
  while from < end {
    stretch = stretch_from(runs, from, end)
    found.push(stretch)
    from = stretch.to
  }

  found
}

// The stretch that begins at `from` goes as far as the newest run that got past there.
fn stretch_from(runs: [Reach], from: Int, end: Int) -> Stretch {
  require from < end
  claim result.from == from < result.to <= end and is_dated_by(result, runs)

  newest = runs.filter(run => run.to > from).max_by(run => (run.day, run.to))
    else return Stretch { from, to: end, refreshed: none }
  Stretch { from, to: min(newest.to, end), refreshed: newest.day }
}

spec fn is_dated_by(stretch: Stretch, runs: [Reach]) -> Bool {
  day = stretch.refreshed else return every run in runs { run.to <= stretch.from }
  (any run in runs { run.day == day and run.to >= stretch.to })
    and every run in runs { run.to <= stretch.from or run.day <= day }
}

// The bands of age that the map has a color for.
pub type Age = fresh | aging | nearly_stale | stale | very_stale | unknown

pub fn age_of(refreshed: Day?, today: Day, interval: Int) -> Age {
  // Water is called stale exactly when it has stood for longer than the interval.
  claim (result is :stale | :very_stale) == (refreshed is some(day) and today - day > interval)
  claim (result == :unknown) == (refreshed is none)

  days = today - (refreshed else return :unknown)
  if days > interval {
    return if days > 2 * interval { :very_stale } else { :stale }
  }

  if 3 * days <= interval { return :fresh }
  if 3 * days <= 2 * interval { :aging } else { :nearly_stale }
}
