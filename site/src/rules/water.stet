// How old the water is along each pipe. A run pushes fresh water along its own path, as far as the
// volume that it draws will fill. Each run is judged alone, so the water is never called fresher
// than it is.
import ./history { Run }
import ./logbook { Logbook }
import ./network { Day, Pipe }

// A stretch of pipe that was last refreshed on one day, or never. `from` and `to` are the
// milliliters between it and the supply.
pub data Stretch { from: Int, to: Int, refreshed: Day? }

// The stretches of one pipe on `today`, from its start to its end.
pub fn stretches(book: Logbook, pipe: Pipe, today: Day) -> List<Stretch> {
  // Water is only refreshed by a run of an outlet that this pipe leads to, and that drew enough.
  claim every stretch in result {
    if stretch.refreshed is some(day) {
      day <= today and any id, end in book.network.pipes {
        end.details.outlet is not none
          and end.draws_through(pipe.id)
          and any run in book.history(id).runs { run.day == day and run.volume() >= stretch.to }
      }
    }
  }

  // Every such run does refresh the stretches that it reaches.
  claim every stretch in result {
    every id, end in book.network.pipes {
      every run in book.history(id).runs {
        if end.draws_through(pipe.id) and run.day <= today and run.volume() > stretch.from {
          stretch.refreshed is some(day) and day >= run.day
        }
      }
    }
  }

  claim covers(result, book.network.volume_before(pipe), book.network.volume_to_clear(pipe))

  // A dead leg never looks refreshed, and the water at a tap is never newer than its last flush.
  claim if book.network.is_dead_leg(pipe.id) {
    every stretch in result { stretch.refreshed is none }
  }

  claim if book.network.pipes.get(pipe.id) == pipe and pipe.details.outlet is not none {
    result.last() is some(at_tap) and at_tap.refreshed == book.last_flush(pipe, today)
  }

  runs = runs_through(book, pipe, today)

  // Nothing branches off an outlet, so only its own runs go through its pipe.
  prove if book.network.pipes.get(pipe.id) == pipe and pipe.details.outlet is not none {
    every run in runs { book.history(pipe.id).runs.has(run) }
  }

  start = book.network.volume_before(pipe)
  divide(runs, start, start + pipe.capacity())
}

// Whether the stretches join up, with no gap or overlap, from `start` to `end`.
spec fn covers(parts: [Stretch], start: Int, end: Int) -> Bool {
  if parts.is_empty() { return start == end }
  parts[0].from == start
    and parts[parts.size - 1].to == end
    and (every part in parts { part.from < part.to })
    and every i in 1..parts.size { parts[i - 1].to == parts[i].from }
}

fn runs_through(book: Logbook, pipe: Pipe, today: Day) -> List<Run> {
  claim every id, end in book.network.pipes {
    every run in book.history(id).runs {
      if end.draws_through(pipe.id) and run.day <= today { result.has(run) }
    }
  }

  claim every run in result {
    run.day <= today and any id, end in book.network.pipes {
      end.draws_through(pipe.id) and book.history(id).runs.has(run)
    }
  }

  book.network.pipes.values()
    .filter(end => end.draws_through(pipe.id))
    .flat_map(end => book.history(end.id).runs.filter(run => run.day <= today))
}

fn divide(runs: [Run], start: Int, end: Int) -> List<Stretch> {
  require start <= end
  claim covers(result, start, end)
  claim every stretch in result { is_dated_by(stretch, runs) }

  var found = List<Stretch>(), from = start
  while from < end {
    stretch = stretch_from(runs, from, end)
    found.push(stretch)
    from = stretch.to
  }

  found
}

// The stretch that begins at `from` goes as far as the newest run that got past there.
fn stretch_from(runs: [Run], from: Int, end: Int) -> Stretch {
  require from < end
  claim result.from == from < result.to <= end and is_dated_by(result, runs)

  newest = runs.filter(run => run.volume() > from).max_by(run => (run.day, run.volume()))
    else return Stretch { from, to: end, refreshed: none }
  Stretch { from, to: min(newest.volume(), end), refreshed: newest.day }
}

spec fn is_dated_by(stretch: Stretch, runs: [Run]) -> Bool {
  day = stretch.refreshed else return every run in runs { run.volume() <= stretch.from }
  (any run in runs { run.day == day and run.volume() >= stretch.to })
    and every run in runs { run.volume() <= stretch.from or run.day <= day }
}

// The bands of age that the map has a color for.
pub type Age = fresh | aging | nearly_stale | stale | very_stale | unknown

pub fn age_of(refreshed: Day?, today: Day, interval: Int) -> Age {
  // Water is called stale exactly when it has stood for longer than the interval.
  claim (result is :stale | :very_stale) == (refreshed is some(day) and today - day > interval)
  claim (result == :unknown) == (refreshed is none)

  days = today - (refreshed else return :unknown)
  if days > interval {
    return if days > 2 * interval { :very_stale } else { :stale }
  }

  if 3 * days <= interval { return :fresh }
  if 3 * days <= 2 * interval { :aging } else { :nearly_stale }
}
