// The credit that a run gets for pipes which an earlier flush of its day has cleared.
part of logbook

// A flush, as it gives credit. `pipes` fed its outlet when it was logged, and still do.
pub data Flush { outlet: Id, pipes: List<Id> }

// How many of a path's pipes are among the others, unbroken from the supply.
pub fn shared(path: [Id], others: [Id]) -> Size {
  claim result <= path.size and every i in 0..result { others.has(path[i]) }
  claim result == path.size or not others.has(path[result])

  path.find_where(id => not others.has(id)) else path.size
}

// The most that the path to an outlet shares with any one flush at another.
pub fn most_shared(outlet: Id, path: [Id], flushes: [Flush]) -> Size {
  var most: Size = 0
  for flush in flushes {
    if most < path.size and flush.outlet != outlet and flush.pipes.has(path[most]) {
      most = max(most, shared(path, flush.pipes))
    }
  }

  most
}

// The pipes that fed a run's outlet when it was logged, and still do.
fn kept_pipes(past: History, run: Run, tap: Tap) -> List<Id> {
  tap.upstream.filter(id => past.span(run, id) is not none)
}

// The flushes that would give credit to a new run on this day. A removed outlet's wouldn't.
pub fn Logbook.flushes_on(self, day: Int) -> List<Flush> {
  var found = List<Flush>()
  for id, pipe in @network.pipes {
    past = @history(id)
    for run in past.runs {
      if run.day == day and @network.tap(pipe) is some(tap) and past.is_flush(run, tap) {
        found.push(Flush { outlet: id, pipes: kept_pipes(past, run, tap) })
      }
    }
  }

  found
}

// The pipes that a new run at this outlet would get credit for on this day, from the supply on.
pub fn Logbook.cleared(self, end: Pipe, day: Int) -> List<Id> {
  end.upstream[..most_shared(end.id, end.upstream, @flushes_on(day))]
}
