// The credit that a run gets for pipes which an earlier flush of its day has cleared.
part of logbook

// A flush, as it gives credit. `pipes` fed its outlet when it was logged, and still do. If the
// outlet has been removed, no run after `last_turn` gets any.
pub data Flush { outlet_id: Id, pipes: List<Id>, day: Day, turn: Size, last_turn: Size? }

fn flush_of(past: History, run: Run, outlet: Outlet) -> Flush {
  pipes = kept_pipes(past, run, outlet)
  last_turn = outlet.last_turn()
  Flush { outlet_id: outlet.id, pipes, day: run.day, turn: run.turn(), last_turn }
}

fn Flush.serves(self, run: Run) -> Bool {
  @day == run.day and @turn < run.turn() <= (@last_turn else run.turn())
}

// How many of a path's pipes are among the others, unbroken from the supply.
pub fn shared(path: [Id], others: [Id]) -> Size {
  claim result <= path.size and every i in 0..result { others.has(path[i]) }
  claim result == path.size or not others.has(path[result])

  path.find_where(id => not others.has(id)) else path.size
}

// The most that the path to an outlet shares with any one flush at another.
pub fn most_shared(outlet_id: Id, path: [Id], flushes: [Flush]) -> Size {
  claim result <= path.size
  claim result == 0 or any flush in flushes {
    flush.outlet_id != outlet_id and shared(path, flush.pipes) == result
  }

  claim every flush in flushes {
    flush.outlet_id == outlet_id or shared(path, flush.pipes) <= result
  }

  var most: Size = 0
  for at, flush in flushes {
    // No flush so far shares more.
    invariant every done in flushes[..at] {
      done.outlet_id == outlet_id or shared(path, done.pipes) <= most
    }

    if most < path.size and flush.outlet_id != outlet_id and flush.pipes.has(path[most]) {
      most = max(most, shared(path, flush.pipes))
    }
  }

  most
}

// The pipes that fed a run's outlet when it was logged, and still do.
fn kept_pipes(past: History, run: Run, outlet: Outlet) -> List<Id> {
  claim every id: Id {
    result.has(id) == (outlet.upstream.has(id) and past.span(run, id) is not none)
  }

  outlet.upstream.filter(id => past.span(run, id) is not none)
}

// Whether an outlet that's still there had a flush on this day, which went through these pipes.
spec fn was_cleared(book: Logbook, outlet_id: Id, day: Int, pipes: [Id]) -> Bool {
  past = book.history(outlet_id)
  book.network.pipes.get(outlet_id) is some(pipe)
    and book.network.outlet(pipe) is some(outlet)
    and any run in past.runs {
      run.day == day
        and past.is_flush(run, outlet)
        and every id in pipes { pipe.upstream.has(id) and past.span(run, id) is not none }
    }
}

// The flushes that would give credit to a new run on this day. A removed outlet's wouldn't.
pub fn Logbook.flushes_on(self, day: Int) -> List<Flush> {
  claim every flush in result { was_cleared(self, flush.outlet_id, day, flush.pipes) }

  var found = List<Flush>()
  for id, pipe in @network.pipes {
    past = @history(id)
    for run in past.runs {
      if run.day == day and @network.outlet(pipe) is some(outlet) and past.is_flush(run, outlet) {
        found.push(flush_of(past, run, outlet))
      }
    }
  }

  found
}

// The pipes that a new run at this outlet would get credit for on this day, from the supply on.
pub fn Logbook.cleared(self, end: Pipe, day: Int) -> List<Id> {
  claim result.size <= end.upstream.size and result == end.upstream[..result.size]
  claim result.is_empty()
    or any other: Id { other != end.id and was_cleared(self, other, day, result) }

  end.upstream[..most_shared(end.id, end.upstream, @flushes_on(day))]
}

// Works out today's credit afresh, after a change that may have undone some flushes or brought them
// back. A new run, a new pipe and a removal can't have.
pub fn Logbook.recredit(edit self) {
  credits = @todays_credits()
  for id, edit past in @histories {
    if @network.pipes.has(id) {
      past.runs = past.runs.map(run => run.recredited(credits[run.id]))
    }
  }
}

// Today's credit for each run, by its number. Each day's runs are judged in turn, so that a chain
// of flushes stops at the first one that no longer counts.
fn Logbook.todays_credits(self) -> Map<Int, Size> {
  outlets = Map.of(@outlets(), outlet => (outlet.id, outlet))
  var credits = Map<Int, Size>(), flushes = List<Flush>()
  for place in @places_in_turn() {
    outlet = outlets[place.outlet_id]
    past = @history(outlet.id)
    run = past.runs[place.index]
    cleared = cleared_for_run(past, run, outlet, edit flushes)

    // A removed outlet's run keeps the credit that it had, and so its result.
    credit = if outlet.removal is none {
      Size(@network.volume_of(cleared))
    } else {
      run.cleared_today()
    }

    credits[run.id] = credit
    if past.is_flush(run.recredited(credit), outlet)
        and passes_credit_on(past, run, outlet, cleared) {
      flushes.push(flush_of(past, run, outlet))
    }
  }

  credits
}

// Where a run is kept: at which outlet, and how far along its runs.
data RunPlace { outlet_id: Id, index: Int }

// Every run's place, day by day and then in the order of logging.
fn Logbook.places_in_turn(self) -> List<RunPlace> {
  var places = List<RunPlace>()
  for outlet_id, past in @histories {
    for index in 0..past.runs.size { places.push(RunPlace { outlet_id, index }) }
  }

  places.sorted_by(place => {
    run = @history(place.outlet_id).runs[place.index]
    (run.day, run.turn())
  })
}

// The pipes that these earlier flushes have cleared for a run. Runs come in turn, so a flush that
// doesn't serve this one is dropped for good.
fn cleared_for_run(past: History, run: Run, outlet: Outlet, edit flushes: List<Flush>) -> List<Id> {
  // A run from an older log never gets credit.
  if run.credit is none { return [] }
  flushes.retain(flush => flush.serves(run))
  path = outlet.upstream[..shared(outlet.upstream, kept_pipes(past, run, outlet))]
  path[..most_shared(outlet.id, path, flushes)]
}

// Whether a flush is still a link in its day's chain. A removed outlet's result is fixed, so its
// flush is judged again here, by the pipes that are cleared for it now and the sizes that they had
// when it was removed.
fn passes_credit_on(past: History, run: Run, outlet: Outlet, cleared: [Id]) -> Bool {
  removal = outlet.removal else return true
  figures = match removal.sizes {
    :each_pipe(sizes) => outlet.figures(volume_among(sizes, cleared), run.seconds)
    :whole_path_only => figures_by_route(past.routes[run.route], run, outlet, cleared)
  }

  figures.is_enough()
}

fn volume_among(sizes: [(Id, Size)], pipes: [Id]) -> Int {
  sizes.sum(((id, size)) => if pipes.has(id) { Int(size) } else { 0 })
}

// With only the whole path's volume to go by, a part of it is measured on the run's own route.
fn figures_by_route(route: Route, run: Run, outlet: Outlet, cleared: [Id]) -> Figures {
  whole = outlet.figures(0, run.seconds)
  rest = route.keys().filter(id => not cleared.has(id))
  if cleared.is_empty() or rest.is_empty() { return whole }
  Figures { ..whole, held: route[outlet.id].to, cleared: route[rest[0]].from }
}
