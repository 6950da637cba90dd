// How a logbook is saved, and how one is checked when it's read back or restored.
part of logbook

// A logbook as it's written down, which may have been edited by hand.
pub data Saved {
  building: Text = "",
  // This is the original one, which is all that an older log has.
  interval: Interval = 7,
  interval_changes: Changes = [],
  network: Network = Network(),
  removed: Map<Id, Outlet> = Map(),
  histories: Map<Id, History> = Map(),
  next_run_id: Int = 1,
  last_turn: Size = 0,
  is_sample: Bool = false,
}

pub Saved is Json

pub Logbook is StandIn {
  fn stand_in(self) -> Saved {
    Saved {
      building: @building,
      interval: @schedule.original,
      interval_changes: @schedule.changes,
      network: @network,
      removed: @removed,
      histories: @histories,
      next_run_id: @next_run_id,
      last_turn: @last_turn,
      is_sample: @is_sample,
    }
  }

  fn from_stand_in(take saved: Saved) -> Logbook? { saved.mended() }
}

// Nothing is lost or changed between saving a logbook and reading it back.
pub proof fn reads_back(book: Logbook) {
  claim book.stand_in().is_sound()
  claim book.stand_in().mended() == book
}

// Whether it keeps a logbook's claims, which a backup has to. An older one has no routes yet.
pub fn Saved.is_sound(self) -> Bool {
  claim result
    == (are_numbered(@histories, @next_run_id)
      and (every id, outlet in @removed { is_removed(outlet, id, @network) })
      and every id, past in @histories { has_owner(past, id, @network, @removed) })

  has_sound_numbers(@histories, @next_run_id)
    and @removed.all((id, outlet) => is_removed(outlet, id, @network))
    and @histories.all((id, past) => has_owner(past, id, @network, @removed))
}

// A removed outlet has no pipework from which its runs could be given routes.
fn has_owner(past: History, id: Id, pipework: Network, removed: Map<Id, Outlet>) -> Bool {
  has_outlet(pipework, id) or (removed.has(id) and past.is_routed(id))
}

fn Saved.is_routed(self) -> Bool { @histories.all((id, past) => past.is_routed(id)) }

pub fn Saved.mended(take self) -> Logbook {
  if not (@is_sound() and @is_routed()) { @mend() }
  Saved {
    building,
    interval,
    interval_changes,
    network,
    removed,
    histories,
    next_run_id,
    last_turn,
    is_sample,
  } = take self

  schedule = Schedule { original: interval, changes: interval_changes }
  Logbook { building, schedule, network, removed, histories, next_run_id, last_turn, is_sample }
}

// Earlier versions restored unsound backups, so a browser may have one saved. Its owner keeps all
// that was logged at an outlet.
fn Saved.mend(edit self) {
  claim @is_sound() and @is_routed()

  @removed.retain((id, outlet) => is_removed(outlet, id, @network))
  @histories.retain((id, past) => has_owner(past, id, @network, @removed))
  give_routes(edit @histories, @network)
  if not has_sound_numbers(@histories, @next_run_id) { @next_run_id = renumber(edit @histories) }
}

// Earlier versions kept no routes, so their runs are taken as logged on the pipework saved with
// them.
fn give_routes(edit histories: Map<Id, History>, pipework: Network) {
  claim every id, past in histories { (old histories).has(id) and past.is_routed(id) }

  for id, edit past in histories {
    if not past.is_routed(id) {
      past = with_route(past, id, pipework.route(pipework.pipes[id]))
    }
  }
}

fn with_route(past: History, id: Id, route: Route) -> History {
  claim result.is_routed(id) or not route.has(id)

  runs = past.runs.map(run => if past.span(run, id) is none {
    Run { ..run, route: past.routes.size }
  } else {
    run
  })

  History { ..past, runs, routes: past.routes + [route] }
}

// This says what `are_numbered` does, without comparing every pair of runs.
fn has_sound_numbers(histories: Map<Id, History>, next: Int) -> Bool {
  claim result == are_numbered(histories, next)

  places = last_places(histories)
  proof places_tell_runs_apart(histories, places, next)
  are_in_place(histories, places, next)
}

fn are_in_place(histories: Map<Id, History>, places: Map<Int, (Id, Int)>, next: Int) -> Bool {
  next > 0 and every id, past in histories {
    every i, run in past.runs { 0 < run.id < next and places.get(run.id) == (id, Int(i)) }
  }
}

proof fn places_tell_runs_apart(
  histories: Map<Id, History>,
  places: Map<Int, (Id, Int)>,
  next: Int,
) {
  claim if are_in_place(histories, places, next) { are_numbered(histories, next) }
}

// For each number, the outlet and the position of the last run that has it.
fn last_places(histories: Map<Id, History>) -> Map<Int, (Id, Int)> {
  claim has_true_places(result, histories)
  claim every _, past in histories {
    every run in past.runs { result.has(run.id) }
  }

  var places = Map<Int, (Id, Int)>()
  for id, past in histories {
    invariant has_true_places(places, histories)

    spec earlier = places
    for i, run in past.runs {
      invariant every number, _ in earlier { places.has(number) }
      invariant every j in 0..i { places.has(past.runs[j].id) }

      places[run.id] = (id, Int(i))
    }
  }

  places
}

spec fn has_true_places(places: Map<Int, (Id, Int)>, histories: Map<Id, History>) -> Bool {
  every number, place in places {
    histories.get(place.0) is some(past) and past.runs.get(place.1)?.id == number
  }
}

// Returns the next number.
fn renumber(edit histories: Map<Id, History>) -> Int {
  claim are_numbered(histories, result)
  claim every id: Id { histories.has(id) == (old histories).has(id) }
  claim every id, past in histories { past.is_routed(id) == (old histories)[id].is_routed(id) }

  var renumbered = Map<Id, History>(), next = 1
  for id, past in histories {
    runs = List.filled_by(past.runs.size, i => Run { ..past.runs[i], id: next + i })
    renumbered[id] = History { ..past, runs }
    next += past.runs.size
  }

  histories = renumbered
  next
}
