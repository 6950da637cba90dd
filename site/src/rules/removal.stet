// Removing a pipe, with the proof that the record keeps the past of the outlets that it fed.
part of logbook

// Removes a pipe and everything that it feeds.
pub fn Logbook.remove_pipe(edit self, id: Id, today: Day) {
  // It changes no day that the record shows as late, at any outlet.
  claim every other: Id {
    if outlet_of(self, other) returns outlet {
      if outlet_of(old self, other) returns was {
        has_same_past(self, outlet, old self, was, today)
      }
    }
  }

  claim every other, pipe in old @network.pipes {
    if pipe.path().has(id) {
      not @network.pipes.has(other)
    } else {
      @network.pipes.get(other) == pipe
    }
  }

  // Each of its outlets is kept as it stood, unless it has no run, mark or lapse.
  claim every other, pipe in old @network.pipes {
    if pipe.draws_through(id) and (old @network).outlet(pipe) returns some(outlet) {
      if (old self).history(other).is_empty() and outlet.fitting.added >= today {
        outlet_of(self, other) is none
      } else {
        outlet_of(self, other) == Outlet {
          ..outlet,
          removal: Removal {
            day: today,
            last_turn: @last_turn,
            sizes: :each_pipe((old @network).sizes_before(pipe)),
          },
        } and identical(@history(other), (old self).history(other))
      }
    }
  }

  @removed = @removed_with(id, today)
  @network.remove(id)
  @histories.retain((other, _) => @network.pipes.has(other) or @removed.has(other))

  prove every other, outlet in @removed { is_removed(outlet, other, @network) }
  prove every other, _ in @histories { has_outlet(@network, other) or @removed.has(other) }
  prove every other: Id {
    if outlet_of(self, other) returns outlet {
      if outlet_of(old self, other) returns was {
        has_same_past(self, outlet, old self, was, today)
      }
    }
  } by {
    past_is_kept(self, old self, id, other, today)
  }
}

// The outlets that will have been removed once the pipe `id` is.
fn Logbook.removed_with(self, id: Id, today: Day) -> Map<Id, Outlet> {
  claim every other: Id {
    result.get(other) == (@trace_of(other, id, today) else @removed.get(other))
  }

  var removed = copy @removed
  for other, _ in @network.pipes {
    invariant every done: Id {
      removed.get(done)
        == if _rest.has(done) {
          @removed.get(done)
        } else {
          @trace_of(done, id, today) else @removed.get(done)
        }
    }

    if @trace_of(other, id, today) is some(outlet) { removed[other] = outlet }
  }

  removed
}

// What's kept of an outlet if the pipe `removing` is removed.
fn Logbook.trace_of(self, id: Id, removing: Id, today: Day) -> Outlet? {
  pipe = try @network.pipes.get(id)
  if not pipe.draws_through(removing) { return none }
  outlet = try @network.outlet(pipe)
  if outlet.fitting.added >= today and @history(id).is_empty() { return none }
  sizes = PathSizes.each_pipe(@network.sizes_before(pipe))
  Outlet { ..outlet, removal: Removal { day: today, last_turn: @last_turn, sizes } }
}

// Whether any outlet was removed by a version that kept only its whole path's volume.
pub fn Logbook.has_older_removal(self) -> Bool {
  @removed.any((_, outlet) => outlet.removal is some(removal) and removal.sizes is :whole_path_only)
}

// What `remove_pipe` does to each id.
spec fn is_after_removal(now: Logbook, before: Logbook, removing: Id, id: Id, today: Day) -> Bool {
  now.network.pipes.get(id)
      == (if before.network.pipes.get(id) is some(pipe) and not pipe.draws_through(removing) {
        some(pipe)
      } else {
        none
      })
    and now.removed.get(id) == (before.trace_of(id, removing, today) else before.removed.get(id))
    and if now.network.pipes.has(id) or now.removed.has(id) {
      identical(now.history(id), before.history(id))
    }
}

proof fn past_is_kept(now: Logbook, before: Logbook, removing: Id, id: Id, today: Day) {
  require now.schedule == before.schedule and is_after_removal(now, before, removing, id, today)
  require every other, pipe in now.network.pipes { before.network.pipes.get(other) == pipe }
  claim if outlet_of(now, id) returns outlet {
    if outlet_of(before, id) returns was { has_same_past(now, outlet, before, was, today) }
  }

  if now.network.pipes.get(id) is some(pipe) {
    same_path_same_volume(now.network, before.network, pipe.upstream)
    prove if now.network.outlet(pipe) returns outlet {
      if before.network.outlet(pipe) returns was { outlet == was }
    }
  }
}
