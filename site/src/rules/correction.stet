// Correcting a run's time and name, where it stands in the log.
part of logbook

// `seen` is the run as the person saw it, and nothing is done if it has changed since.
pub fn Logbook.correct_run(edit self, id: Id, seen: Run, seconds: Seconds, by: Str) {
  spec before = (old self).history(id)
  claim if fails { identical(self, old self) }
  claim succeeds
    == (has_outlet(@network, id) and any run in before.runs {
      run == seen.recredited(run.cleared_today()) and before.allows(run, id, seconds)
    })

  // It changes that run's time and name alone, and no run is added, dropped or moved.
  claim every other: Id {
    other == id or are_as_logged(@history(other).runs, (old self).history(other).runs)
  }

  claim @history(id).runs.size == before.runs.size
  claim if succeeds {
    every i, was in before.runs {
      run = @history(id).runs[i]
      expected = if was.id == seen.id {
        Run { ..was, seconds, by, first_seconds: run.first_seconds }
      } else {
        was
      }

      run == expected.recredited(run.cleared_today())
        and run.logged_seconds() == was.logged_seconds()
    }
  }

  // A run that was too short when logged still is.
  claim every i, was in before.runs {
    if before.was_short(was, id) { @history(id).was_short(@history(id).runs[i], id) }
  }

  // If the time stays, only a name changes, and the lemmas on names apply.
  claim if seconds == seen.seconds { differs_only_in_names(self, old self) }

  _ = @outlet(id)
  past = @history(id)
  at = past.runs.find_where(run => run.id == seen.id) else fail Refusal.run_is_gone
  run = past.runs[at]
  if run != seen.recredited(run.cleared_today()) { fail Refusal.run_has_changed }
  if not past.allows(run, id, seconds) { fail Refusal.was_too_short }

  @histories[id].runs[at] = run.corrected(seconds, by)
  if seconds != seen.seconds { @recredit() }
}

pub spec fn differs_only_in_names(now: Logbook, before: Logbook) -> Bool {
  identical(now.network, before.network) and now.schedule == before.schedule and every id: Id {
    now.history(id).routes == before.history(id).routes
      and now.history(id).runs.size == before.history(id).runs.size
      and (every i, run in now.history(id).runs { is_renamed(run, before.history(id).runs[i]) })
      and every i, was in before.history(id).runs { is_renamed(now.history(id).runs[i], was) }
  }
}

spec fn is_renamed(run: Run, was: Run) -> Bool {
  run == Run { ..was, by: run.by, first_seconds: run.first_seconds }
}

// No result or due date depends on who ran an outlet. water.stet has the same for ages.
pub proof fn names_move_no_date(now: Logbook, before: Logbook, outlet: Outlet, today: Day) {
  require differs_only_in_names(now, before)
  claim every i, was in before.history(outlet.id).runs {
    if now.is_flush(now.history(outlet.id).runs[i], outlet) returns is_one {
      if before.is_flush(was, outlet) returns was_one { is_one == was_one }
    }
  }

  claim if now.due(outlet, today) returns due {
    if before.due(outlet, today) returns was { due == was }
  }
}
