// Correcting a run's time and name, where it stands in the log.
part of logbook

// `seen` is the run as the person saw it, and nothing is done if it has changed since.
pub fn Logbook.correct_run(edit self, id: Id, seen: Run, seconds: Seconds, by: Str) {
  _ = @tap(id)
  past = @history(id)
  at = past.runs.find_where(run => run.id == seen.id) else fail Refusal.run_is_gone
  run = past.runs[at]
  if run != seen.recredited(run.cleared_today()) { fail Refusal.run_has_changed }
  if not past.allows(run, id, seconds) { fail Refusal.was_too_short }

  @histories[id].runs[at] = run.corrected(seconds, by)
  if seconds != seen.seconds { @recredit() }
}
