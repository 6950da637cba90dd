// Which pipe or outlet is open in a dialog, and the stopwatch that may be timing it.
import json { Json }
import storage
import widgets/dialog
import ./rules/network { Id }

// The stopwatch is saved as the moment that it started, so it keeps time while a phone is locked,
// and comes back with its dialog if the page is reloaded.
data Stopwatch { outlet: Id, started: Moment }
data Timing { stopwatch: Stopwatch? = none }
Timing is Json

live timing = storage.slot("stopwatch", Timing {}, area: :session)
var chosen: Id? = none
var has_stopped_time = false

live stopwatch: Stopwatch? = @timing.value.stopwatch
pub live opened: Id? = if @chosen is none { @stopwatch?.outlet } else { @chosen }
pub live is_timing = @stopwatch is not none

pub fn open(id: Id) {
  close()
  @chosen = id
}

pub fn close() {
  clear_stopwatch()
  @chosen = none
  @has_stopped_time = false
}

// A stray tap or key mustn't throw away a run that has been timed.
pub action ask_to_close() {
  skip if running

  if @is_timing or @has_stopped_time {
    is_sure = await dialog.confirm(
      "Close without logging this run?",
      accept: "Discard the run",
      decline: "Keep it",
      is_destructive: true,
    )
    if not is_sure { return }
  }

  close()
}

pub fn start_stopwatch(outlet: Id) {
  @timing.set(Timing { stopwatch: Stopwatch { outlet, started: Clock.now() } })
}

// Whole seconds only, so that a run is never logged as longer than it was.
pub fn elapsed_seconds() -> Int {
  started = @stopwatch?.started else return 0
  max(0, (Clock.now() - started).ms() / 1000)
}

// Returns the seconds that it ran for, and leaves the dialog open.
pub fn stop_stopwatch() -> Int {
  seconds = elapsed_seconds()
  @chosen = @opened
  @has_stopped_time = true
  clear_stopwatch()
  seconds
}

fn clear_stopwatch() {
  if @is_timing { @timing.set(Timing {}) }
}
