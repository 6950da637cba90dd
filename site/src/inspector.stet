// Which pipe or outlet is open in a dialog, and the stopwatch that may be timing it.
import json { Json }
import storage
import widgets/dialog
import ./rules/network { Id }

// The stopwatch is saved as the moments that it started and stopped, so it keeps time while a phone
// is locked, and comes back with its dialog if the page is reloaded.
data Stopwatch { outlet: Id, started: Moment, stopped: Moment? = none }
data Timing { stopwatch: Stopwatch? = none }
Timing is Json

live timing = storage.slot("stopwatch", Timing {}, area: :session)
var chosen: Id? = none

live stopwatch: Stopwatch? = @timing.value.stopwatch
pub live opened: Id? = if @chosen is none { @stopwatch?.outlet } else { @chosen }
pub live stopped: Moment? = @stopwatch?.stopped else none
pub live is_timing = @stopwatch is not none and @stopped is none

pub fn open(id: Id) {
  close()
  @chosen = id
}

// This drops a timed run, so it's for after that's logged. Otherwise use `ask_to_close`.
pub fn close() {
  if @stopwatch is not none { @timing.set(Timing {}) }
  @chosen = none
}

pub action ask_to_close() {
  skip if running

  if await may_discard("Close without logging this run?") { close() }
}

pub action start_stopwatch(outlet: Id) {
  skip if running

  if await may_discard("Start again without logging this run?") {
    @timing.set(Timing { stopwatch: Stopwatch { outlet, started: Clock.now() } })
  }
}

// A stray tap or key mustn't throw away a run that has been timed.
fn may_discard(question: Str) -> Bool {
  if @stopwatch is none { return true }
  await dialog.confirm(
    question,
    accept: "Discard the run",
    decline: "Keep it",
    is_destructive: true,
  )
}

// Whole seconds only, so that a run is never logged as longer than it was.
pub fn elapsed_seconds() -> Int {
  started = @stopwatch?.started else return 0
  max(0, ((@stopped else Clock.now()) - started).ms() / 1000)
}

pub fn stop_stopwatch() {
  running = @stopwatch else return
  @timing.set(Timing { stopwatch: Stopwatch { ..running, stopped: Clock.now() } })
}
