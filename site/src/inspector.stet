// Which pipe or outlet is open in a dialog, and the stopwatch that may be timing it.
import json { Json }
import storage
import widgets/dialog
import ./rules/network { Id, Pipe }
import ./store

// The stopwatch is saved as the moments that it started and stopped, so it keeps time while a phone
// is locked, and comes back with its dialog if the page is reloaded. One that an earlier version
// saved has no name.
data Stopwatch { outlet_id: Id, full_name: Text? = none, started: Moment, stopped: Moment? = none }
data Timing { stopwatch: Stopwatch? = none }
Timing is Json

// Earlier versions saved it under this name.
Stopwatch is Json { outlet_id as "outlet" }

data Choice { id: Id, full_name: Text? }

live timing = storage.slot("stopwatch", Timing {}, area: :session)
var chosen: Choice? = none
pub var elapsed = 0

live stopwatch: Stopwatch? = @timing.value.stopwatch
pub live stopped: Moment? = @stopwatch?.stopped else none
pub live is_timing = @stopwatch is not none and @stopped is none

pub live opened: Pipe? = if @stopwatch is some(watch) {
  find(Choice { id: watch.outlet_id, full_name: watch.full_name })
} else {
  find(@chosen)
}

// The outlet at which a run has been timed, if it's no longer in the log.
pub live missing: Text? = if @opened is none and @stopwatch is some(watch) {
  watch.full_name else "A removed outlet"
} else {
  none
}

fn find(wanted: Choice?) -> Pipe? {
  choice = try wanted
  if choice.full_name is not none and choice.full_name != store.full_name(choice.id) { return none }
  store.book.network.pipes.get(choice.id)
}

task follow_stopwatch {
  restart on @stopwatch

  loop {
    @elapsed = elapsed_seconds()
    if not @is_timing { return }
    await sleep(250ms)
  }
}

pub fn open(id: Id) {
  close()
  @chosen = Choice { id, full_name: store.full_name(id) }
}

// This drops a timed run, so it's for after that's logged. Otherwise use `ask_to_close`.
pub fn close() {
  if @stopwatch is not none { @timing.set(Timing {}) }
  @chosen = none
}

pub action ask_to_close() {
  skip if running

  if await may_discard("Close without logging this run?") { close() }
}

pub action start_stopwatch(outlet_id: Id) {
  skip if running

  full_name = store.full_name(outlet_id)
  if await may_discard("Start again without logging this run?") {
    @timing.set(Timing { stopwatch: Stopwatch { outlet_id, full_name, started: Clock.now() } })
  }
}

// A stray tap or key mustn't throw away a run that has been timed.
fn may_discard(question: Str) -> Bool {
  if @stopwatch is none { return true }
  await dialog.confirm(
    question,
    accept: "Discard the run",
    decline: "Keep it",
    is_destructive: true,
  )
}

// Whole seconds only, so that a run is never logged as longer than it was.
pub fn elapsed_seconds() -> Int {
  started = @stopwatch?.started else return 0
  max(0, ((@stopped else Clock.now()) - started).ms() / 1000)
}

pub fn stop_stopwatch() {
  running = @stopwatch else return
  @timing.set(Timing { stopwatch: Stopwatch { ..running, stopped: Clock.now() } })
}
