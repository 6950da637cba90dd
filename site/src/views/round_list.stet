// The next round, as a checklist with running times.
import icons { Icon }
import ../calendar
import ../inspector
import ../rules/measures { Seconds }
import ../rules/round { Round }
import ../rules/status { Status }
import ../rules/timing { Time }
import ../store
import ../words
import ./parts { Standing }
import ./pipe_map { trace_path }

pub view RoundList(next: Round, statuses: [Status]) {
  live is_today = next.day == calendar.today
  live checklist = next.checklist(statuses)
  live times = timing.times(store.book, next)
  live done = @checklist.size - next.stops.size
  live flushed_today = statuses.count(status => status.last_flush == calendar.today)

  <section class="card round" aria-labelledby="round-title" tabindex="-1">
    if not @is_today and @flushed_today > 0 {
      <p class="finished">
        <Icon name={icons.circle_check}/>
        "{@flushed_today.with_noun("outlet", "outlets")} flushed today."
      </p>
    }
    <div class="heading">
      <h2 id="round-title">
        if @is_today {
          "Today's round"
        } else {
          "Next round: {words.when(next.day, calendar.today)}"
        }
      </h2>
      <span class="printed-date">{words.date(next.day)}</span>
      <button class="ghost icon small" aria-label="Print the round" on.click={Window.print()}>
        <Icon name={icons.printer}/>
      </button>
    </div>
    if next.stops.is_empty() {
      <p class="summary">"There's no outlet that can be run."</p>
    } else {
      <p class="summary">
        "{next.stops.size.with_noun("outlet", "outlets")} to run · {words.duration(@times.sum(time => time.seconds))} · {words.liters(@times.sum(time => time.volume))}"
      </p>
      if @is_today {
        <progress aria-label="Outlets done" max={@checklist.size} value={@done}></progress>
        <label class="person">
          "Flushed by"
          <input placeholder="Your name" value={store.person} on.input={store.set_person(value)}/>
        </label>
        <p class="hint">
          "Go from the top. Run each one fully open for its time, and then tick it off. The times leave out pipes that an earlier flush has cleared that day."
        </p>
      }
      <ol class="stops">
        for stop in @checklist key stop.outlet.id {
          time =
            next.stops.find_where(other => other.outlet.id == stop.outlet.id).map(at => @times[at])
          <Stop next={next} stop={stop} time={time} is_today={@is_today}/>
        }
      </ol>
    }
  </section>
}

// How long an outlet that's ticked off was run for.
fn seconds_run(status: Status, day: Int) -> Int {
  flush = store.book.history(status.outlet.id).flush_on(status.outlet, day)
  flush?.seconds else panic("it was flushed that day")
}

// One that's done has no time.
view Stop(next: Round, stop: Status, time: Time?, is_today: Bool) {
  live is_done = time is none
  live seconds = time?.seconds else seconds_run(stop, next.day)
  live wait: timing.Wait? = time?.wait else none

  // The second half of a double click is ignored, as it may have been meant for a dialog that the
  // first half closed.
  fn tick_off() {
    if @is_done { return }
    if @wait is not none { return inspector.open(stop.outlet.id) }
    planned = Seconds.of(@seconds) else return
    store.tick(stop.outlet, planned)
  }

  <li
    class="stop"
    class.done={@is_done}
    class.waiting={@wait is not none}
    on.pointerenter={trace_path(stop.outlet.id)}
    on.pointerleave={trace_path(none)}
  >
    if is_today {
      <button
        class="plain tick"
        aria-label="Ran {stop.outlet.name} for {words.duration(@seconds)}"
        aria-pressed={@is_done}
        aria-describedby={if @wait is not none { "wait-{stop.outlet.id}" }}
        disabled={Seconds.of(@seconds) is none}
        on.click={if event.click_count < 2 { tick_off() }}
      >
        <Icon name={icons.check}/>
      </button>
    }
    <div class="what">
      <b>{stop.outlet.name}</b>
      if @is_done {
        <span class="standing">"Flushed today"</span>
      } else {
        <Standing status={stop} today={calendar.today}/>
      }
      if @wait is some(wait) {
        <small class="wait" id="wait-{stop.outlet.id}">
          "Waits for {next.stops[wait.stop].outlet.name}, or else takes "
          <span class="longer">"{words.duration(wait.seconds)}."</span>
        </small>
      }
      if stop.short_run is some(run) {
        <small>
          "{words.duration(run.seconds)} {words.on_day(run.day, calendar.today)} was too short."
        </small>
      }
    </div>
    <button
      class="ghost time"
      aria-label="Open {stop.outlet.name}"
      on.click={inspector.open(stop.outlet.id)}
    >
      if not @is_done { {words.duration(@seconds)} }
      <Icon name={icons.chevron_right}/>
    </button>
  </li>
}
