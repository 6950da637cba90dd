// The next round, as a checklist with running times.
import icons { Icon }
import ../calendar
import ../inspector
import ../rules/measures { Seconds }
import ../rules/round { Round }
import ../rules/status { Status }
import ../store
import ../words
import ./parts { Standing }
import ./pipe_map { trace_path }

pub view RoundList(next: Round, outlets: [Status]) {
  live is_today = next.day == calendar.today
  live checklist = next.checklist(outlets)
  live done = @checklist.size - next.stops.size
  live flushed_today = outlets.count(outlet => outlet.last_flush == calendar.today)

  <section class="card round" aria-labelledby="round-title" tabindex="-1">
    if not @is_today and @flushed_today > 0 {
      <p class="finished">
        <Icon name={icons.circle_check}/>
        "{@flushed_today.with_noun("outlet", "outlets")} flushed today."
      </p>
    }
    <div class="heading">
      <h2 id="round-title">
        if @is_today {
          "Today's round"
        } else {
          "Next round: {words.when(next.day, calendar.today)}"
        }
      </h2>
      <span class="printed-date">{words.date(next.day)}</span>
      <button class="ghost icon small" aria-label="Print the round" on.click={Window.print()}>
        <Icon name={icons.printer}/>
      </button>
    </div>
    if next.stops.is_empty() {
      <p class="summary">"There's no outlet that can be run."</p>
    } else {
      <p class="summary">
        "{next.stops.size.with_noun("outlet", "outlets")} to run · {words.duration(next.seconds())} · {words.liters(next.volume())}"
      </p>
      if @is_today {
        <progress aria-label="Outlets done" max={@checklist.size} value={@done}></progress>
        <label class="person">
          "Flushed by"
          <input placeholder="Your name" value={store.person} on.input={store.set_person(value)}/>
        </label>
        <p class="hint">"Run each one fully open for its time, and then tick it off."</p>
      }
      <ol class="stops">
        for stop in @checklist {
          <Stop stop={stop} is_today={@is_today} is_done={next.has_done(stop)}/>
        }
      </ol>
    }
  </section>
}

view Stop(stop: Status, is_today: Bool, is_done: Bool) {
  live seconds = stop.planned_seconds()

  // The second half of a double click is ignored, as it may have been meant for a dialog that the
  // first half closed.
  fn tick_off() {
    if is_done { return }
    planned = Seconds.of(@seconds) else return
    store.log_run(stop, calendar.refresh(), planned)
  }

  <li
    class="stop"
    class.done={is_done}
    on.pointerenter={trace_path(stop.id)}
    on.pointerleave={trace_path(none)}
  >
    if is_today {
      <button
        class="plain tick"
        aria-label="Ran {stop.name} for {words.duration(@seconds)}"
        aria-pressed={is_done}
        disabled={Seconds.of(@seconds) is none}
        on.click={if event.click_count < 2 { tick_off() }}
      >
        <Icon name={icons.check}/>
      </button>
    }
    <div class="what">
      <b>{stop.name}</b>
      if is_done {
        <span class="standing">"Flushed today"</span>
      } else {
        <Standing outlet={stop} today={calendar.today}/>
      }
      if stop.short_run is some(run) {
        <small>
          "{words.duration(run.seconds)} {words.on_day(run.day, calendar.today)} was too short."
        </small>
      }
    </div>
    <button class="ghost time" aria-label="Open {stop.name}" on.click={inspector.open(stop.id)}>
      if not is_done { {words.duration(@seconds)} }
      <Icon name={icons.chevron_right}/>
    </button>
  </li>
}
