// Logs a run of any length on any past day, and shows beforehand how far its water will reach.
import icons { Icon }
import time
import ../calendar
import ../inspector
import ../rules/measures { Figures, Flow }
import ../rules/network { Day, Id, Pipe }
import ../rules/status { Status }
import ../store
import ../words
import ./path_strip { PathStrip }
import ./time_fields { TimeFields, TypedTime }

// A year that's mistyped would otherwise put decades of missed intervals on the record.
const most_days_back = 3650

pub view RunForm(pipe: Pipe, status: Status, on.mark) {
  var typed = TypedTime {}
  var date: time.Date? = words.to_date(calendar.today)
  var problem: Text? = none

  live total = if inspector.is_timing { inspector.elapsed } else { @typed.total() }

  // A timed run is logged on the day that it stops, whatever was entered before.
  live run_day: Day? = if inspector.is_timing { calendar.today } else { @date?.day_number() }
  live cleared: List<Id> = if @run_day is some(day) { store.book.cleared(pipe, day) } else { [] }
  live figures = store.book.network.figures(status.outlet, @cleared, @total)
  live planned = measures.planned_seconds(@figures.needed(), status.outlet.fitting.flow)

  task show_stopped_time {
    restart on inspector.stopped

    stopped = inspector.stopped else return
    fill_in(inspector.elapsed_seconds())
    @date = words.to_date(calendar.day_of(stopped))
  }

  fn fill_in(length: Int) {
    @typed = TypedTime.of(length)
    @problem = none
    if @typed.minutes is none {
      @typed = TypedTime {}
      refuse("That's over a day, which is too long to log.")
    }
  }

  fn stop_timing() {
    inspector.stop_stopwatch()
    Window.focus("log-run")
  }

  fn refuse(why: Str) { @problem = why }

  fn submit() {
    length = @typed.length() catch why { return refuse("{why}") }
    day = @date?.day_number() else return refuse("Say which day it ran.")
    if day > calendar.refresh() {
      return refuse("A run can't be logged before it has happened.")
    }

    if day < calendar.today - most_days_back {
      return refuse("That's over ten years ago. Check the year.")
    }

    store.log_run(status.outlet, day, length)
    inspector.close()
  }

  <form class="run-form" on.submit={submit()} on.input={@problem = none}>
    <PathStrip end={pipe} cleared={@cleared} reached={@figures.reached()}/>
    if @run_day is some(day) and not @cleared.is_empty() {
      names = words.list(@cleared.map(id => store.book.network.pipes[id].details.name))
      <p class="already">"Already cleared {words.on_day(day, calendar.today)}: {names}."</p>
    }
    <Verdict pipe={pipe} flow={status.outlet.fitting.flow} figures={@figures}/>
    if inspector.is_timing {
      <Stopwatch elapsed={inspector.elapsed} planned={@planned} on.stop={stop_timing()}/>
    } else {
      <div class="row">
        <button type="button" autofocus on.click={inspector.start_stopwatch(status.outlet.id)}>
          <Icon name={icons.timer}/>"Start stopwatch"
        </button>
        <button type="button" on.click={fill_in(@planned)}>"Use {words.duration(@planned)}"</button>
      </div>
      <div class="fields">
        <TimeFields typed={edit @typed} on.refuse={refuse(value)}/>
        <label>"Day" <input type="date" value={edit @date}/></label>
        <label>"Run by" <input value={store.person} on.input={store.set_person(value)}/></label>
      </div>
      if @problem is some(message) { <p class="problem" role="alert">{message}</p> }
      <footer>
        if status.mark is none {
          <button type="button" class="ghost no-access" on.click={on.mark()}>
            <Icon name={icons.lock}/>"No access"
          </button>
        }
        <button type="button" on.click={inspector.ask_to_close()}>"Cancel"</button>
        <button class="primary" id="log-run">"Log run"</button>
      </footer>
    }
  </form>
}

view Stopwatch(elapsed: Int, planned: Int, on.stop) {
  <div class="stopwatch" class.finished={elapsed >= planned}>
    <p role="timer">"{elapsed / 60}:{(elapsed % 60).zero_pad(2)}"</p>
    <p class="remaining">
      if elapsed >= planned {
        "That's the planned time. Turn it off."
      } else {
        "{words.duration(planned - elapsed)} to go"
      }
    </p>
    <button
      type="button"
      class="primary"
      autofocus
      on.click={if event.click_count < 2 { on.stop() }}
    >
      "Stop"
    </button>
  </div>
}

view Verdict(pipe: Pipe, flow: Flow, figures: Figures) {
  is_enough = figures.is_enough()
  least = words.duration(measures.least_seconds(figures.needed(), flow))
  (drawn, needed) = (words.liters(figures.drawn), words.liters(figures.needed()))

  <p class="verdict" class.enough={is_enough} class.short={figures.drawn > 0 and not is_enough}>
    if figures.drawn == 0 {
      path = if figures.cleared == 0 { "Its path" } else { "The rest of its path" }
      <b>"{path} holds {needed}."</b>
      " At {flow} L/min, fresh water arrives after {least}. The planned time is a little longer, to be safe."
    } else if store.book.network.stops_in(pipe, figures.reached()) is some(last) {
      // An outlet's own pipe has the outlet's name, and the water hasn't got there yet.
      reached = if last.id == pipe.id { "the last pipe" } else { last.details.name }
      if inspector.is_timing {
        <b>"Keep it running."</b>
        " Fresh water has reached {reached}, with {drawn} of {needed} drawn."
      } else {
        <b>"Too short to reset the due date."</b>
        " {drawn} of {needed} only gets fresh water as far as {reached}. It needs {least}."
      }
    } else {
      start = if figures.cleared == 0 { "the supply" } else { "the cleared pipes" }
      <b>"Long enough."</b>
      " {drawn} clears the {needed} between {start} and the outlet."
    }
  </p>
}
