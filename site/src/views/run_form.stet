// Logs a run of any length on any past day, and shows beforehand how far its water will reach.
import icons { Icon }
import time
import ../calendar
import ../inspector
import ../rules/measures { Seconds }
import ../rules/network { Day, Id, Pipe }
import ../rules/status { Status }
import ../store
import ../words
import ./path_strip { PathStrip }
import ./time_fields { Minutes, SecondsPart, TimeFields }

// A year that's mistyped would otherwise put decades of missed intervals on the record.
const most_days_back = 3650

pub view RunForm(pipe: Pipe, outlet: Status, on.blocked) {
  var minutes: Minutes? = none
  var seconds: SecondsPart? = none
  var date: time.Date? = words.to_date(calendar.today)
  var problem: Text? = none

  live total = if inspector.is_timing {
    inspector.elapsed
  } else {
    (@minutes else 0) * 60 + (@seconds else 0)
  }

  live drawn = measures.volume_drawn(outlet.outlet.flow, @total)

  // A timed run is logged on the day that it stops, whatever was entered before.
  live run_day: Day? = if inspector.is_timing { calendar.today } else { @date?.day_number() }
  live cleared: List<Id> = if @run_day is some(day) { store.book.cleared(pipe, day) } else { [] }
  live needed = outlet.volume - store.book.network.volume_of(@cleared)
  live planned = measures.planned_seconds(@needed, outlet.outlet.flow)

  task show_stopped_time {
    restart on inspector.stopped

    stopped = inspector.stopped else return
    fill_in(inspector.elapsed_seconds())
    @date = words.to_date(calendar.day_of(stopped))
  }

  fn fill_in(length: Int) {
    @minutes = Minutes.of(length / 60)
    @seconds = if @minutes is none { none } else { length % 60 }
    @problem = if @minutes is none { "That's over a day, which is too long to log." } else { none }
  }

  fn stop_timing() {
    inspector.stop_stopwatch()
    Window.focus("log-run")
  }

  fn refuse(why: Str) { @problem = why }

  fn submit() {
    length = Seconds.of(@total) else return refuse("Say how long it ran.")
    day = @date?.day_number() else return refuse("Say which day it ran.")
    if day > calendar.refresh() {
      return refuse("A run can't be logged before it has happened.")
    }

    if day < calendar.today - most_days_back {
      return refuse("That's over ten years ago. Check the year.")
    }

    store.log_run(outlet, day, length)
    inspector.close()
  }

  <form class="run-form" on.submit={submit()} on.input={@problem = none}>
    <PathStrip end={pipe} cleared={@cleared} drawn={@drawn}/>
    if @run_day is some(day) and not @cleared.is_empty() {
      names = words.list(@cleared.map(id => store.book.network.pipes[id].details.name))
      <p class="already">"Already cleared {words.on_day(day, calendar.today)}: {names}."</p>
    }
    <Verdict pipe={pipe} outlet={outlet} needed={@needed} seconds={@total}/>
    if inspector.is_timing {
      <Stopwatch elapsed={inspector.elapsed} planned={@planned} on.stop={stop_timing()}/>
    } else {
      <div class="row">
        <button type="button" autofocus on.click={inspector.start_stopwatch(outlet.id)}>
          <Icon name={icons.timer}/>"Start stopwatch"
        </button>
        <button type="button" on.click={fill_in(@planned)}>"Use {words.duration(@planned)}"</button>
      </div>
      <div class="fields">
        <TimeFields minutes={edit @minutes} seconds={edit @seconds} on.refuse={refuse(value)}/>
        <label>"Day" <input type="date" value={edit @date}/></label>
        <label>"Run by" <input value={store.person} on.input={store.set_person(value)}/></label>
      </div>
      if @problem is some(message) { <p class="problem" role="alert">{message}</p> }
      <footer>
        if outlet.closure is none {
          <button type="button" class="ghost no-access" on.click={on.blocked()}>
            <Icon name={icons.lock}/>"No access"
          </button>
        }
        <button type="button" on.click={inspector.ask_to_close()}>"Cancel"</button>
        <button class="primary" id="log-run">"Log run"</button>
      </footer>
    }
  </form>
}

view Stopwatch(elapsed: Int, planned: Int, on.stop) {
  <div class="stopwatch" class.finished={elapsed >= planned}>
    <p role="timer">"{elapsed / 60}:{(elapsed % 60).zero_pad(2)}"</p>
    <p class="remaining">
      if elapsed >= planned {
        "That's the planned time. Turn it off."
      } else {
        "{words.duration(planned - elapsed)} to go"
      }
    </p>
    <button
      type="button"
      class="primary"
      autofocus
      on.click={if event.click_count < 2 { on.stop() }}
    >
      "Stop"
    </button>
  </div>
}

// `needed` is the milliliters of its path that aren't already cleared.
view Verdict(pipe: Pipe, outlet: Status, needed: Int, seconds: Int) {
  cleared = outlet.volume - needed
  drawn = measures.volume_drawn(outlet.outlet.flow, seconds)
  least = words.duration(measures.least_seconds(needed, outlet.outlet.flow))
  held = words.liters(needed)

  <p class="verdict" class.enough={drawn >= needed} class.short={0 < drawn < needed}>
    if seconds == 0 {
      <b>"{if cleared == 0 { "Its path" } else { "The rest of its path" }} holds {held}."</b>
      " At {outlet.outlet.flow} L/min, fresh water arrives after {least}. The planned time is a little longer, to be safe."
    } else if store.book.network.stops_in(pipe, cleared + drawn) is some(last) {
      // An outlet's own pipe has the outlet's name, and the water hasn't got there yet.
      reached = if last.id == pipe.id { "the last pipe" } else { last.details.name }
      if inspector.is_timing {
        <b>"Keep it running."</b>
        " Fresh water has reached {reached}, with {words.liters(drawn)} of {held} drawn."
      } else {
        <b>"Too short to reset the due date."</b>
        " {words.liters(drawn)} of {held} only gets fresh water as far as {reached}. It needs {least}."
      }
    } else {
      start = if cleared == 0 { "the supply" } else { "the cleared pipes" }
      <b>"Long enough."</b>
      " {words.liters(drawn)} clears the {held} between {start} and the outlet."
    }
  </p>
}
