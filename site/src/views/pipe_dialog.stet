// The dialog for whichever pipe or outlet has been opened.
import icons { Icon }
import widgets/dialog
import ../calendar
import ../inspector
import ../rules/network { Pipe }
import ../rules/status { Status }
import ../rules/water
import ../store
import ../words
import ./access { MarkForm, MarkNotice }
import ./parts { Standing }
import ./path_strip { PathStrip }
import ./run_form { RunForm }

pub view PipeDialog() {
  if inspector.opened is some(pipe) {
    <dialog.Dialog
      class="pipe-dialog"
      key={pipe.id}
      aria-label={pipe.details.name}
      on.close={inspector.ask_to_close()}
    >
      <div class="title">
        <h2>{pipe.details.name}</h2>
        <button
          type="button"
          class="ghost icon"
          aria-label="Close"
          on.click={inspector.ask_to_close()}
        >
          <Icon name={icons.x}/>
        </button>
      </div>
      if status.of(store.book, pipe, calendar.today) is some(found) {
        <AboutOutlet pipe={pipe} status={found}/>
      } else {
        <AboutPipe pipe={pipe}/>
      }
    </dialog.Dialog>
  } else if inspector.missing is some(name) {
    <MissingOutlet name={name}/>
  }
}

// The run can't be logged, but its time is shown so that it can be entered where it belongs.
view MissingOutlet(name: Str) {
  <dialog.Dialog aria-label={name} on.close={inspector.ask_to_close()}>
    <h2>{name}</h2>
    <p>
      "This outlet has just been renamed, removed or replaced, so its run hasn't been logged. Note the time, and enter it at the right outlet."
    </p>
    <p role="timer"><b>{words.duration(inspector.elapsed)}</b></p>
    <footer><button on.click={inspector.ask_to_close()}>"Close"</button></footer>
  </dialog.Dialog>
}

view AboutOutlet(pipe: Pipe, status: Status) {
  var is_marking = false

  <p class="subtitle">
    <Standing status={status} today={calendar.today}/>
    " · {status.outlet.fitting.fixture.label} · {words.last_flushed(status, calendar.today)}"
  </p>
  if status.mark is some(mark) { <MarkNotice outlet={status.outlet} mark={mark}/> }
  if @is_marking {
    <MarkForm outlet={status.outlet} on.back={@is_marking = false}/>
  } else {
    <RunForm pipe={pipe} status={status} on.mark={@is_marking = true}/>
  }
}

view AboutPipe(pipe: Pipe) {
  <p class="subtitle">"{pipe.details.length} m long, {pipe.details.bore} mm inside"</p>
  <PathStrip end={pipe}/>
  <ul class="stretches" aria-label="Its water, from the supply's end">
    for stretch in water.stretches(store.book, pipe, calendar.today) key stretch.from {
      <li>
        <b>{words.liters(stretch.to - stretch.from)}</b>
        if stretch.refreshed is some(day) {
          " refreshed {words.on_day(day, calendar.today)}"
        } else {
          " never refreshed"
        }
      </li>
    }
  </ul>
  if store.book.network.is_dead_leg(pipe.id) {
    <p class="alert warning">
      "This is a dead leg. It leads to no outlet, so no run can refresh it."
    </p>
  }
}
