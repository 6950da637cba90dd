// Marks of no access, for outlets that nobody can get to.
import icons { Icon }
import ../calendar
import ../inspector
import ../rules/history { Mark }
import ../rules/network { Outlet }
import ../rules/status { Status }
import ../store
import ../words
import ./pipe_map { trace_path }

// They're listed beside every round until their marks are lifted.
pub view MarkedList(statuses: [Status]) {
  <section class="card marked" aria-labelledby="marked-title">
    <h2 id="marked-title"><Icon name={icons.lock}/>"Overdue, no access"</h2>
    <ul>
      for status in statuses key status.outlet.id {
        mark = status.mark else continue
        <li on.pointerenter={trace_path(status.outlet.id)} on.pointerleave={trace_path(none)}>
          <div>
            <b>{status.outlet.name}</b>
            <small>{words.mark(mark, calendar.today)}</small>
            <small>"It was {words.last_flushed(status, calendar.today)}."</small>
          </div>
          <Reopen outlet={status.outlet}/>
        </li>
      }
    </ul>
  </section>
}

pub view Reopen(outlet: Outlet) {
  <button
    type="button"
    class="small"
    aria-label="{outlet.name} is open again"
    on.click={if event.click_count < 2 { store.lift_mark(outlet) }}
  >
    "Open again"
  </button>
}

pub view MarkNotice(outlet: Outlet, mark: Mark) {
  <div class="mark-notice">
    <div>
      <b>{words.mark(mark, calendar.today)}</b>
      <small>"It stays overdue until it's open again, even if you log a run."</small>
    </div>
    <Reopen outlet={outlet}/>
  </div>
}

pub view MarkForm(outlet: Outlet, on.back) {
  var reason = ""

  fn submit() {
    store.mark_no_access(outlet, @reason.trim())

    // Someone who keeps a timed run has its form to go back to.
    on.back()
    inspector.ask_to_close()
  }

  <form on.submit={submit()}>
    <label>
      "What's in the way?"
      <input autofocus placeholder="Locked, under repair…" value={edit @reason}/>
    </label>
    <p class="hint">
      "It leaves the round, and stays listed as overdue. The reason goes on the record."
    </p>
    <footer>
      <button type="button" on.click={on.back()}>"Back"</button>
      <button class="primary">"Mark as inaccessible"</button>
    </footer>
  </form>
}
