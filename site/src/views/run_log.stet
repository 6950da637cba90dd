// Every run that has been logged, to search, correct and export.
import browser
import csv
import fields
import icons { Icon }
import locale
import time
import extra/data_table { DataTable }
import widgets/menus
import ../calendar
import ../inspector
import ../rules/logbook { Logbook }
import ../rules/network { Id }
import ../store { SeenRun }
import ../words
import ./correction_form { CorrectionForm }

// Volumes are in milliliters.
data Entry {
  id: Int,
  outlet_id: Id,
  day: time.Date,
  name: Text,
  is_removed: Bool,
  seconds: Int,
  drawn: Int,
  needed: Int,
  cleared: Int,
  outcome: Text,
  by: Text,
}

Entry is fields.Fields

const too_short = "Too short"

// The newest come first.
fn entries(book: Logbook) -> List<Entry> {
  var found = List<Entry>()
  for outlet in book.outlets() {
    past = book.history(outlet.id)
    for run in past.runs {
      figures = past.figures(run, outlet)
      found.push(Entry {
        id: run.id,
        outlet_id: outlet.id,
        day: words.to_date(run.day),
        name: words.outlet_name(outlet),
        is_removed: outlet.removal is not none,
        seconds: run.seconds,
        drawn: figures.drawn,
        needed: figures.needed(),
        cleared: figures.cleared,
        outcome: if figures.is_enough() { "Flushed" } else { too_short },
        by: run.by,
      })
    }
  }

  found.sorted_by(entry => (-entry.day.day_number(), -entry.id))
}

pub view RunLog() {
  var correcting: SeenRun? = none

  live rows = entries(store.book)
  live columns = [
    data_table.column("day", "Day"),
    data_table.column("name", "Outlet", filter: true),
    data_table.column("seconds", "Ran for", searchable: false),
    data_table.column("drawn", "Drawn", searchable: false),
    data_table.column("needed", "Needed", searchable: false),
    data_table.column("cleared", "Already cleared", searchable: false),
    data_table.column("outcome", "Result", filter: true),
    data_table.column("by", "Run by"),
    data_table.actions_column("Correct or delete", width: 104),
  ]
  live table = data_table.table(@rows, entry => "{entry.id}", @columns)

  <title>"Runs · Quiet Taps"</title>
  <header class="screen-title">
    <h1>"Runs"</h1>
    <p>
      "A run counts as a flush if it draws all that stands between the supply and its outlet, apart from pipes that a flush at another outlet had already cleared that day. It has to do so both as things stood when it was logged, and as they stand today."
    </p>
  </header>
  <section class="card" aria-label="Runs">
    <DataTable table={@table} label="Runs" empty="No runs have been logged yet.">
      view cell(entry, field) {
        <Cell entry={entry} field={field} on.correct={@correcting = seen_run(entry)}/>
      }
      view buttons() {
        <button disabled={@rows.is_empty()} on.click={download(@table.matching_rows())}>
          <Icon name={icons.download}/>"Export CSV"
        </button>
        <NewRun/>
      }
    </DataTable>
  </section>
  if @correcting is some(seen) {
    <CorrectionForm seen={seen} on.close={@correcting = none}/>
  }
}

fn seen_run(entry: Entry) -> SeenRun? {
  outlet_id = entry.outlet_id
  run = try store.book.history(outlet_id).runs.first_where(it => it.id == entry.id)
  SeenRun { outlet_id, name: entry.name, full_name: store.full_name(outlet_id), run }
}

view Cell(entry: Entry, field: Str, on.correct) {
  match field {
    "day" => "{locale.date(entry.day)}"
    "name" => "{entry.name}"
    "seconds" => "{words.duration(entry.seconds)}"
    "drawn" => "{words.liters(entry.drawn)}"
    "needed" => "{words.liters(entry.needed)}"
    "cleared" => "{words.liters(entry.cleared)}"
    "outcome" => <span class="badge" class.warning={entry.outcome == too_short}>
      {entry.outcome}
    </span>
    "by" => "{entry.by}"
    else => if not entry.is_removed {
      <div class="actions">
        <Correct entry={entry} on.click={on.correct()}/><Delete entry={entry}/>
      </div>
    }
  }
}

// The second half of a double click may have been meant for the form that the first half closed.
view Correct(entry: Entry, on.click) {
  <button
    class="ghost small"
    title="Correct"
    aria-label="Correct the run at {entry.name} on {locale.date(entry.day)}"
    on.click={if event.click_count < 2 { on.click() }}
  >
    <Icon name={icons.pencil}/><span>"Correct"</span>
  </button>
}

// The next row moves up under the pointer, so a double click has to count as one.
pub view Delete(entry: Entry) {
  <button
    class="ghost icon small"
    aria-label="Delete the run at {entry.name} on {locale.date(entry.day)}"
    on.click={if event.click_count < 2 { store.delete_run(entry.outlet_id, entry.id, entry.name) }}
  >
    <Icon name={icons.trash_2}/>
  </button>
}

view NewRun() {
  live outlets = store.book.network.outlets()

  <menus.Menu class="primary" disabled={@outlets.is_empty()} popup_label="Outlets">
    view label() { <Icon name={icons.plus}/>"Log a run" }
    for outlet in @outlets {
      <menus.MenuItem on.click={inspector.open(outlet.id)}>{outlet.name}</menus.MenuItem>
    }
  </menus.Menu>
}

fn download(rows: [Entry]) {
  var out = csv.Writer.for_people(',')
  out.write_row([
    "Day",
    "Outlet",
    "Seconds",
    "Drawn (mL)",
    "Needed (mL)",
    "Result",
    "Run by",
    "Already cleared (mL)",
  ])
  for row in rows {
    out.write_row([
      "{row.day}",
      row.name,
      "{row.seconds}",
      "{row.drawn}",
      "{row.needed}",
      row.outcome,
      row.by,
      "{row.cleared}",
    ])
  }

  Files.download(File([out.take_text()], "flushing-runs.csv"))
}
