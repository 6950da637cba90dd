// The record of missed intervals, which is laid out to be printed and signed.
import fields
import icons { Icon }
import locale
import time
import extra/data_table
import ../calendar
import ../rules/missed { LapseReport }
import ../rules/network { Day, Id, Outlet }
import ../rules/schedule { Schedule }
import ../rules/status
import ../store
import ../words
import ./timeline { Timeline }

table Period | label: Str       | days: Int? {
  month      | "Last 4 weeks"   | 28
  quarter    | "Last 12 weeks"  | 84
  year       | "Last 12 months" | 365
  whole      | "The whole log"  | none
}

data Line {
  id: Text,
  name: Text,
  is_removed: Bool,
  due: time.Date,
  flushed: time.Date?,
  days_late: Int,
  missed: Int,
  notes: Text,
}

Line is fields.Fields

pub view Record() {
  var period = Period.quarter

  live today = calendar.today
  live since = missed.period_start(store.book, @period.days, @today)
  live reports = missed.reports(store.book, @since, @today)
  live marked = status.overdue(store.book, @today).filter(it => it.mark is not none)

  <title>"Missed intervals · Quiet Taps"</title>
  <div class="record-tools">
    <select aria-label="Period" value={edit @period}>
      for choice in Period.all { <option value={choice.name}>{choice.label}</option> }
    </select>
    <button class="primary" on.click={Window.print()}><Icon name={icons.printer}/>"Print"</button>
  </div>
  <article class="card record">
    <hgroup>
      <h1>"Record of missed intervals"</h1>
      <p>
        "{store.book.building} · {words.date(@since)} to {words.date(@today)} · each outlet to be flushed {words.intervals(store.book.schedule.terms(@since, @today))}"
      </p>
    </hgroup>
    if store.book.is_sample {
      <p class="made-up">
        "This is a sample building. Its runs are made up, and this isn't a real record."
      </p>
    }
    <Totals reports={@reports}/>
    <section>
      <h2>"Each outlet's runs"</h2>
      <Timeline since={@since} reports={@reports}/>
    </section>
    <section>
      <h2>"Missed intervals"</h2>
      if @reports.is_empty() {
        <p class="muted">"No interval was missed in this period."</p>
      } else {
        <LapseTable reports={@reports}/>
      }
    </section>
    if not @marked.is_empty() {
      <section>
        <h2>"Overdue with no access"</h2>
        <ul class="no-access">
          for status in @marked key status.outlet.id {
            mark = status.mark else continue
            <li>
              <b>{status.outlet.name}</b>
              ", {words.last_flushed(status, @today)}. {words.mark(mark, calendar.today)}"
            </li>
          }
        </ul>
      </section>
    }
    <OutletDates since={@since} today={@today}/>
    <p class="hint">
      "A flush is one run that draws at least the volume of the pipes from the supply to its outlet, apart from those already cleared by a flush at another outlet that was logged earlier for the same day. It has to do so both by the pipework, flow and earlier flushes as they stood when it was logged, and by today's, or those on the day that its outlet was removed. Volumes are estimates. A lapse that reaches into the period is counted in full, by the interval in force on its due date."
    </p>
    <div class="signatures">
      <span>"Checked by"</span><span>"Signature"</span><span>"Date"</span>
    </div>
  </article>
}

view Totals(reports: [LapseReport]) {
  <dl class="totals">
    <div>
      <dt>"Intervals missed"</dt>
      <dd>{reports.sum(report => report.lapse.intervals(store.book.schedule))}</dd>
    </div>
    <div>
      <dt>"Outlets affected"</dt><dd>{Set.of(reports.map(report => report.outlet.id)).size}</dd>
    </div>
    <div>
      <dt>"Longest lapse"</dt>
      <dd>{words.days(reports.map(report => report.lapse.days_late()).max() else 0)}</dd>
    </div>
    <div><dt>"Overdue now"</dt><dd>{status.overdue(store.book, calendar.today).size}</dd></div>
  </dl>
}

view OutletDates(since: Int, today: Day) {
  live lines = dated_outlets(since, today)

  if not @lines.is_empty() {
    <section>
      <h2>"Outlets added or removed"</h2>
      <ul class="outlet-dates">
        for i, (names, dates) in @lines key i {
          verb = if names.size == 1 { "was" } else { "were" }
          <li><b>{words.list(names)}</b>" {verb} {dates}."</li>
        }
      </ul>
    </section>
  }
}

// Each line's names and dates. Outlets added on one day share a line, unless they've been removed.
fn dated_outlets(since: Int, today: Day) -> List<(List<Text>, Text)> {
  var names = Map<(Text, Id?), List<Text>>()
  for outlet in store.book.outlets() {
    dates = dates_of(outlet, since, today) else continue
    names.get_or_insert((dates, outlet.removal.map(_ => outlet.id)), []).push(outlet.name)
  }

  names.map((line, sharing) => (sharing, line.0))
}

// It's none for an outlet that was neither added nor removed in the period.
fn dates_of(outlet: Outlet, since: Int, today: Day) -> Text? {
  var events = List<Text>()
  if since <= outlet.fitting.added <= today {
    events.push("added on {words.date(outlet.fitting.added)}")
  }

  if outlet.removal?.day is some(day) and since <= day <= today {
    access = if store.book.history(outlet.id).mark is none { "" } else { " while inaccessible" }
    events.push("removed on {words.date(day)}{access}")
  }

  if events.is_empty() { none } else { events.join(", and ") }
}

view LapseTable(reports: [LapseReport]) {
  live lines = reports.map(report => line_for(report, store.book.schedule))
  live columns = [
    data_table.column("name", "Outlet", cell_class: "wrap"),
    data_table.column("due", "Was due", width: 125, cell_class: "date"),
    data_table.column("flushed", "Flushed", width: 125, cell_class: "date"),
    data_table.column("days_late", "Days late", width: 100),
    data_table.column("missed", "Missed", width: 90),
    data_table.column("notes", "Notes", sortable: false, cell_class: "wrap"),
  ]

  // With pages, only one of them would be printed.
  live table = data_table.table(@lines, line => line.id, @columns, is_paged: false)

  <data_table.Table table={@table} label="Missed intervals">
    view cell(line, field) {
      match field {
        "due" => "{locale.date(line.due)}"
        "flushed" => if line.flushed is some(day) {
          {locale.date(day)}
        } else if line.is_removed {
          "Removed"
        } else {
          <span class="standing overdue">"Not yet"</span>
        }
        else => "{@table.cell_text(line, field)}"
      }
    }
  </data_table.Table>
}

fn line_for(report: LapseReport, schedule: Schedule) -> Line {
  lapse = report.lapse
  var notes = report.marks.map(mark => words.mark(mark, calendar.today))
  if report.short_runs > 0 {
    notes.push("{report.short_runs.with_noun("run was", "runs were")} too short")
  }

  Line {
    id: "{report.outlet.id} {lapse.due}",
    name: words.outlet_name(report.outlet),
    is_removed: report.outlet.removal is not none,
    due: words.to_date(lapse.due),
    flushed: if lapse.is_open { none } else { words.to_date(lapse.end) },
    days_late: lapse.days_late(),
    missed: lapse.intervals(schedule),
    notes: notes.join(". "),
  }
}
