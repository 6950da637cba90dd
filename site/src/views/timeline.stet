// A line for each outlet across the record's period, with its runs and the days that it was late.
import ../calendar
import ../rules/missed { LapseReport }
import ../rules/network { Outlet }
import ../store
import ../words

pub view Timeline(since: Int, reports: [LapseReport]) {
  <div class="timeline">
    for outlet in store.book.outlets() if outlet.last_day(calendar.today) >= since {
      <Line
        outlet={outlet}
        since={since}
        reports={reports.filter(report => report.outlet.id == outlet.id)}
      />
    }
    <div class="axis">
      <span>{words.date(since)}</span>
      <span>{words.date(calendar.today)}</span>
    </div>
  </div>
  <p class="key">
    <span><i class="dot"></i>"Flushed"</span>
    <span><i class="dot short"></i>"Too short"</span>
    <span><i class="late"></i>"Late"</span>
  </p>
}

view Line(outlet: Outlet, since: Int, reports: [LapseReport]) {
  today = calendar.today
  name = words.outlet_name(outlet)
  past = store.book.history(outlet.id)
  days = past.run_days(outlet, since, today)
  flushes = past.runs.count(run => since <= run.day <= today and past.is_flush(run, outlet))
  summary = "{flushes.with_noun("flush", "flushes")}, {reports.size.with_noun("lapse", "lapses")}"

  <span class="name">{name}</span>
  <div class="line" role="img" aria-label="{name}: {summary}" data-outlet={outlet.id}>
    for report in reports key report.lapse.due {
      start = percent_at(report.lapse.due, since, today)
      <i
        class="late"
        style.left="{start}%"
        style.width="{percent_at(report.lapse.end, since, today) - start}%"
      ></i>
    }
    for day in days.too_short {
      <i class="dot short" style.left="{percent_at(day, since, today)}%"></i>
    }
    // These come last, since in a long period the dots of nearby days overlap.
    for day in days.flushed {
      <i class="dot" style.left="{percent_at(day, since, today)}%"></i>
    }
  </div>
}

// How far along the line a day is. A lapse that began before the period starts at its edge.
fn percent_at(day: Int, since: Int, today: Int) -> F64 {
  100.0 * F64(max(day - since, 0)) / F64(max(today - since, 1))
}
