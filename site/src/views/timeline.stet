// A line for each outlet across the record's period, with its runs and the days that it was late.
import ../calendar
import ../rules/missed { LapseReport }
import ../rules/network { Tap }
import ../store
import ../words

pub view Timeline(since: Int, reports: [LapseReport]) {
  <div class="timeline">
    for tap in store.book.taps() if tap.last_day(calendar.today) >= since {
      <Line tap={tap} since={since} reports={reports.filter(report => report.tap.id == tap.id)}/>
    }
    <div class="axis">
      <span>{words.date(since)}</span>
      <span>{words.date(calendar.today)}</span>
    </div>
  </div>
  <p class="key">
    <span><i class="dot"></i>"Flushed"</span>
    <span><i class="dot short"></i>"Too short"</span>
    <span><i class="late"></i>"Late"</span>
  </p>
}

view Line(tap: Tap, since: Int, reports: [LapseReport]) {
  today = calendar.today
  name = words.tap_name(tap)
  past = store.book.history(tap.id)
  days = past.run_days(tap, since, today)
  flushes = past.runs.count(run => since <= run.day <= today and past.is_flush(run, tap))
  summary = "{flushes.with_noun("flush", "flushes")}, {reports.size.with_noun("lapse", "lapses")}"

  <span class="name">{name}</span>
  <div class="line" role="img" aria-label="{name}: {summary}" data-outlet={tap.id}>
    for report in reports key report.lapse.due {
      start = percent_at(report.lapse.due, since, today)
      <i
        class="late"
        style.left="{start}%"
        style.width="{percent_at(report.lapse.end, since, today) - start}%"
      ></i>
    }
    for day in days.too_short {
      <i class="dot short" style.left="{percent_at(day, since, today)}%"></i>
    }
    // These come last, since in a long period the dots of nearby days overlap.
    for day in days.flushed {
      <i class="dot" style.left="{percent_at(day, since, today)}%"></i>
    }
  </div>
}

// How far along the line a day is. A lapse that began before the period starts at its edge.
fn percent_at(day: Int, since: Int, today: Int) -> F64 {
  100.0 * F64(max(day - since, 0)) / F64(max(today - since, 1))
}
