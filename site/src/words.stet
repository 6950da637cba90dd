// How figures and dates are put into words.
import locale
import time
import ./rules/history { Mark }
import ./rules/network { Day, Outlet }
import ./rules/schedule { Term }
import ./rules/status { Status }

pub fn days(count: Int) -> Text { count.with_noun("day", "days") }

pub fn liters(milliliters: Int) -> Text {
  "{locale.number(F64(milliliters) / 1000.0, decimals: if milliliters < 1000 { 2 } else { 1 })} L"
}

pub fn duration(seconds: Int) -> Text {
  parts = [(seconds / 3600, "h"), (seconds / 60 % 60, "min"), (seconds % 60, "s")]
  if seconds == 0 { return "0 s" }
  parts.filter(part => part.0 > 0).map(((count, unit)) => "{count} {unit}").join(" ")
}

pub fn to_date(day: Int) -> time.Date {
  time.Date.from_day_number(Day.of(day) else panic("it's within the calendar"))
}

pub fn date(day: Int) -> Text { locale.date(to_date(day)) }

// The year is left out, unless the day is far enough off to be taken for another year's.
fn short_date(day: Int, today: Day) -> Text {
  if (day - today).abs() > 180 { date(day) } else { locale.date(to_date(day), :month_and_day) }
}

// A day as it's said in the middle of a sentence.
pub fn when(day: Int, today: Day) -> Text {
  match day - today {
    0 => "today"
    1 => "tomorrow"
    -1 => "yesterday"
    else => "{locale.date(to_date(day), :short_weekday)}, {short_date(day, today)}"
  }
}

// The same, for something that happened on that day.
pub fn on_day(day: Int, today: Day) -> Text {
  if (day - today).abs() <= 1 { when(day, today) } else { "on {short_date(day, today)}" }
}

pub fn standing(status: Status, today: Day) -> Text {
  if status.mark is not none { return "Overdue, no access" }
  if status.is_overdue(today) { return "{days(today - status.due)} overdue" }
  "Due {when(status.due, today)}"
}

pub fn last_flushed(status: Status, today: Day) -> Text {
  day = status.last_flush else return "never flushed"
  "last flushed {on_day(day, today)}"
}

pub fn mark(mark: Mark, today: Day) -> Text {
  lost = "Access lost {on_day(mark.since, today)}"
  if mark.reason.is_empty() { lost } else { "{lost}: {mark.reason}" }
}

// A period's intervals, without the dates on which the period itself begins and ends.
pub fn intervals(terms: [Term]) -> Text {
  var parts = List<Text>()
  for i, term in terms {
    from = if i > 0 { " from {date(term.first)}" } else { "" }
    until = if i < terms.size - 1 { " until {date(term.last)}" } else { "" }
    joining = if i > 0 and i == terms.size - 1 { "and " } else { "" }
    parts.push("{joining}every {days(term.interval)}{from}{until}")
  }

  parts.join(", ")
}

// A removed outlet's name may have been given to another.
pub fn outlet_name(outlet: Outlet) -> Text {
  if outlet.removal is none { outlet.name } else { "{outlet.name} (removed)" }
}

// As in "Main, Riser and Floor".
pub fn list(items: [Text]) -> Text {
  if items.size < 2 { return items.join("") }
  "{items[..items.size - 1].join(", ")} and {items[items.size - 1]}"
}

// A long list of names is cut short.
pub fn names(statuses: [Status]) -> Text {
  shown = statuses[..min(statuses.size, 5)].map(status => status.outlet.name).join(", ")
  if statuses.size > 5 { "{shown} and {statuses.size - 5} more" } else { shown }
}

pub fn water_age(refreshed: Day?, today: Day) -> Text {
  day = refreshed else return "unknown"
  if day == today { "fresh today" } else { days(today - day) }
}

expect [0, 45, 60, 135, 3600, 3725].map(duration)
  == ["0 s", "45 s", "1 min", "2 min 15 s", "1 h", "1 h 2 min 5 s"]
