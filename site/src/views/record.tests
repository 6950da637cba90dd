import test_tabs { BoundingBox, BrowserTab, css, in_row, open_tab }
import ../helpers { awkward_names, flushed, lapse_rows, open_with, today }
import ../rules/fixtures { basin, shower, sink, small_logbook }
import ../rules/logbook { Logbook }
import ../rules/measures { Seconds }
import ../rules/mill
import ../rules/network { Details }
import ../rules/tower

with test_tabs

const address = "/?screen=record"

// The shower was late once in January. The basin has been locked, and the sink was cut short.
fn troubled() -> Logbook {
  var book = flushed([50, 16, 9])
  for days_ago in [40, 33, 26, 19, 12, 5] { book.log_run(shower, today - days_ago, 100, "") }
  book.mark_no_access(basin, today - 10, "Locked")
  book.log_run(sink, today - 2, 30, "")
  book
}

test "the record lists each lapse, with what's known about it" {
  tab = open_with(troubled(), address: address)
  expect lapse_rows(tab) == [
    "Sink|Feb 27, 2027|Not yet|2|1|1 run was too short",
    "Basin|Feb 20, 2027|Not yet|9|2|Access lost on Feb 19: Locked",
    "Shower|Jan 17, 2027|Jan 20, 2027|3|1|",
  ]
  expect tab.texts(css(".totals dd")) == ["4", "3", "9 days", "2"]
  expect tab.texts(css(".no-access li"))
    == ["Basin, last flushed on Feb 13. Access lost on Feb 19: Locked"]
}

test "a shorter period leaves out older lapses" {
  tab = open_with(troubled(), address: address)
  tab.type("Period", "Last 4 weeks")
  expect tab.texts(css("hgroup p"))
    == ["Annex · Feb 2, 2027 to Mar 1, 2027 · each outlet to be flushed every 7 days"]
  expect tab.texts(css(".totals dd")) == ["3", "2", "9 days", "2"]
  tab.type("Period", "The whole log")
  expect tab.has_text(css("hgroup p"), "Jan 10, 2027 to Mar 1, 2027")
}

test "the timeline puts each run and lapse on its day" {
  tab = open_with(troubled(), address: address)
  tab.type("Period", "Last 4 weeks")
  expect tab.name_of(css("[data-outlet='{shower}']")) == "Shower: 4 flushes, 0 lapses"
  expect tab.name_of(css("[data-outlet='{sink}']")) == "Sink: 1 flush, 1 lapse"
  expect days_ago(tab, shower, ".dot") == [(26, 26), (19, 19), (12, 12), (5, 5)]
  expect days_ago(tab, basin, ".late") == [(9, 0)]
  expect days_ago(tab, sink, ".short") == [(2, 2)]
}

// Where each shape begins and ends on a line of four weeks. A dot is narrower than a day.
fn days_ago(tab: BrowserTab, id: Int, shape: Str) -> List<(Int, Int)> {
  line = tab.bounding_box(css("[data-outlet='{id}']"))
  tab.bounding_boxes(css("[data-outlet='{id}'] {shape}"))
    .map(box => (day_at(line, box.x), day_at(line, box.x + box.width)))
}

fn day_at(line: BoundingBox, x: F64) -> Int {
  27 - ((x - line.x) / line.width * 27.0).round().to_int_clamped(0, 27)
}

// Whether the dot that's drawn on top is a flush's, where a day falls on a line of four weeks.
fn shows_flush(tab: BrowserTab, id: Int, ago: Int) -> Bool {
  line = tab.bounding_box(css("[data-outlet='{id}']"))
  x = line.x + line.width * F64(27 - ago) / 27.0
  dots = tab.bounding_boxes(css("[data-outlet='{id}'] .dot"))
  top = dots.find_last_where(box => box.x <= x <= box.x + box.width) else panic("it has a dot")
  tab.count(css("[data-outlet='{id}'] > :nth-child({top + 1} of .dot).short")) == 0
}

test "a day with a flush shows as flushed, whichever run came first, until the flush is deleted" {
  set_time_limit(3m)
  var book = mill.due_on(today)
  book.log_run(mill.yard, today - 27, 600, "")
  times = each([330, 10], [10, 330])
  for seconds in times { book.log_run(mill.kitchen, today, Seconds(seconds), "") }
  tab = open_with(book, address: address)
  for is_printing in [true, false] {
    tab.set_printing(is_printing)
    expect shows_flush(tab, mill.kitchen, 0)
  }

  tab.click("Runs")
  expect tab.count(css("tbody tr", showing: "Mar 1, 2027")) == 2
  tab.click(in_row("5 min 30 s", "Delete the run at Kitchen on Mar 1, 2027"))
  tab.click("Record")
  expect not shows_flush(tab, mill.kitchen, 0)
}

test "in any order of runs, no short one is drawn over a flush, even from the next day" {
  set_time_limit(3m)

  // Each outlet has its own series of three runs, on two days that are 2 px apart on a year's line.
  kinds = [(100, true), (100, false), (101, true), (101, false)]
  series = List.filled_by(64, n => [n % 4, n / 4 % 4, n / 16].map(kind => kinds[kind]))
  var book = Logbook("Annex")
  for n, runs in series {
    id = book.add_pipe(none, fixtures.outlet("Tap {n}", 10.0, :hose, 6.0, added: today - 364))
    for (ago, is_flush) in runs {
      expect book.log_run(id, today - ago, if is_flush { 60 } else { 10 }, "") == is_flush
    }
  }

  tab = open_with(book, address: address)
  tab.type("Period", "Last 12 months")
  tab.set_printing(each(false, true))
  for n, runs in series {
    line = "[data-outlet='{n + 1}']"
    flushed_days = [100, 101].filter(ago => runs.has((ago, true)))
    short_days = [100, 101].filter(ago => runs.has((ago, false)) and not flushed_days.has(ago))
    expect days_of_year(tab, line, ".dot:not(.short)") == flushed_days
    expect days_of_year(tab, line, ".short") == short_days
    expect tab.count(css("{line} .dot:not(.short) ~ :is(.short, .late)")) == 0
  }
}

// How many days ago each of these dots is, on a line of 365 days.
fn days_of_year(tab: BrowserTab, line: Str, shape: Str) -> List<Int> {
  if tab.count(css("{line} {shape}")) == 0 { return [] }
  whole = tab.bounding_box(css(line))
  tab.bounding_boxes(css("{line} {shape}"))
    .map(box => (box.x + box.width / 2.0 - whole.x) / whole.width * 364.0)
    .map(day => 364 - day.round().to_int_clamped(0, 364))
    .sorted()
}

test "catching up doesn't take a lapse off the record" {
  set_time_limit(2m)
  tab = open_with(flushed([9, 1, 1]))
  tab.click("Ran Shower for 1 min 45 s")
  tab.click("Record")
  expect tab.texts(css("tbody td")) == ["Shower", "Feb 27, 2027", "Mar 1, 2027", "2", "1", ""]
}

test "an outlet with two lapses is counted once, and an old lapse starts at the timeline's edge" {
  var book = flushed([50, 1, 1])
  book.log_run(shower, today - 20, 100, "")
  tab = open_with(book, address: address)
  tab.type("Period", "Last 4 weeks")
  expect tab.texts(css(".totals dd")) == ["6", "1", "23 days", "1"]
  line = tab.bounding_box(css("[data-outlet='{shower}']"))
  expect tab.bounding_boxes(css(".line .late")).all(box => box.x >= line.x)
  expect days_ago(tab, shower, ".late") == [(13, 0), (27, 20)]
}

test "missed intervals are counted by the building's own interval" {
  tab = open_with(flushed([10, 3, 4], interval: 3), address: address)
  expect tab.texts(css("hgroup p"))
    == ["Annex · Feb 19, 2027 to Mar 1, 2027 · each outlet to be flushed every 3 days"]
  expect lapse_rows(tab) == ["Sink|Feb 28, 2027|Not yet|1|1|", "Shower|Feb 22, 2027|Not yet|7|3|"]
  expect tab.texts(css(".totals dd")) == ["4", "2", "7 days", "2"]
}

test "the record names each interval of its period, and no other" {
  var book = flushed([50, 1, 1])
  book.set_building("Annex", 14, today - 40)
  book.set_building("Annex", 3, today - 10)
  tab = open_with(book, address: address)
  expect tab.texts(css("hgroup p")) == [
    "Annex · Jan 10, 2027 to Mar 1, 2027 · each outlet to be flushed every 7 days until Jan 19, 2027, every 14 days from Jan 20, 2027 until Feb 18, 2027, and every 3 days from Feb 19, 2027",
  ]
  tab.type("Period", "Last 4 weeks")
  expect tab.texts(css("hgroup p")) == [
    "Annex · Feb 2, 2027 to Mar 1, 2027 · each outlet to be flushed every 14 days until Feb 18, 2027, and every 3 days from Feb 19, 2027",
  ]
  expect lapse_rows(tab) == ["Shower|Jan 17, 2027|Not yet|43|7|"]
}

test "a marked outlet is overdue on the record before it has missed an interval" {
  var book = flushed([1, 1, 1])
  book.mark_no_access(basin, today, "Locked")
  tab = open_with(book, address: address)
  expect tab.texts(css(".no-access li"))
    == ["Basin, last flushed yesterday. Access lost today: Locked"]
  expect tab.texts(css(".totals dd")) == ["0", "0", "0 days", "1"]
}

test "opening an outlet again leaves the reason for its lapse on the record" {
  var book = flushed([1, 9, 1])
  book.mark_no_access(basin, today - 1, "Locked")
  tab = open_with(book)
  tab.click("Basin is open again")
  expect lapse_rows(tab) == ["Basin|Feb 27, 2027|Not yet|2|1|Access lost yesterday: Locked"]
}

test "the whole log begins when an outlet was added, if that's before any run" {
  var book = small_logbook(added: today - 400)
  book.log_run(sink, today - 1, 100, "")
  tab = open_with(book, address: address)
  expect tab.has_text(css("hgroup p"), "Dec 8, 2026 to Mar 1, 2027")
  tab.type("Period", "The whole log")
  expect tab.has_text(css("hgroup p"), "Jan 25, 2026 to Mar 1, 2027")
  tab.type("Period", "Last 12 months")
  expect tab.has_text(css("hgroup p"), "Mar 2, 2026 to Mar 1, 2027")
}

test "the record doesn't vouch for the months before the log began" {
  tab = open_with(flushed([2, 1, 1]), address: address)
  tab.type("Period", "Last 12 months")
  expect tab.is_visible("No interval was missed in this period.")
  expect tab.texts(css("hgroup p"))
    == ["Annex · Feb 27, 2027 to Mar 1, 2027 · each outlet to be flushed every 7 days"]
}

test "an outlet's coming and going are on the record only within its period" {
  var book = small_logbook(added: today - 40)
  book.remove_pipe(shower, today - 28)
  book.remove_pipe(basin, today - 27)
  tab = open_with(book, address: address)
  expect tab.texts(css(".outlet-dates li")) == [
    "Sink was added on Jan 20, 2027.",
    "Shower was added on Jan 20, 2027, and removed on Feb 1, 2027.",
    "Basin was added on Jan 20, 2027, and removed on Feb 2, 2027.",
  ]
  tab.type("Period", "Last 4 weeks")
  expect tab.texts(css(".outlet-dates li")) == ["Basin was removed on Feb 2, 2027."]
  expect tab.texts(css(".timeline .name")) == ["Sink", "Basin (removed)"]
  expect lapse_rows(tab)
    == ["Sink|Jan 20, 2027|Not yet|40|6|", "Basin (removed)|Jan 20, 2027|Removed|13|2|"]
}

test "outlets that were added on one day share a line, and each removed one has its own" {
  var book = small_logbook(added: today - 3)
  for (name, ago) in [("Hose", 2), ("Tap", 3), ("Jet", 1), ("Spout", 1)] {
    _ = book.add_pipe(none, fixtures.outlet(name, 1.0, :hose, 9.0, added: today - ago))
  }

  expect open_with(book, address: address).texts(css(".outlet-dates li")) == [
    "Shower, Basin, Sink and Tap were added on Feb 26, 2027.",
    "Hose was added on Feb 27, 2027.",
    "Jet and Spout were added on Feb 28, 2027.",
  ]
  book.remove_pipe(fixtures.wing, today)
  expect open_with(book, address: address).texts(css(".outlet-dates b"))
    == ["Sink and Tap", "Hose", "Jet and Spout", "Shower", "Basin"]
}

test "the sample's record has one line for its 11 outlets" {
  tab = open_tab(address)
  [line] = tab.texts(css(".outlet-dates li")) else panic("there's one line")
  expect line.ends_with(" and Executive shower were added on Dec 14, 2026.")
  expect tab.texts(css(".timeline .name")).count(name => line.contains(name)) == 11
  expect tab.texts(css(".totals dd"))[0] == "9"
}

test "that line has the page's whole width, on screen and on paper" {
  set_time_limit(2m)
  tab = open_tab(address)
  tab.set_printing(each(false, true))
  expect tab.bounding_box(css(".outlet-dates li")).width
    > 0.9 * tab.bounding_box(css(".totals")).width
}

test "a clean record says so" {
  tab = open_with(flushed([7, 1, 1]), address: address)
  expect tab.is_visible("No interval was missed in this period.")
  expect tab.texts(css(".totals dd")) == ["0", "0", "0 days", "0"]
}

test "the printout has every line and room to sign, and no controls" {
  set_time_limit(2m)
  var book = flushed([1, 1, 1])
  for n in 1..=150 { book.log_run(shower, today - 1 - 8 * n, 100, "") }
  tab = open_with(book, address: address)
  tab.type("Period", "The whole log")
  expect tab.is_visible("Print") and not tab.is_visible("Signature")
  tab.set_printing(true)
  expect tab.is_visible("Signature") and not tab.is_visible("Print")
  expect tab.count(css("tbody tr"), showing: "Shower") == 150
}

// A window's width, and whether it's printing. A4 has 718 px between its usual margins.
const layouts = [(1920, false), (1366, false), (390, false), (718, true)]

// Nothing that these match is cut off, or outside the window.
fn expect_whole(tab: BrowserTab, target: Str, width: Int) {
  expect not tab.overflows_horizontally(css("html"))
  expect not tab.overflows_horizontally(target)
  expect tab.bounding_boxes(target).all(box => box.x >= 0.0 and box.x + box.width <= F64(width))
}

test "a tower's record gives every name whole, on screen and on paper" {
  set_time_limit(3m)
  var book = tower.of(9, [today - 12])
  var names = book.outlets().map(outlet => outlet.name)
  for i, outlet in book.outlets()[..2] {
    names[i] = "North wing floor 1 accessible washroom basin {i + 1}"
    book.describe_pipe(outlet.id, Details {
      ..book.network.pipes[outlet.id].details,
      name: names[i],
    })
  }

  book.remove_pipe(book.outlets()[1].id, today)
  names[1] += " (removed)"
  tab = open_with(book, address: address)
  (width, is_printing) = each(layouts)
  tab.resize(width, 900)
  tab.set_printing(is_printing)
  expect tab.texts(css(".totals dd"))[0] == "54"
  expect tab.count(css("tbody td:nth-child(2)"), showing: "Feb 24, 2027") == 54
  for selector in [".timeline .name", "tbody td:first-child"] {
    expect tab.texts(css(selector)).sorted() == names.sorted()
    expect_whole(tab, css(selector), width)
  }
}

// Each name is on an outlet that's late and locked, and on one that has been removed.
fn awkwardly_named() -> Logbook {
  var book = Logbook("Annex")
  for name in awkward_names {
    for is_removed in [true, false] {
      id = book.add_pipe(none, fixtures.outlet(name, 1.0, :hose, 9.0, added: today - 20))
      book.log_run(id, today - 20, 60, "Ines")
      book.mark_no_access(id, today - 9, "Locked, and the tenant has the key")
      if is_removed { book.remove_pipe(id, today - 1) }
    }
  }

  book
}

test "nothing on the record cuts off a name, whatever its shape and the window's" {
  set_time_limit(3m)
  tab = open_with(awkwardly_named(), address: address)
  (width, is_printing) = each(layouts[..] + [(600, false), (780, false), (900, false)])
  tab.resize(width, 900)
  tab.set_printing(is_printing)
  for name in awkward_names {
    expect tab.count(css(":is(.name, td)", text: "{name} (removed)")) == 2

    // The table's frame reaches past its section, into the card's padding.
    expect_whole(tab, css(".record :not(section:has(table))", showing: name), width)
  }
}
