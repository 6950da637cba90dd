// What the page tests share. Their building is the small one in rules/fixtures.tests.
import json
import test_tabs { BrowserTab, css, open_tab, wait }
import time
import ./rules/fixtures { basin, shower, sink, small_logbook }
import ./rules/logbook { Logbook }
import ./rules/network { Day, Id }
import ./rules/schedule { Interval }

// A test's clock starts on Monday, March 1, 2027.
pub const today: Day = 20_878

// Waits until this long after the coming midnight.
pub fn wait_for_midnight(offset: Duration) {
  wait(time.date(Clock.now()).start_of_day() + 24h + offset - Clock.now())
}

// The shower, the basin and the sink were each flushed once, this many days ago.
pub fn flushed(days_ago: [Int], interval: Interval = 7) -> Logbook {
  var book = small_logbook(added: today, interval: interval)
  for i, id in [shower, basin, sink] { book.log_run(id, today - days_ago[i], 200, "Ines") }
  book
}

// Opens the page in a browser that has this text saved as its log.
pub fn open_on(saved: Str, address: Str = "/") -> BrowserTab {
  tab = open_tab(address)
  tab.store(:unsent, "logbook", saved)
  tab.reload()
  tab
}

pub fn open_with(book: Logbook, address: Str = "/") -> BrowserTab {
  open_on(json.encode(book), address: address)
}

// These two leave open any question about replacing the log.
pub fn restore(tab: BrowserTab, backup: Str) {
  tab.add_file("backup.json", "application/json", backup.bytes)
  tab.click("Settings")
  tab.type(css("input[type=file]"), "backup.json")
}

pub fn start_mill_street(tab: BrowserTab) {
  tab.click("Settings")
  tab.click("Start a new building")
  tab.type("Building", "Mill Street")
  tab.click("Start")
}

// What the next visit would find, whatever this tab shows.
pub fn saved_log(tab: BrowserTab) -> Logbook {
  json.decode<Logbook>(tab.stored(:unsent, "logbook") else "")
}

// The color of each stretch of a pipe on the map.
pub fn colors(tab: BrowserTab, id: Id) -> List<Text> {
  stretch = "[data-pipe='{id}'] .water > span"
  List.filled_by(
    tab.count(css(stretch)),
    i => tab.attribute(css("{stretch}:nth-child({i + 1})"), "data-age") else "",
  )
}

pub fn open_pipe(tab: BrowserTab, id: Id) { tab.click(css("[data-pipe='{id}']")) }

pub fn standing(tab: BrowserTab, id: Id) -> Text {
  tab.texts(css("[data-pipe='{id}'] .standing")).join("")
}

// Each case gives the same answers in all three.
pub type Way = same_page | reloaded | restored

pub fn carried(tab: BrowserTab, way: Way) -> BrowserTab {
  if way == :reloaded { tab.reload() }
  if way != :restored { return tab }
  tab.click("Settings")
  tab.click("Download backup")
  file = tab.downloads().last() else panic("a backup was downloaded")
  phone = open_tab("/", browser: "phone")
  restore(phone, file.text())
  phone
}

pub fn select(tab: BrowserTab, id: Int) {
  tab.click("Pipework")
  open_pipe(tab, id)
}

pub fn describe(tab: BrowserTab, id: Int, field: Str, value: Str) {
  select(tab, id)
  tab.type(field, value)
  tab.click("Save")
}

pub fn type_fields(tab: BrowserTab, minutes: Str, seconds: Str) {
  tab.type("Minutes", minutes)
  tab.type("Seconds", seconds)
}

pub fn type_time(tab: BrowserTab, seconds: Int) {
  type_fields(tab, "{seconds / 60}", "{seconds % 60}")
}

pub fn log_run(tab: BrowserTab, id: Int, seconds: Int) {
  tab.click("Round")
  open_pipe(tab, id)
  type_time(tab, seconds)
  tab.click("Log run")
}

pub fn mark(tab: BrowserTab, id: Int, reason: Str = "Locked") {
  open_pipe(tab, id)
  tab.click("No access")
  tab.type("What's in the way?", reason)
  tab.click("Mark as inaccessible")
}

pub fn remove(tab: BrowserTab, id: Int) {
  select(tab, id)
  tab.click("Remove")
  tab.click("Remove it")
}

pub fn set_interval(tab: BrowserTab, days: Int) {
  tab.click("Settings")
  tab.type("Days between flushes", "{days}")
  tab.click("Save")
}

pub fn add_spur(tab: BrowserTab) {
  tab.click("Pipework")
  tab.click("Add pipe")
  tab.type("Name", "Spur")
  tab.type("Pipe length (m)", "3")
  tab.click("Add")
}

// The rows of the record's table, with "|" between their cells.
pub fn lapse_rows(tab: BrowserTab) -> List<Text> {
  tab.click("Record")
  tab.texts(css("tbody td")).chunks(6).map(cells => cells.join("|"))
}

// The same for the table in Runs, without its buttons.
pub fn run_rows(tab: BrowserTab) -> List<Text> {
  tab.click("Runs")
  tab.texts(css("tbody td")).chunks(9).map(cells => cells[..8].join("|"))
}

pub fn csv_lines(tab: BrowserTab) -> List<Text> {
  tab.click("Runs")
  tab.click("Export CSV")
  (tab.downloads().last() else panic("it was exported")).text().lines().map(line => Text(line))
}

// Names of each shape that has to be shown whole: short, long, and with nowhere to break.
pub const awkward_names: List<Text> = [
  "Tap",
  "North wing floor 1 accessible washroom basin 1",
  "Basin beside the cleaners' store, behind the east stairs on the mezzanine over the loading bay, second from the left as you come in from the goods lift",
  "HQ_NORTH_WING_LEVEL_01_ACCESSIBLE_WASHROOM_COLD_WATER_BASIN_OUTLET_NUMBER_0001_LEFT_HAND_SIDE",
]
