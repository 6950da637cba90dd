// What the page tests of the building in rules/mill.tests share. All its outlets are due today.
import test_tabs { BrowserTab, css }
import ./helpers { csv_lines, open_with, standing, today, type_time }
import ./rules/logbook { Logbook }
import ./rules/measures { Seconds }
import ./rules/mill
import ./rules/network { Day }

pub const due_today = "Due today"
pub const next_week = "Due Mon, Mar 8"

pub const all_done: List<Text> = [next_week, next_week, next_week, next_week]

pub fn open_mill() -> BrowserTab { open_with(mill.due_on(today)) }

pub fn with_kitchen_run(seconds: Seconds = 330, day: Day = today) -> Logbook {
  var book = mill.due_on(today)
  book.log_run(mill.kitchen, day, seconds, "Ines")
  book
}

pub fn after_round(by: Str = "") -> BrowserTab {
  tab = open_mill()
  tab.type("Flushed by", by)
  for run in ["Kitchen for 5 min 30 s", "Shower for 1 min 30 s", "Sink for 30 s", "Yard for 45 s"] {
    tab.click("Ran {run}")
  }

  tab
}

pub fn open_correction(tab: BrowserTab, name: Str, day: Str = "Mar 1") {
  tab.click("Runs")
  tab.click("Correct the run at {name} on {day}, 2027")
}

pub fn save_time(tab: BrowserTab, seconds: Int) {
  type_time(tab, seconds)
  tab.click("Save")
}

pub fn retime(tab: BrowserTab, name: Str, seconds: Int) {
  open_correction(tab, name)
  save_time(tab, seconds)
}

// For the kitchen, the shower, the sink and the yard.
pub fn standings(tab: BrowserTab) -> List<Text> {
  tab.click("Round")
  mill.outlets.map(id => standing(tab, id))
}

pub fn ages(tab: BrowserTab, pipes: [Int]) -> List<Text> {
  tab.click("Round")
  pipes.flat_map(id => tab.texts(css("[data-pipe='{id}'] .water-age")))
}

// Today's lines of the CSV, in the order that they were logged, without their dates.
pub fn exported(tab: BrowserTab) -> List<Text> {
  lines = csv_lines(tab)
  expect lines[0].ends_with("Drawn (mL),Needed (mL),Result,Run by,Already cleared (mL)")
  lines
    .filter(line => line.starts_with("2027-03-01,"))
    .reversed()
    .map(line => line.replace("2027-03-01,", ""))
}

// Each stop that's yet to be run, with its time and what it waits for.
pub fn stops(tab: BrowserTab) -> List<Text> {
  tab.click("Round")
  tab.texts(css(".stop:not(.done)"))
    .map(line => line.replace(" {due_today}", "").replace(" {next_week}", ""))
}
