// What the page shows when runs share pipes. The building is the one in rules/mill.tests, and all
// its outlets are due today, which is Monday, March 1, 2027.
import test_tabs { BrowserTab, css }
import ./helpers { Way, carried, log_run, open_pipe, open_with, standing, today }
import ./rules/mill { floor, kitchen, shower, sink, yard }

with test_tabs

const due_today = "Due today"
const next_week = "Due Mon, Mar 8"

fn open_mill() -> BrowserTab { open_with(mill.due_on(today)) }

// For the kitchen, the shower, the sink and the yard.
fn standings(tab: BrowserTab) -> List<Text> {
  tab.click("Round")
  mill.outlets.map(id => standing(tab, id))
}

fn ages(tab: BrowserTab, pipes: [Int]) -> List<Text> {
  tab.click("Round")
  pipes.flat_map(id => tab.texts(css("[data-pipe='{id}'] .water-age")))
}

// Today's lines of the CSV, in the order that they were logged, without their dates.
fn exported(tab: BrowserTab) -> List<Text> {
  tab.click("Runs")
  tab.click("Export CSV")
  text = (tab.downloads().last() else panic("it was exported")).text()
  lines = text.lines()
  expect lines[0].ends_with("Drawn (mL),Needed (mL),Result,Run by,Already cleared (mL)")
  lines
    .filter(line => line.starts_with("2027-03-01,"))
    .reversed()
    .map(line => line.replace("2027-03-01,", ""))
}

test "Runs and the CSV show what was left to draw, and what was already cleared" {
  set_time_limit(2m)
  tab = open_mill()
  for (id, seconds) in [(kitchen, 330), (shower, 90), (yard, 45)] { log_run(tab, id, seconds) }
  expect exported(tab) == [
    "Kitchen,330,33000,26704,Flushed,,0",
    "Shower,90,9000,6284,Flushed,,25133",
    "Yard,45,4500,3142,Flushed,,0",
  ]
  expect tab.texts(css("th"))[3..6] == ["Drawn", "Needed", "Already cleared"]
  expect tab.texts(css("tbody tr:nth-child(2) td"))[3..7] == ["9.0 L", "6.3 L", "25.1 L", "Flushed"]
}

test "a short run's water goes on from the cleared pipes, but two such runs don't add up" {
  set_time_limit(2m)
  first = open_mill()
  first.click("Ran Kitchen for 5 min 30 s")
  log_run(first, shower, 62)
  tab = carried(first, each(Way.all))
  expect ages(tab, [floor, shower]) == ["fresh today", "7 days"]
  expect helpers.colors(tab, sink) == ["nearly_stale"]
  log_run(tab, shower, 62)
  expect tab.is_visible("Logged 1 min 2 s at Shower. That's too short to reset its due date.")
  open_pipe(tab, shower)
  tab.type("Minutes", "1")
  tab.type("Seconds", "3")
  tab.click("Log run")
  expect tab.is_visible("Logged 1 min 3 s at Shower.")
  expect standings(tab) == [next_week, next_week, due_today, due_today]
}
