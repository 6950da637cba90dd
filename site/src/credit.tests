// What the page shows when runs share pipes. The building is the one in rules/mill.tests, and all
// its outlets are due today, which is Monday, March 1, 2027.
import test_tabs { BrowserTab, css, open_tab, wait }
import ./helpers {
  Way, carried, describe, log_run, open_pipe, open_with, remove, select, standing, today,
}
import ./rules/mill { floor, kitchen, main_pipe, shower, sink, stub, yard }
import ./rules/network { Day }

with test_tabs

const due_today = "Due today"
const next_week = "Due Mon, Mar 8"

fn open_mill() -> BrowserTab { open_with(mill.due_on(today)) }

// For the kitchen, the shower, the sink and the yard.
fn standings(tab: BrowserTab) -> List<Text> {
  tab.click("Round")
  mill.outlets.map(id => standing(tab, id))
}

fn ages(tab: BrowserTab, pipes: [Int]) -> List<Text> {
  tab.click("Round")
  pipes.flat_map(id => tab.texts(css("[data-pipe='{id}'] .water-age")))
}

// Today's lines of the CSV, in the order that they were logged, without their dates.
fn exported(tab: BrowserTab) -> List<Text> {
  tab.click("Runs")
  tab.click("Export CSV")
  text = (tab.downloads().last() else panic("it was exported")).text()
  lines = text.lines()
  expect lines[0].ends_with("Drawn (mL),Needed (mL),Result,Run by,Already cleared (mL)")
  lines
    .filter(line => line.starts_with("2027-03-01,"))
    .reversed()
    .map(line => line.replace("2027-03-01,", ""))
}

test "Runs and the CSV show what was left to draw, and what was already cleared" {
  set_time_limit(2m)
  tab = open_mill()
  for (id, seconds) in [(kitchen, 330), (shower, 90), (yard, 45)] { log_run(tab, id, seconds) }
  expect exported(tab) == [
    "Kitchen,330,33000,26704,Flushed,,0",
    "Shower,90,9000,6284,Flushed,,25133",
    "Yard,45,4500,3142,Flushed,,0",
  ]
  expect tab.texts(css("th"))[3..6] == ["Drawn", "Needed", "Already cleared"]
  expect tab.texts(css("tbody tr:nth-child(2) td"))[3..7] == ["9.0 L", "6.3 L", "25.1 L", "Flushed"]
}

test "a short run's water goes on from the cleared pipes, but two such runs don't add up" {
  set_time_limit(2m)
  first = open_mill()
  first.click("Ran Kitchen for 5 min 30 s")
  log_run(first, shower, 62)
  tab = carried(first, each(Way.all))
  expect ages(tab, [floor, shower]) == ["fresh today", "7 days"]
  expect helpers.colors(tab, sink) == ["nearly_stale"]
  log_run(tab, shower, 62)
  expect tab.is_visible("Logged 1 min 2 s at Shower. That's too short to reset its due date.")
  open_pipe(tab, shower)
  tab.type("Minutes", "1")
  tab.type("Seconds", "2")
  expect tab.texts(css(".verdict.short")) == [
    "Too short to reset the due date. 6.2 L of 6.3 L only gets fresh water as far as the last pipe. It needs 1 min 3 s.",
  ]
  tab.type("Seconds", "3")
  expect tab.texts(css(".verdict.enough"))
    == ["Long enough. 6.3 L clears the 6.3 L between the cleared pipes and the outlet."]
  tab.click("Log run")
  expect tab.is_visible("Logged 1 min 3 s at Shower.")
  expect standings(tab) == [next_week, next_week, due_today, due_today]
}

fn after_round() -> BrowserTab {
  tab = open_mill()
  for i, seconds in [330, 90, 30, 45] { log_run(tab, mill.outlets[i], seconds) }
  tab
}

fn delete_kitchen_run(tab: BrowserTab) {
  tab.click("Runs")
  tab.click("Delete the run at Kitchen on Mar 1, 2027")
}

const all_done: List<Text> = [next_week, next_week, next_week, next_week]

test "deleting a flush undoes those that rested on it, and Undo brings them back" {
  set_time_limit(2m)
  first = after_round()
  delete_kitchen_run(first)
  expect first.is_visible("Deleted a run at Kitchen. 2 other flushes no longer count.")
  first.click("Undo")
  expect standings(first) == all_done
  delete_kitchen_run(first)
  tab = carried(first, each(Way.all))
  expect standings(tab) == [due_today, due_today, due_today, next_week]
  expect exported(tab)[..2]
    == ["Shower,90,9000,31417,Too short,,0", "Sink,30,3000,29846,Too short,,0"]
}

test "an edit undoes a chain of flushes, and changing it back restores them" {
  set_time_limit(3m)
  tab = carried(after_round(), each(Way.all))
  describe(tab, main_pipe, "Pipe length (m)", "24")
  expect tab.is_visible("Saved Main.") and standings(tab) == all_done
  expect exported(tab)[1] == "Shower,90,9000,6284,Flushed,,25133"
  describe(tab, main_pipe, "Pipe length (m)", "30")
  expect tab.is_visible("Saved Main. 3 flushes no longer count.")
  describe(tab, main_pipe, "Pipe length (m)", "20")
  expect standings(tab) == all_done

  select(tab, sink)
  tab.type("Fed from", "Stub")
  expect tab.is_visible("Moved Sink. 1 flush no longer counts.")
  expect standings(tab) == [next_week, next_week, due_today, next_week]
  expect helpers.colors(tab, stub) == ["unknown"]
  expect exported(tab)[2] == "Sink,30,3000,4713,Too short,,28275"
}

test "removing an outlet leaves the flushes that rested on it, and they keep the main fresh" {
  set_time_limit(2m)
  first = after_round()
  remove(first, kitchen)
  tab = carried(first, each(Way.all))
  expect standings(tab) == ["", next_week, next_week, next_week]
  expect ages(tab, [main_pipe]) == ["fresh today"]
}

test "a removed outlet's flush outlasts the one that it rested on" {
  set_time_limit(2m)
  first = after_round()
  remove(first, sink)
  delete_kitchen_run(first)
  expect first.is_visible("Deleted a run at Kitchen. 1 other flush no longer counts.")
  tab = carried(first, each(Way.all))
  expect standings(tab) == [due_today, due_today, "", next_week]
  expect exported(tab)[1] == "Sink (removed),30,3000,1571,Flushed,,28275"
}

fn with_kitchen_run(day: Int) -> BrowserTab {
  var book = mill.due_on(today)
  book.log_run(kitchen, Day(day), 330, "")
  open_with(book)
}

test "an outlet's dialog shows and counts the pipes that are cleared on the day that's entered" {
  set_time_limit(2m)
  tab = with_kitchen_run(today - 1)
  open_pipe(tab, shower)
  for day in ["2027-03-01", "", "2027-02-27"] {
    tab.type("Day", day)
    expect tab.is_visible("Use 6 min 30 s") and tab.count(css(".already, .cleared")) == 0
  }

  tab.type("Day", "2027-02-22")
  expect tab.is_visible("Already cleared on Feb 22: Main and Floor.") and tab.is_visible("Use 45 s")
  tab.type("Day", "2027-02-28")
  expect tab.is_visible("Already cleared yesterday: Main.") and tab.is_visible("Use 1 min 30 s")
  expect tab.count(css(".cleared")) == 1 and tab.has_text(css(".cleared"), "Main")
  expect tab.texts(css(".verdict b")) == ["The rest of its path holds 6.3 L."]
  tab.type("Seconds", "10")
  expect [1, 2, 3].map(
    n => tab.attribute(css(".path li:nth-child({n}) .inflow"), "data-percent") else ""
  ) == ["100", "31", "0"]
}

test "the stopwatch counts today's cleared pipes, whatever day was entered" {
  (day, shown, reached) =
    each((today, "1 min 20 s to go", "Floor"), (today - 1, "6 min 20 s to go", "Main"))
  tab = with_kitchen_run(day)
  open_pipe(tab, shower)
  tab.type("Day", "2027-02-28")
  tab.click("Start stopwatch")
  wait(10.5s)
  expect tab.texts(css(".remaining")) == [shown]
  expect tab.has_text(css(".verdict"), "Fresh water has reached {reached},")
}

test "an older log's runs had no credit, but its flushes give some to a new run" {
  set_time_limit(2m)
  var book = mill.due_on(today)
  for (id, seconds) in [(kitchen, 330), (shower, 90)] { book.log_run(id, today, seconds, "") }
  first = open_tab("/")
  first.store(:unsent, "logbook", mill.as_older_log(book))
  tab = carried(first, each(Way.all))
  expect standings(tab) == [next_week, due_today, due_today, due_today]
  log_run(tab, shower, 90)
  expect exported(tab)[1..]
    == ["Shower,90,9000,31417,Too short,,0", "Shower,90,9000,6284,Flushed,,25133"]
}
