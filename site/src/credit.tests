// What the page shows when runs share pipes. The building is the one in rules/mill.tests, and all
// its outlets are due today, which is Monday, March 1, 2027.
import json
import test_tabs { BrowserTab, css, open_tab, wait }
import ./helpers {
  Way, carried, describe, log_run, mark, open_on, open_pipe, open_with, remove, restore, saved_log,
  select, today, type_time, wait_for_midnight,
}
import ./mill_page {
  after_round, ages, all_done, due_today, exported, next_week, open_mill, retime, standings, stops,
  with_kitchen_run,
}
import ./rules/mill { floor, kitchen, main_pipe, shower, sink, stub, yard }

with test_tabs

test "Runs and the CSV show what was left to draw, and what was already cleared" {
  set_time_limit(2m)
  tab = open_mill()
  for (id, seconds) in [(kitchen, 330), (shower, 90), (yard, 45)] { log_run(tab, id, seconds) }
  expect exported(tab) == [
    "Kitchen,330,33000,26704,Flushed,,0",
    "Shower,90,9000,6284,Flushed,,25133",
    "Yard,45,4500,3142,Flushed,,0",
  ]
  expect tab.texts(css("th"))[3..6] == ["Drawn", "Needed", "Already cleared"]
  expect tab.texts(css("tbody tr:nth-child(2) td"))[3..7] == ["9.0 L", "6.3 L", "25.1 L", "Flushed"]
}

test "a short run's water goes on from the cleared pipes, but two such runs don't add up" {
  set_time_limit(2m)
  first = open_mill()
  first.click("Ran Kitchen for 5 min 30 s")
  log_run(first, shower, 62)
  tab = carried(first, each(Way.all))
  expect ages(tab, [floor, shower]) == ["fresh today", "7 days"]
  expect helpers.colors(tab, sink) == ["nearly_stale"]
  log_run(tab, shower, 62)
  expect tab.is_visible("Logged 1 min 2 s at Shower. That's too short to reset its due date.")
  open_pipe(tab, shower)
  type_time(tab, 62)
  expect tab.texts(css(".verdict.short")) == [
    "Too short to reset the due date. 6.2 L of 6.3 L only gets fresh water as far as the last pipe. It needs 1 min 3 s.",
  ]
  tab.type("Seconds", "3")
  expect tab.texts(css(".verdict.enough"))
    == ["Long enough. 6.3 L clears the 6.3 L between the cleared pipes and the outlet."]
  tab.click("Log run")
  expect tab.is_visible("Logged 1 min 3 s at Shower.")
  expect standings(tab) == [next_week, next_week, due_today, due_today]
}

fn delete_kitchen_run(tab: BrowserTab) {
  tab.click("Runs")
  tab.click("Delete the run at Kitchen on Mar 1, 2027")
}

test "deleting a flush undoes those that rested on it, and Undo brings them back" {
  set_time_limit(2m)
  first = after_round()
  delete_kitchen_run(first)
  expect first.is_visible("Deleted a run at Kitchen. 2 other flushes no longer count.")
  first.click("Undo")
  expect standings(first) == all_done
  delete_kitchen_run(first)
  tab = carried(first, each(Way.all))
  expect standings(tab) == [due_today, due_today, due_today, next_week]
  expect exported(tab)[..2]
    == ["Shower,90,9000,31417,Too short,,0", "Sink,30,3000,29846,Too short,,0"]
}

test "an edit undoes a chain of flushes, and changing it back restores them" {
  set_time_limit(3m)
  tab = carried(after_round(), each(Way.all))
  describe(tab, main_pipe, "Pipe length (m)", "24")
  expect tab.is_visible("Saved Main.") and standings(tab) == all_done
  expect exported(tab)[1] == "Shower,90,9000,6284,Flushed,,25133"
  describe(tab, main_pipe, "Pipe length (m)", "30")
  expect tab.is_visible("Saved Main. 3 flushes no longer count.")
  describe(tab, main_pipe, "Pipe length (m)", "20")
  expect standings(tab) == all_done

  select(tab, sink)
  tab.type("Fed from", "Stub")
  expect tab.is_visible("Moved Sink. 1 flush no longer counts.")
  expect standings(tab) == [next_week, next_week, due_today, next_week]
  expect helpers.colors(tab, stub) == ["unknown"]
  expect exported(tab)[2] == "Sink,30,3000,4713,Too short,,28275"
}

test "removing an outlet leaves the flushes that rested on it, and they keep the main fresh" {
  set_time_limit(2m)
  first = after_round()
  remove(first, kitchen)
  tab = carried(first, each(Way.all))
  expect standings(tab) == ["", next_week, next_week, next_week]
  expect ages(tab, [main_pipe]) == ["fresh today"]
}

test "a removed outlet's flush outlasts the one that it rested on" {
  set_time_limit(2m)
  first = after_round()
  remove(first, sink)
  delete_kitchen_run(first)
  expect first.is_visible("Deleted a run at Kitchen. 1 other flush no longer counts.")
  tab = carried(first, each(Way.all))
  expect standings(tab) == [due_today, due_today, "", next_week]
  expect exported(tab)[1] == "Sink (removed),30,3000,1571,Flushed,,28275"
}

test "credit that a correction or a deletion takes away doesn't pass through a removed outlet" {
  set_time_limit(3m)
  first = after_round()
  remove(first, shower)
  retime(first, "Kitchen", 10)
  expect first.is_visible("Corrected a run at Kitchen. 2 flushes no longer count.")
  tab = carried(first, each(Way.all))
  expect standings(tab) == [due_today, "", due_today, next_week]
  expect ages(tab, [main_pipe, floor]) == ["7 days", "7 days"]
  expect exported(tab)[1..3]
    == ["Shower (removed),90,9000,6284,Flushed,,25133", "Sink,30,3000,29846,Too short,,0"]
  retime(tab, "Kitchen", 330)
  expect standings(tab) == [next_week, "", next_week, next_week]
  delete_kitchen_run(tab)
  expect tab.is_visible("Deleted a run at Kitchen. 1 other flush no longer counts.")
  expect standings(tab) == [due_today, "", due_today, next_week]
}

test "a removed outlet's flush that drew its whole path needs no other to give credit" {
  set_time_limit(2m)
  (seconds, sink_standing) = each((315, next_week), (314, due_today))
  tab = open_mill()
  tab.click("Ran Kitchen for 5 min 30 s")
  log_run(tab, shower, seconds)
  tab.click("Ran Sink for 30 s")
  remove(tab, shower)
  delete_kitchen_run(tab)
  expect standings(tab)[2] == sink_standing
  expect exported(tab)[0] == "Shower (removed),{seconds},{seconds}00,6284,Flushed,,25133"
}

test "credit passes along a chain of removed outlets" {
  set_time_limit(3m)
  first = after_round()
  for id in [kitchen, shower] { remove(first, id) }
  expect standings(first)[2] == next_week
  first.click("Runs")
  first.click("Delete the run at Yard on Mar 1, 2027")
  expect first.is_visible("Deleted a run at Yard.")
  tab = carried(first, each(Way.all))
  expect standings(tab) == ["", "", next_week, due_today]
  expect ages(tab, [main_pipe, floor]) == ["fresh today", "fresh today"]
}

test "a log that an earlier version saved with such credit in it loses that when it's opened" {
  set_time_limit(2m)
  var book = mill.due_on(today)
  for (id, seconds) in [(kitchen, 330), (shower, 90), (sink, 30)] {
    book.tick(id, today, seconds, "")
  }

  book.remove_pipe(shower, today)
  tab = open_on(mill.without_last_sizes(book).replace(`"seconds":330`, `"seconds":10`))
  expect standings(tab) == [due_today, "", due_today, due_today]
  tab.click("Ran Yard for 45 s")
  expect saved_log(tab).history(sink).runs.last()?.cleared_today() == 0
  expect tab.stored_keys(:unsent).filter(key => key.starts_with("logbook")) == ["logbook"]
}

test "an outlet's dialog shows and counts the pipes that are cleared on the day that's entered" {
  set_time_limit(2m)
  tab = open_with(with_kitchen_run(day: today - 1))
  open_pipe(tab, shower)
  for day in ["2027-03-01", "", "2027-02-27"] {
    tab.type("Day", day)
    expect tab.is_visible("Use 6 min 30 s") and tab.count(css(".already, .cleared")) == 0
  }

  tab.type("Day", "2027-02-22")
  expect tab.is_visible("Already cleared on Feb 22: Main and Floor.") and tab.is_visible("Use 45 s")
  tab.type("Day", "2027-02-28")
  expect tab.is_visible("Already cleared yesterday: Main.") and tab.is_visible("Use 1 min 30 s")
  expect tab.count(css(".cleared")) == 1 and tab.has_text(css(".cleared"), "Main")
  expect tab.texts(css(".verdict b")) == ["The rest of its path holds 6.3 L."]
  tab.type("Seconds", "10")
  expect [1, 2, 3].map(
    n => tab.attribute(css(".path li:nth-child({n}) .inflow"), "data-percent") else ""
  ) == ["100", "31", "0"]
}

test "the stopwatch counts today's cleared pipes, whatever day was entered" {
  (day, shown, reached) =
    each((today, "1 min 20 s to go", "Floor"), (today - 1, "6 min 20 s to go", "Main"))
  tab = open_with(with_kitchen_run(day: day))
  open_pipe(tab, shower)
  tab.type("Day", "2027-02-28")
  tab.click("Start stopwatch")
  wait(10.5s)
  expect tab.texts(css(".remaining")) == [shown]
  expect tab.has_text(css(".verdict"), "Fresh water has reached {reached},")
}

test "an older log's runs had no credit, but its flushes give some to a new run" {
  set_time_limit(2m)
  var book = mill.due_on(today)
  for (id, seconds) in [(kitchen, 330), (shower, 90)] { book.log_run(id, today, seconds, "") }
  first = open_tab("/")
  first.store(:unsent, "logbook", mill.as_older_log(book))
  tab = carried(first, each(Way.all))
  expect standings(tab) == [next_week, due_today, due_today, due_today]
  log_run(tab, shower, 90)
  expect exported(tab)[1..]
    == ["Shower,90,9000,31417,Too short,,0", "Shower,90,9000,6284,Flushed,,25133"]
}

const whole_round: List<Text> = [
  "Kitchen 5 min 30 s",
  "Shower Waits for Kitchen, or else takes 6 min 30 s. 1 min 30 s",
  "Sink Waits for Shower, or else takes 6 min. 30 s",
  "Yard 45 s",
]

const without_kitchen: List<Text> = [
  "Shower 6 min 30 s",
  "Sink Waits for Shower, or else takes 6 min. 30 s",
  "Yard 45 s",
]

test "each stop's time counts on the stops above it, and says so" {
  tab = open_mill()
  expect stops(tab) == whole_round
  expect tab.texts(css(".summary")) == ["4 outlets to run · 8 min 15 s · 49.5 L"]
}

test "ticking a round in order flushes every stop, and the next round has the same times" {
  set_time_limit(3m)
  tab = carried(after_round(), each(Way.all))
  expect standings(tab) == all_done
  expect tab.is_visible("Next round: Mon, Mar 8") and stops(tab) == whole_round
  expect ages(tab, [main_pipe, floor, kitchen, shower, sink, yard])
    == List.filled(6, Text("fresh today"))
  expect helpers.colors(tab, stub) == ["unknown"]
  expect exported(tab)[1..] == [
    "Shower,90,9000,6284,Flushed,,25133",
    "Sink,30,3000,1571,Flushed,,28275",
    "Yard,45,4500,3142,Flushed,,0",
  ]
}

test "ticking a waiting stop opens its dialog, and the others' times follow what's logged there" {
  set_time_limit(2m)
  first = open_mill()
  first.click("Ran Sink for 30 s")
  expect saved_log(first).run_count() == 4
  first.click("Use 6 min")
  first.click("Log run")
  tab = carried(first, each(Way.all))
  expect stops(tab) == ["Kitchen 30 s", "Shower 45 s", "Yard 45 s"]
  expect tab.texts(css(".summary")) == ["3 outlets to run · 2 min · 12.0 L"]
  expect tab.attribute("Ran Sink for 6 min", "aria-pressed") == "true"
}

test "Pipework plans an outlet's whole path, whatever the round has cleared" {
  set_time_limit(2m)
  tab = open_mill()
  for run in ["Kitchen for 5 min 30 s", "Shower for 1 min 30 s"] { tab.click("Ran {run}") }
  expect stops(tab) == ["Sink 30 s", "Yard 45 s"]
  select(tab, sink)
  expect tab.texts(css(".estimate dd")) == ["1.6 L", "29.8 L", "6 min"]
}

test "no stop counts on one with a mark of no access" {
  set_time_limit(2m)
  first = open_mill()
  mark(first, kitchen)
  tab = carried(first, each(Way.all))
  expect stops(tab) == without_kitchen
  expect tab.texts(css(".headline")) == ["1 of 4 outlets overdue: Kitchen"]
}

test "nor on the flush of one that has been removed" {
  set_time_limit(2m)
  first = open_with(with_kitchen_run())
  remove(first, kitchen)
  expect stops(carried(first, each(Way.all))) == without_kitchen
}

test "a short run gives no credit, and a later flush doesn't make up for it" {
  set_time_limit(3m)
  first = open_mill()
  log_run(first, kitchen, 260)
  log_run(first, shower, 90)
  expect standings(first)[..2] == [due_today, due_today] and ages(first, [floor]) == ["7 days"]
  log_run(first, kitchen, 268)
  tab = carried(first, each(Way.all))
  expect standings(tab)[..2] == [next_week, due_today]
  expect stops(tab) == [
    "Shower 1 min 30 s today was too short. 1 min 30 s",
    "Sink Waits for Shower, or else takes 1 min. 30 s",
    "Yard 45 s",
  ]
}

test "runs that are entered for yesterday get its credit, and give none to today's round" {
  set_time_limit(2m)
  first = open_with(with_kitchen_run(day: today - 1))
  open_pipe(first, shower)
  first.type("Day", "2027-02-28")
  first.click("Use 1 min 30 s")
  first.click("Log run")
  tab = carried(first, each(Way.all))
  expect standings(tab)[..2] == ["Due Sun, Mar 7", "Due Sun, Mar 7"]
  expect stops(tab) == ["Sink 6 min", "Yard 45 s"]
}

const refused = "That time is no longer enough for a flush, so nothing was logged."

test "a tick logs nothing if its line still counts on a flush from before midnight" {
  set_time_limit(2m)
  tab = open_mill()
  tab.click("Ran Kitchen for 5 min 30 s")

  // The page looks at the clock every 30 s from when it loads, and this keeps that off midnight.
  wait(10s)
  tab.reload()
  wait_for_midnight(1s)
  tab.click("Ran Shower for 1 min 30 s")
  expect tab.is_visible(refused) and saved_log(tab).run_count() == 5
  expect stops(tab)[0] == "Shower 1 day overdue 6 min 30 s"
}

test "or on one that another tab has just taken back" {
  tab = open_with(with_kitchen_run())
  tab.store(:unsent, "logbook", json.encode(mill.due_on(today)), is_heard: false)
  tab.click("Ran Shower for 1 min 30 s")
  expect tab.is_visible(refused) and saved_log(tab).run_count() == 4
  expect stops(tab) == whole_round
}
