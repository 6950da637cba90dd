// Correcting a run from Runs. The building is the one in rules/mill.tests, and all its outlets are
// due today, which is Monday, March 1, 2027.
import test_tabs { BrowserTab, css, open_tab }
import ./helpers { Way, carried, csv_lines, describe, log_run, open_pipe, today }
import ./mill_page {
  after_round, ages, all_done, due_today, exported, next_week, open_correction, open_mill, retime,
  save_time, standings, stops,
}
import ./rules/mill { floor, kitchen, main_pipe, shower, yard }

with test_tabs

// The days on which a pipe's stretches were refreshed, from the supply's end.
fn refreshed(tab: BrowserTab, id: Int) -> List<Text> {
  tab.click("Round")
  open_pipe(tab, id)
  found = tab.texts(css(".stretches li"))
  tab.click("Close")
  found
}

test "a run's time and name are corrected in place, and new runs keep their name" {
  set_time_limit(2m)
  first = after_round(by: "Ines")
  before = csv_lines(first)
  open_correction(first, "Kitchen")
  expect first.texts(css("dialog h2")) == ["Correct the run at Kitchen on Mar 1, 2027"]
  expect ["Minutes", "Seconds", "Run by"].map(field => first.value(field)) == ["5", "30", "Ines"]
  first.type("Run by", " Sam ")
  save_time(first, 360)
  expect first.is_visible("Corrected a run at Kitchen.") and first.count(css("dialog")) == 0
  first.click("Round")
  open_pipe(first, yard)
  expect first.value("Run by") == "Ines"
  first.click("Cancel")

  tab = carried(first, each(Way.all))
  expect standings(tab) == all_done and before.size == 9
  expect csv_lines(tab)
    == before[..4] + ["2027-03-01,Kitchen,360,36000,26704,Flushed,Sam,0"] + before[5..]
}

test "shortening a flush undoes those that rested on it, and correcting it back restores them" {
  set_time_limit(3m)
  first = after_round()
  retime(first, "Kitchen", 268)
  expect first.is_visible("Corrected a run at Kitchen.") and standings(first) == all_done
  retime(first, "Kitchen", 267)
  expect first.is_visible("Corrected a run at Kitchen. 3 flushes no longer count.")
  tab = carried(first, each(Way.all))
  expect standings(tab) == [due_today, due_today, due_today, next_week]
  expect ages(tab, [main_pipe, floor]) == ["fresh today", "7 days"]
  retime(tab, "Kitchen", 330)
  expect standings(tab) == all_done
}

test "a corrected run keeps its credit, and Undo takes the correction back" {
  set_time_limit(3m)
  first = after_round()
  retime(first, "Shower", 63)
  expect exported(first)[1] == "Shower,63,6300,6284,Flushed,,25133"
  retime(first, "Shower", 62)
  expect first.is_visible("Corrected a run at Shower. 2 flushes no longer count.")
  first.click("Undo")
  expect first.is_visible("Took back correcting a run at Shower.")
  expect exported(first)[1] == "Shower,63,6300,6284,Flushed,,25133" and standings(first) == all_done
  retime(first, "Shower", 62)
  tab = carried(first, each(Way.all))
  expect exported(tab)[2] == "Sink,30,3000,4713,Too short,,25133"
  expect stops(tab) == [
    "Shower 1 min 2 s today was too short. 1 min 30 s",
    "Sink Waits for Shower, or else takes 1 min. 30 s today was too short. 30 s",
  ]
}

test "correcting an earlier day's run changes the record and the map" {
  set_time_limit(2m)
  first = open_mill()
  open_correction(first, "Yard", day: "Feb 22")
  save_time(first, 20)
  expect first.is_visible("Corrected a run at Yard. 1 flush no longer counts.")
  tab = carried(first, each(Way.all))
  expect standings(tab) == [due_today, due_today, due_today, "7 days overdue"]
  expect helpers.colors(tab, yard) == ["nearly_stale", "unknown"]
  tab.click("Record")
  expect tab.texts(css(".totals dd")) == ["1", "1", "7 days", "1"]
}

test "a short run's water goes only as far as its corrected time takes it" {
  set_time_limit(2m)
  first = open_mill()
  log_run(first, kitchen, 260)
  expect refreshed(first, main_pipe) == ["25.1 L refreshed today"]
  retime(first, "Kitchen", 120)
  expect first.is_visible("Corrected a run at Kitchen.")
  expect refreshed(carried(first, each(Way.all)), main_pipe)
    == ["12.0 L refreshed today", "13.1 L refreshed on Feb 22"]
}

test "a corrected run keeps the flow that it was logged with" {
  set_time_limit(2m)
  first = open_mill()
  first.click("Ran Kitchen for 5 min 30 s")
  describe(first, kitchen, "Flow (L/min)", "12")
  retime(first, "Kitchen", 180)
  expect first.is_visible("Corrected a run at Kitchen. 1 flush no longer counts.")
  tab = carried(first, each(Way.all))
  expect exported(tab) == ["Kitchen,180,18000,26704,Too short,,0"]
  expect standings(tab)[0] == due_today
}

test "correcting an older log's run gives it no credit" {
  set_time_limit(2m)
  var book = mill.due_on(today)
  for (id, seconds) in [(kitchen, 330), (shower, 390)] { book.log_run(id, today, seconds, "") }
  first = open_tab("/")
  first.store(:unsent, "logbook", mill.as_older_log(book))
  open_correction(first, "Shower")
  first.type("Run by", "Sam")
  first.click("Save")
  expect exported(first)[1] == "Shower,390,39000,31417,Flushed,Sam,0"
  retime(first, "Shower", 90)
  expect exported(carried(first, each(Way.all)))[1] == "Shower,90,9000,31417,Too short,Sam,0"
}
