import json
import test_tabs { css, open_blank_tab, wait }
import ./helpers { csv_lines, flushed, open_pipe, open_with, standing, wait_for_midnight }
import ./mill_page { open_mill }
import ./rules/fixtures { shower }
import ./rules/mill

with test_tabs

test "today is the person's own date, and not the one in UTC" {
  tab = open_blank_tab()
  tab.set_time_zone("Pacific/Honolulu")
  tab.visit("/")
  tab.store(:unsent, "logbook", json.encode(flushed([7, 1, 1])))

  // It's still February 28 there.
  expect tab.texts(css(".stop .standing")) == ["Due tomorrow", "Flushed today", "Flushed today"]
}

test "a run that's timed across midnight is logged on the new day" {
  tab = open_with(flushed([7, 1, 1]))
  wait_for_midnight(-80s)
  open_pipe(tab, shower)
  expect tab.value("Day") == "2027-03-01"
  tab.click("Start stopwatch")
  wait(85s)
  tab.click("Stop")
  expect tab.value("Day") == "2027-03-02"
  tab.click("Log run")
  expect standing(tab, shower) == "Due Tue, Mar 9"
}

test "a run that's timed across midnight loses the credit of the day before" {
  set_time_limit(2m)
  tab = open_mill()
  tab.click("Ran Kitchen for 5 min 30 s")
  wait_for_midnight(-1m)
  open_pipe(tab, mill.shower)
  tab.click("Start stopwatch")
  expect tab.texts(css(".remaining")) == ["1 min 30 s to go"]
  wait(90s)
  tab.click("Stop")
  expect tab.value("Day") == "2027-03-02"
  tab.click("Log run")
  expect tab.is_visible("Logged 1 min 30 s at Shower. That's too short to reset its due date.")
  expect standing(tab, mill.shower) == "1 day overdue"
  expect csv_lines(tab)[1] == "2027-03-02,Shower,90,9000,31417,Too short,,0"
}
