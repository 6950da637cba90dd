import json
import test_tabs { css, open_blank_tab, wait }
import ./helpers { flushed, open_pipe, open_with, standing, wait_for_midnight }
import ./rules/fixtures { shower }

with test_tabs

test "today is the person's own date, and not the one in UTC" {
  tab = open_blank_tab()
  tab.set_time_zone("Pacific/Honolulu")
  tab.visit("/")
  tab.store(:unsent, "logbook", json.encode(flushed([7, 1, 1])))

  // It's still February 28 there.
  expect tab.texts(css(".stop .standing")) == ["Due tomorrow", "Flushed today", "Flushed today"]
}

test "a run that's timed across midnight is logged on the new day" {
  tab = open_with(flushed([7, 1, 1]))
  wait_for_midnight(-80s)
  open_pipe(tab, shower)
  expect tab.value("Day") == "2027-03-01"
  tab.click("Start stopwatch")
  wait(85s)
  tab.click("Stop")
  expect tab.value("Day") == "2027-03-02"
  tab.click("Log run")
  expect standing(tab, shower) == "Due Tue, Mar 9"
}
