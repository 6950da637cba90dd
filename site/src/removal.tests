// What stays of a removed outlet. The building is the one in depot.tests.
import test_tabs { css, wait }
import ./depot { main_pipe, shower, without_locked_shower }
import ./helpers { Way, carried, csv_lines, describe, lapse_rows, open_on, remove, run_rows }

with test_tabs

const ended_lapse =
  "Shower (removed)|Feb 6, 2027|Removed|23|4|Access lost on Mar 1: Locked. 1 run was too short"

test "a removed outlet leaves the map and the round, but keeps its lapse and its runs" {
  set_time_limit(2m)
  tab = carried(without_locked_shower(), each(Way.all))
  tab.click("Round")
  expect tab.texts(css(".caption b")) == ["Sink", "Stub"] and tab.texts(css(".stop b")) == ["Sink"]
  expect tab.texts(css(".headline")) == ["No outlet is overdue."]

  expect lapse_rows(tab) == [ended_lapse.replace("on Mar 1", "today")]
  expect tab.texts(css(".totals dd")) == ["4", "1", "23 days", "0"]
  expect tab.has_text(css("hgroup p"), "Jan 30, 2027 to Mar 1, 2027")
  expect tab.name_of(css("[data-outlet='{shower}']")) == "Shower (removed): 1 flush, 1 lapse"
  expect tab.texts(css(".outlet-dates li")) == [
    "Sink was added on Feb 24, 2027.",
    "Shower was added on Jan 30, 2027, and removed on Mar 1, 2027 while inaccessible.",
  ]

  expect run_rows(tab).size == 3 and tab.count(css("tbody button")) == 2
  expect tab.is_visible("Correct the run at Sink on Feb 24, 2027")
  expect tab.is_visible("Delete the run at Sink on Feb 24, 2027")
  expect csv_lines(tab)[1..] == [
    "2027-02-27,Shower (removed),55,5500,6284,Too short,,0",
    "2027-02-24,Sink,90,9000,4713,Flushed,,0",
    "2027-01-30,Shower (removed),90,9000,6284,Flushed,,0",
  ]
}

test "a removed outlet's lapse outlasts time and edits, and a new one of its name starts afresh" {
  set_time_limit(3m)
  first = without_locked_shower()
  first.hide()
  wait(7 * 24h)
  first.show()
  describe(first, main_pipe, "Pipe length (m)", "50")
  expect first.is_visible("Saved Main. 1 flush no longer counts.")
  first.click("Add outlet")
  first.type("Name", "Shower")
  first.type("Pipe length (m)", "3")
  first.click("Add")

  tab = carried(first, each(Way.all))
  expect lapse_rows(tab) == ["Sink|Feb 24, 2027|Not yet|12|2|1 run was too short", ended_lapse]
  expect tab.name_of(css("[data-outlet='5']")) == "Shower: 0 flushes, 0 lapses"
  expect run_rows(tab)[2] == "Jan 30, 2027|Shower (removed)|1 min 30 s|9.0 L|6.3 L|0.00 L|Flushed|"
}

test "outlets stay on the record when the pipe that feeds them is removed" {
  set_time_limit(2m)
  tab = open_on(depot.log)
  remove(tab, main_pipe)
  expect lapse_rows(tab) == ["Shower (removed)|Feb 6, 2027|Removed|23|4|1 run was too short"]
  expect tab.texts(css(".outlet-dates li")) == [
    "Shower was added on Jan 30, 2027, and removed on Mar 1, 2027.",
    "Sink was added on Feb 24, 2027, and removed on Mar 1, 2027.",
  ]
  expect run_rows(tab).size == 3
}
