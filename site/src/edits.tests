// How editing the pipework changes past runs.
import test_tabs { css }
import ./depot { open_lapse, shower, sink, standings, stub }
import ./helpers { Way, carried, describe, lapse_rows, log_run, open_on, run_rows, select }
import ./mill_page { open_mill, stops }
import ./rules/mill

with test_tabs

test "a shorter pipe doesn't turn a short run into a flush, but a new run of that length is one" {
  set_time_limit(2m)
  first = open_on(depot.log)
  describe(first, shower, "Pipe length (m)", "7")
  tab = carried(first, each(Way.all))
  expect standings(tab) == ["23 days overdue", "Due Wed, Mar 3"]
  expect tab.texts(css("[data-pipe='{shower}'] .water-age")) == ["30 days"]
  expect lapse_rows(tab) == [open_lapse]
  expect tab.name_of(css("[data-outlet='{shower}']")) == "Shower: 1 flush, 1 lapse"

  log_run(tab, shower, 55)
  expect standings(tab) == ["Due Mon, Mar 8", "Due Wed, Mar 3"]
  expect run_rows(tab)[..2] == [
    "Mar 1, 2027|Shower|55 s|5.5 L|5.3 L|0.00 L|Flushed|",
    "Feb 27, 2027|Shower|55 s|5.5 L|6.3 L|0.00 L|Too short|",
  ]
}

test "an outlet that's moved on to a dead leg refreshes it only with its next run" {
  set_time_limit(2m)
  first = open_on(depot.log)
  select(first, sink)
  first.type("Fed from", "Stub")
  tab = carried(first, each(Way.all))
  expect standings(tab) == ["23 days overdue", "Due Wed, Mar 3"]
  expect tab.texts(css("[data-pipe='{stub}'] .water-age")) == ["unknown"]
  log_run(tab, sink, 60)
  expect tab.texts(css("[data-pipe='{stub}'] .water-age")) == ["fresh today"]
}

test "a flush stops counting while its outlet's flow is too low for it" {
  set_time_limit(2m)
  first = open_on(depot.log)
  describe(first, sink, "Flow (L/min)", "3")
  expect first.is_visible("Saved Sink. 1 flush no longer counts.")
  tab = carried(first, each(Way.all))
  expect standings(tab) == ["23 days overdue", "5 days overdue"]
  expect run_rows(tab)[1] == "Feb 24, 2027|Sink|1 min 30 s|4.5 L|4.7 L|0.00 L|Too short|"
  describe(tab, sink, "Flow (L/min)", "6")
  expect tab.is_visible("Saved Sink.")
  expect standings(tab) == ["23 days overdue", "Due Wed, Mar 3"]
}

test "a stop that would take over a day is listed, but can't be ticked" {
  set_time_limit(2m)
  tab = open_mill()
  select(tab, mill.yard)
  tab.type("Pipe length (m)", "500")
  tab.type("Inside diameter (mm)", "200")
  tab.click("Save")
  expect tab.is_visible("Saved Yard. 1 flush no longer counts.")
  expect stops(tab)[3] == "Yard 7 days overdue 10 min on Feb 22 was too short. 52 h 21 min 45 s"
  expect tab.is_disabled("Ran Yard for 52 h 21 min 45 s")
}
