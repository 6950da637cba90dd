// Changing the interval.
import test_tabs { css, open_tab }
import ./depot { open_lapse, shower, standings }
import ./helpers { Way, carried, lapse_rows, log_run, open_on, set_interval }
import ./mill_page { due_today, open_mill }

with test_tabs

test "a longer interval leaves earlier lapses and due dates, and applies from the next flush" {
  set_time_limit(2m)
  first = open_on(depot.log)
  set_interval(first, 30)
  tab = carried(first, each(Way.all))
  expect standings(tab) == ["23 days overdue", "Due Wed, Mar 3"]
  log_run(tab, shower, 90)
  expect standings(tab) == ["Due Wed, Mar 31", "Due Wed, Mar 3"]
  expect lapse_rows(tab) == ["Shower|Feb 6, 2027|Mar 1, 2027|23|4|1 run was too short"]
  expect tab.texts(css("hgroup p")) == [
    "Depot · Jan 30, 2027 to Mar 1, 2027 · each outlet to be flushed every 7 days until Feb 28, 2027, and every 30 days from Mar 1, 2027",
  ]
}

test "a shorter interval brings a due date forward to today, and a day's last setting counts" {
  set_time_limit(2m)
  first = open_on(depot.log)
  set_interval(first, 3)
  tab = carried(first, each(Way.all))
  expect standings(tab) == ["23 days overdue", "Due today"]
  expect lapse_rows(tab) == [open_lapse]
  set_interval(tab, 7)
  expect tab.texts(css("hgroup p"))
    == ["Depot · Jan 30, 2027 to Mar 1, 2027 · each outlet to be flushed every 7 days"]
  expect standings(tab) == ["23 days overdue", "Due Wed, Mar 3"]
}

test "a shorter interval adds no missed intervals to the sample" {
  set_time_limit(2m)
  tab = open_tab("/?screen=record")
  set_interval(tab, 3)
  expect tab.texts(css(".totals dd")) == ["9", "7", "14 days", "3"]
}

test "a longer interval applies to the flushes that were logged earlier that day" {
  set_time_limit(2m)
  tab = open_mill()
  for run in ["Kitchen for 5 min 30 s", "Shower for 1 min 30 s"] { tab.click("Ran {run}") }
  set_interval(tab, 30)
  expect mill_page.standings(tab) == ["Due Wed, Mar 31", "Due Wed, Mar 31", due_today, due_today]
}
