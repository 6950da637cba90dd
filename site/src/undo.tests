// What Undo takes back, and what it says. store.tests has Undo with a second tab.
import test_tabs { BrowserTab }
import ./depot { shower, sink, standings, stub }
import ./helpers {
  add_spur, describe, log_run, mark, open_on, remove, saved_log, select, set_interval,
  start_mill_street,
}
import ./mill_page { exported, open_mill }
import ./rules/mill

with test_tabs

test "Undo says that it took back a mark, from a screen that doesn't show marks" {
  set_time_limit(2m)
  tab = open_on(depot.log)
  mark(tab, sink)
  tab.click("Runs")
  tab.click("Undo last change")
  expect tab.is_visible("Took back the mark at Sink (no access).")
  expect standings(tab) == ["23 days overdue", "Due Wed, Mar 3"]
}

table Change   | undone: Str {
  run          | "the run of 1 min 30 s at Shower"
  deletion     | "deleting a run at Sink"
  mark         | "the mark at Shower (no access)"
  reopening    | "opening Sink again, so it's marked as inaccessible"
  addition     | "adding Spur"
  description  | "the changes to Stub"
  move         | "moving Sink"
  settings     | "the change of settings"
  removal      | "removing Shower"
  new_building | "replacing Depot with Mill Street"
}

fn make(tab: BrowserTab, change: Change) {
  match change {
    :run => log_run(tab, shower, 90)
    :deletion => {
      tab.click("Runs")
      tab.click("Delete the run at Sink on Feb 24, 2027")
    }
    :mark => mark(tab, shower)
    :reopening => tab.click("Sink is open again")
    :addition => add_spur(tab)
    :description => describe(tab, stub, "Pipe length (m)", "3")
    :move => {
      select(tab, sink)
      tab.type("Fed from", "Stub")
    }
    :settings => set_interval(tab, 3)
    :removal => remove(tab, shower)
    :new_building => {
      start_mill_street(tab)
      tab.click("Replace it")
    }
  }
}

test "each Undo names the change that it took back, whichever button is pressed" {
  set_time_limit(2m)
  change = each(Change.all)
  tab = open_on(depot.log)
  mark(tab, sink)
  before = saved_log(tab)
  make(tab, change)
  tab.click("Undo")
  expect tab.is_visible("Took back {change.undone}.") and saved_log(tab) == before
  tab.click("Undo last change")
  expect tab.is_visible("Took back the mark at Sink (no access).")
}

test "only the last 20 changes can be undone" {
  set_time_limit(3m)
  tab = open_mill()
  for seconds in 1..=21 { log_run(tab, mill.yard, seconds) }
  for _ in 0..20 { tab.click("Undo last change") }
  expect tab.is_visible("Took back the run of 2 s at Yard.") and tab.is_disabled("Undo last change")
  expect exported(tab) == ["Yard,1,100,3142,Too short,,0"]
}
