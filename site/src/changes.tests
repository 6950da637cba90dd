// What the page shows after the building has changed. Today is Monday, March 1, 2027.
//
//   supply ─ Main (10 m) ┬ Shower (10 m, 6 L/min), 23 days overdue
//                        ├ Sink (5 m, 6 L/min), due on March 3
//                        └ Stub (2 m, capped)
import test_tabs { BrowserTab, css, open_tab, wait }
import ./helpers {
  Way, carried, csv_lines, describe, lapse_rows, log_run, mark, open_on, open_pipe, remove, restore,
  run_rows, saved_log, select, standing, start_mill_street,
}

with test_tabs

const main_pipe = 1
const shower = 2
const sink = 3
const stub = 4

// As an earlier version saved it. The shower was added on January 30, and ran for 90 s that day and
// for 55 s on February 27. The sink was added on February 24, and ran for 90 s that day.
const older_log: Text = [
  `{"building":"Depot","interval":7,"network":{"pipes":[`,
  `[1,{"id":1,"upstream":[],"details":{"name":"Main","length":10.0,"bore":20}}],`,
  `[2,{"id":2,"upstream":[1],"details":{"name":"Shower","length":10.0,"bore":20,`,
  `"outlet":{"fixture":"shower","flow":6.0,"added":20848}}}],`,
  `[3,{"id":3,"upstream":[1],"details":{"name":"Sink","length":5.0,"bore":20,`,
  `"outlet":{"fixture":"sink","flow":6.0,"added":20873}}}],`,
  `[4,{"id":4,"upstream":[1],"details":{"name":"Stub","length":2.0,"bore":20}}]],`,
  `"order":[1,2,3,4],"next_id":5},`,
  `"histories":[[2,{"runs":[{"id":1,"day":20848,"seconds":90,"flow":6.0,"by":""},`,
  `{"id":3,"day":20876,"seconds":55,"flow":6.0,"by":""}],"past_closures":[]}],`,
  `[3,{"runs":[{"id":2,"day":20873,"seconds":90,"flow":6.0,"by":""}],"past_closures":[]}]],`,
  `"next_run_id":4,"is_sample":false}`,
].join("")

fn standings(tab: BrowserTab) -> List<Text> {
  tab.click("Round")
  [shower, sink].map(id => standing(tab, id))
}

const open_lapse = "Shower|Feb 6, 2027|Not yet|23|4|1 run was too short"

test "a shorter pipe doesn't turn a short run into a flush, but a new run of that length is one" {
  set_time_limit(2m)
  first = open_on(older_log)
  describe(first, shower, "Pipe length (m)", "7")
  tab = carried(first, each(Way.all))
  expect standings(tab) == ["23 days overdue", "Due Wed, Mar 3"]
  expect tab.texts(css("[data-pipe='{shower}'] .water-age")) == ["30 days"]
  expect lapse_rows(tab) == [open_lapse]
  expect tab.name_of(css("[data-outlet='{shower}']")) == "Shower: 1 flush, 1 lapse"

  log_run(tab, shower, 55)
  expect standings(tab) == ["Due Mon, Mar 8", "Due Wed, Mar 3"]
  expect run_rows(tab)[..2] == [
    "Mar 1, 2027|Shower|55 s|5.5 L|5.3 L|0.00 L|Flushed|",
    "Feb 27, 2027|Shower|55 s|5.5 L|6.3 L|0.00 L|Too short|",
  ]
}

test "an outlet that's moved on to a dead leg refreshes it only with its next run" {
  set_time_limit(2m)
  first = open_on(older_log)
  select(first, sink)
  first.type("Fed from", "Stub")
  tab = carried(first, each(Way.all))
  expect standings(tab) == ["23 days overdue", "Due Wed, Mar 3"]
  expect tab.texts(css("[data-pipe='{stub}'] .water-age")) == ["unknown"]
  log_run(tab, sink, 60)
  expect tab.texts(css("[data-pipe='{stub}'] .water-age")) == ["fresh today"]
}

test "a flush stops counting while its outlet's flow is too low for it" {
  set_time_limit(2m)
  first = open_on(older_log)
  describe(first, sink, "Flow (L/min)", "3")
  expect first.is_visible("Saved Sink. 1 flush no longer counts.")
  tab = carried(first, each(Way.all))
  expect standings(tab) == ["23 days overdue", "5 days overdue"]
  expect run_rows(tab)[1] == "Feb 24, 2027|Sink|1 min 30 s|4.5 L|4.7 L|0.00 L|Too short|"
  describe(tab, sink, "Flow (L/min)", "6")
  expect tab.is_visible("Saved Sink.")
  expect standings(tab) == ["23 days overdue", "Due Wed, Mar 3"]
}

fn set_interval(tab: BrowserTab, days: Int) {
  tab.click("Settings")
  tab.type("Days between flushes", "{days}")
  tab.click("Save")
}

test "a longer interval leaves earlier lapses and due dates, and applies from the next flush" {
  set_time_limit(2m)
  first = open_on(older_log)
  set_interval(first, 30)
  tab = carried(first, each(Way.all))
  expect standings(tab) == ["23 days overdue", "Due Wed, Mar 3"]
  log_run(tab, shower, 90)
  expect standings(tab) == ["Due Wed, Mar 31", "Due Wed, Mar 3"]
  expect lapse_rows(tab) == ["Shower|Feb 6, 2027|Mar 1, 2027|23|4|1 run was too short"]
  expect tab.texts(css("hgroup p")) == [
    "Depot · Jan 30, 2027 to Mar 1, 2027 · each outlet to be flushed every 7 days until Feb 28, 2027, and every 30 days from Mar 1, 2027",
  ]
}

test "a shorter interval brings a due date forward to today, and a day's last setting counts" {
  set_time_limit(2m)
  first = open_on(older_log)
  set_interval(first, 3)
  tab = carried(first, each(Way.all))
  expect standings(tab) == ["23 days overdue", "Due today"]
  expect lapse_rows(tab) == [open_lapse]
  set_interval(tab, 7)
  expect tab.texts(css("hgroup p"))
    == ["Depot · Jan 30, 2027 to Mar 1, 2027 · each outlet to be flushed every 7 days"]
  expect standings(tab) == ["23 days overdue", "Due Wed, Mar 3"]
}

test "a shorter interval adds no missed intervals to the sample" {
  set_time_limit(2m)
  tab = open_tab("/?screen=record")
  set_interval(tab, 3)
  expect tab.texts(css(".totals dd")) == ["9", "7", "14 days", "3"]
}

fn without_locked_shower() -> BrowserTab {
  tab = open_on(older_log)
  mark(tab, shower)
  remove(tab, shower)
  tab
}

const ended_lapse =
  "Shower (removed)|Feb 6, 2027|Removed|23|4|Access lost on Mar 1: Locked. 1 run was too short"

test "a removed outlet leaves the map and the round, but keeps its lapse and its runs" {
  set_time_limit(2m)
  tab = carried(without_locked_shower(), each(Way.all))
  tab.click("Round")
  expect tab.texts(css(".caption b")) == ["Sink", "Stub"] and tab.texts(css(".stop b")) == ["Sink"]
  expect tab.texts(css(".headline")) == ["No outlet is overdue."]

  expect lapse_rows(tab) == [ended_lapse.replace("on Mar 1", "today")]
  expect tab.texts(css(".totals dd")) == ["4", "1", "23 days", "0"]
  expect tab.has_text(css("hgroup p"), "Jan 30, 2027 to Mar 1, 2027")
  expect tab.name_of(css("[data-outlet='{shower}']")) == "Shower (removed): 1 flush, 1 lapse"
  expect tab.texts(css(".outlet-dates li")) == [
    "Sink was added on Feb 24, 2027.",
    "Shower was added on Jan 30, 2027, and removed on Mar 1, 2027 while inaccessible.",
  ]

  expect run_rows(tab).size == 3 and tab.count(css("tbody button")) == 2
  expect tab.is_visible("Correct the run at Sink on Feb 24, 2027")
  expect tab.is_visible("Delete the run at Sink on Feb 24, 2027")
  expect csv_lines(tab)[1..] == [
    "2027-02-27,Shower (removed),55,5500,6284,Too short,,0",
    "2027-02-24,Sink,90,9000,4713,Flushed,,0",
    "2027-01-30,Shower (removed),90,9000,6284,Flushed,,0",
  ]
}

test "a removed outlet's lapse outlasts time and edits, and a new one of its name starts afresh" {
  set_time_limit(3m)
  first = without_locked_shower()
  first.hide()
  wait(7 * 24h)
  first.show()
  describe(first, main_pipe, "Pipe length (m)", "50")
  expect first.is_visible("Saved Main. 1 flush no longer counts.")
  first.click("Add outlet")
  first.type("Name", "Shower")
  first.type("Pipe length (m)", "3")
  first.click("Add")

  tab = carried(first, each(Way.all))
  expect lapse_rows(tab) == ["Sink|Feb 24, 2027|Not yet|12|2|1 run was too short", ended_lapse]
  expect tab.name_of(css("[data-outlet='5']")) == "Shower: 0 flushes, 0 lapses"
  expect run_rows(tab)[2] == "Jan 30, 2027|Shower (removed)|1 min 30 s|9.0 L|6.3 L|0.00 L|Flushed|"
}

test "outlets stay on the record when the pipe that feeds them is removed" {
  set_time_limit(2m)
  tab = open_on(older_log)
  remove(tab, main_pipe)
  expect lapse_rows(tab) == ["Shower (removed)|Feb 6, 2027|Removed|23|4|1 run was too short"]
  expect tab.texts(css(".outlet-dates li")) == [
    "Shower was added on Jan 30, 2027, and removed on Mar 1, 2027.",
    "Sink was added on Feb 24, 2027, and removed on Mar 1, 2027.",
  ]
  expect run_rows(tab).size == 3
}

test "Undo says that it took back a mark, from a screen that doesn't show marks" {
  set_time_limit(2m)
  tab = open_on(older_log)
  mark(tab, sink)
  tab.click("Runs")
  tab.click("Undo last change")
  expect tab.is_visible("Took back the mark at Sink (no access).")
  expect standings(tab) == ["23 days overdue", "Due Wed, Mar 3"]
}

table Change   | undone: Str {
  run          | "the run of 1 min 30 s at Shower"
  deletion     | "deleting a run at Sink"
  mark         | "the mark at Shower (no access)"
  reopening    | "opening Sink again, so it's marked as inaccessible"
  addition     | "adding Spur"
  description  | "the changes to Stub"
  move         | "moving Sink"
  settings     | "the change of settings"
  removal      | "removing Shower"
  new_building | "replacing Depot with Mill Street"
}

fn make(tab: BrowserTab, change: Change) {
  match change {
    :run => log_run(tab, shower, 90)
    :deletion => {
      tab.click("Runs")
      tab.click("Delete the run at Sink on Feb 24, 2027")
    }
    :mark => mark(tab, shower)
    :reopening => tab.click("Sink is open again")
    :addition => {
      tab.click("Pipework")
      tab.click("Add pipe")
      tab.type("Name", "Spur")
      tab.type("Pipe length (m)", "3")
      tab.click("Add")
    }
    :description => describe(tab, stub, "Pipe length (m)", "3")
    :move => {
      select(tab, sink)
      tab.type("Fed from", "Stub")
    }
    :settings => set_interval(tab, 3)
    :removal => remove(tab, shower)
    :new_building => {
      start_mill_street(tab)
      tab.click("Replace it")
    }
  }
}

test "each Undo names the change that it took back, whichever button is pressed" {
  set_time_limit(2m)
  change = each(Change.all)
  tab = open_on(older_log)
  mark(tab, sink)
  before = saved_log(tab)
  make(tab, change)
  tab.click("Undo")
  expect tab.is_visible("Took back {change.undone}.") and saved_log(tab) == before
  tab.click("Undo last change")
  expect tab.is_visible("Took back the mark at Sink (no access).")
}

test "outlets can be ticked off after the last run number has been restored or saved" {
  set_time_limit(2m)
  text = older_log.replace(`"next_run_id":4`, `"next_run_id":9223372036854775807`)
  tab = open_tab("/")
  if each(true, false) { restore(tab, text) } else { tab.store(:unsent, "logbook", text) }
  tab.click("Ran Shower for 1 min 30 s")
  tab.click("Ran Sink for 30 s")
  expect standings(tab) == ["Due Mon, Mar 8", "Due Mon, Mar 8"] and saved_log(tab).run_count() == 5
}

test "a backup with two outlets of one name is refused, but such a log still opens" {
  set_time_limit(2m)
  text = older_log.replace("Sink", "SHOWER")
  tab = open_on(older_log)
  restore(tab, text)
  expect tab.is_visible("That backup is damaged: two of its pipes or outlets are called SHOWER.")
  expect tab.stored(:unsent, "logbook") == older_log
  tab.store(:unsent, "logbook", text)
  tab.reload()
  expect tab.texts(css(".caption b")) == ["Shower", "SHOWER", "Stub"]
}

test "a backup is refused if it has too few numbers left for new pipes" {
  set_time_limit(2m)
  next = Int.max_value() - each(0, 1, 1_000_000)
  tab = open_on(older_log)
  restore(tab, older_log.replace(`"next_id":5`, "\"next_id\":{next}"))
  expect tab.is_visible("That file isn't a Quiet Taps backup, or it's damaged.")
}

test "a backup is refused for just the names that the pipework form refuses" {
  set_time_limit(2m)
  name = each("sink", " Sink ", "MAIN", "CAFE\u{301}", "Cafe", "Sink 2")
  log = older_log.replace("Shower", "Café")
  tab = open_tab("/")
  tab.store(:unsent, "logbook", log)
  describe(tab, stub, "Name", name)
  is_taken = tab.is_visible("Something else has that name. Try adding its floor or room.")
  phone = open_tab("/", browser: "phone")
  restore(phone, log.replace("Stub", name))
  expect phone.is_visible("Restored Depot.") == not is_taken
  expect is_taken == (name is not "Cafe" | "Sink 2")
}

test "a removed outlet's name doesn't count against a backup" {
  set_time_limit(2m)
  first = without_locked_shower()
  describe(first, sink, "Name", "Shower")
  expect carried(first, :restored).is_visible("Restored Depot.")
}

test "90 in Seconds is refused with what that field takes" {
  tab = open_on(older_log)
  open_pipe(tab, shower)
  tab.type("Seconds", "90")
  tab.click("Log run")
  expect tab.is_visible("Seconds takes a whole number from 0 to 59.")
  expect tab.is_disabled("Undo last change")
}

table Form     | button: Str | fields: Int {
  run          | "Log run"   | 2
  pipework     | "Save"      | 3
  settings     | "Save"      | 1
  new_building | "Start"     | 1
}

fn open_form(tab: BrowserTab, form: Form) {
  match form {
    :run => open_pipe(tab, shower)
    :pipework => select(tab, shower)
    :settings => tab.click("Settings")
    :new_building => {
      tab.click("Settings")
      tab.click("Start a new building")
      tab.type("Building", "Mill Street")
    }
  }
}

// Each field, with what it says, and the least and most that it takes.
const number_fields: List<(Text, Text, Text, Text)> = [
  ("Minutes", "Minutes takes a whole number from 0 to 1439.", "0", "1439"),
  ("Seconds", "Seconds takes a whole number from 0 to 59.", "0", "59"),
  ("Flow (L/min)", "Flow takes 0.5 to 200 L/min, with at most one decimal place.", "0.5", "200"),
  (
    "Pipe length (m)",
    "Pipe length takes 0.1 to 500 m, with at most one decimal place.",
    "0.1",
    "500",
  ),
  ("Inside diameter (mm)", "Inside diameter takes a whole number from 4 to 200 mm.", "4", "200"),
  ("Days between flushes", "Days between flushes takes a whole number from 1 to 90.", "1", "90"),
]

test "every number field says what it takes, whatever is wrong, and takes what it says" {
  set_time_limit(2m)
  form = each(Form.all)
  tab = open_on(older_log)
  open_form(tab, form)
  shown = number_fields.filter(field => tab.is_visible(field.0))
  expect shown.size == form.fields and tab.count(css("input[inputmode]")) == form.fields
  for (label, takes, least, most) in shown {
    for wrong in ["-1", "2.55", "x", "{(most.to_int() else 0) + 1}"] {
      tab.type(label, wrong)
      tab.click(form.button)
      expect tab.texts(css(".problem")) == [takes]
    }

    for right in [least, most] {
      tab.type(label, right)
      expect tab.count(css("input:invalid")) == 0 and not tab.is_visible(takes)
    }
  }

  expect tab.is_disabled("Undo last change")
}
