import test_tabs { BrowserTab, css, role }
import ../helpers { flushed, mark, open_pipe, open_with, standing, today }
import ../rules/fixtures { basin, shower, sink, small_logbook, stub }
import ../rules/logbook { Logbook }

with test_tabs

test "a marked outlet leaves the walk, but stays listed as overdue" {
  tab = open_with(flushed([9, 7, 1]))
  mark(tab, shower, reason: "Retiling")
  tab.reload()
  expect tab.texts(css(".stop b")) == ["Basin"]
  expect tab.texts(css(".marked li div"))
    == ["Shower Access lost today: Retiling It was last flushed on Feb 20."]
  expect tab.texts(css(".headline")) == ["1 of 3 outlets overdue: Shower"]

  tab.click("Shower is open again")
  expect tab.texts(css(".stop b")) == ["Shower", "Basin"]
  expect standing(tab, shower) == "2 days overdue" and not tab.is_visible(css(".marked"))
}

test "a full run doesn't clear an outlet while it's marked" {
  tab = open_with(flushed([1, 1, 1]))
  mark(tab, sink, reason: "")
  open_pipe(tab, sink)
  expect tab.texts(css(".mark-notice b")) == ["Access lost today"]
  tab.click("Use 1 min 30 s")
  tab.click("Log run")
  expect standing(tab, sink) == "Overdue, no access"
  expect tab.texts(css(".headline")) == ["1 of 3 outlets overdue: Sink"]
  tab.click("Sink is open again")
  expect standing(tab, sink) == "Due Mon, Mar 8"
}

test "with every outlet locked there's no round, and all are overdue" {
  tab = open_with(flushed([1, 1, 1]))
  for id in [shower, basin, sink] { mark(tab, id, reason: "Closed") }
  expect tab.is_visible("There's no outlet that can be run.")
  expect tab.texts(css(".marked li b")) == ["Shower", "Basin", "Sink"]
}

test "a flush from long ago is shown with its year" {
  tab = open_with(flushed([370, 1, 1]))
  mark(tab, shower, reason: "")
  expect tab.has_text(css(".marked li"), "It was last flushed on Feb 24, 2026.")
}

test "backing out of the form marks nothing" {
  tab = open_with(flushed([1, 1, 1]))
  open_pipe(tab, sink)
  tab.click("No access")
  tab.click("Back")
  expect tab.is_visible("Log run")
  tab.press("escape")
  expect not tab.is_visible(role(:dialog)) and standing(tab, sink) == "Due Sun, Mar 7"
}

// The shower is locked and has a run. The sink is locked, and has never been run.
fn two_locked() -> Logbook {
  var book = small_logbook(added: today)
  book.log_run(shower, today, 200, "")
  for id in [shower, sink] { book.mark_no_access(id, today, "Locked") }
  book
}

fn listed(tab: BrowserTab) -> List<Text> {
  tab.click("Round")
  tab.texts(css(".marked li b"))
}

test "opening one outlet leaves the others marked" {
  tab = open_with(two_locked())
  tab.click("Sink is open again")
  expect listed(tab) == ["Shower"]
}

test "deleting a run leaves its outlet marked" {
  tab = open_with(two_locked(), address: "/?screen=runs")
  tab.click("Delete the run at Shower on Mar 1, 2027")
  expect tab.is_visible("No runs have been logged yet.")
  expect listed(tab) == ["Shower", "Sink"]
}

test "a mark outlasts moving and renaming its outlet, and removing another pipe" {
  set_time_limit(2m)
  tab = open_with(two_locked(), address: "/?screen=pipework")
  open_pipe(tab, sink)
  tab.type("Fed from", "Supply")
  tab.type("Name", "Kitchen")
  tab.click("Save")
  open_pipe(tab, stub)
  tab.click("Remove")
  tab.click("Remove it")
  expect tab.texts(css(".caption b")) == ["Shower", "Basin", "Kitchen"]
  expect listed(tab) == ["Shower", "Kitchen"]
}
