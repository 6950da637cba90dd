import json
import test_tabs { BrowserTab, css, open_tab, role }
import ../helpers { flushed, lapse_rows, open_pipe, open_with, standing, today }
import ../rules/fixtures { main_pipe, shower, sink, small_logbook, stub, wing }
import ../rules/logbook { Logbook }

with test_tabs

const address = "/?screen=pipework"

fn fill(tab: BrowserTab, name: Str, length: Str) {
  tab.type("Name", name)
  tab.type("Pipe length (m)", length)
}

test "a building is described from nothing, and its outlets join today's round" {
  set_time_limit(2m)
  tab = open_with(Logbook(""), address: address)
  tab.click("Add pipe")
  fill(tab, "Main", "10")
  tab.click("Add")
  expect tab.is_visible("No outlet")

  tab.click("Add outlet")
  expect tab.is_visible("New outlet from Main")
  fill(tab, "Gym shower", "6.5")
  tab.type("Kind", "Shower")
  expect tab.texts(css(".estimate dd")) == ["1.0 L", "4.1 L", "45 s"]
  tab.click("Add")
  expect not tab.is_visible("No outlet")

  tab.click("Add outlet")
  expect tab.is_visible("New outlet from Main")
  tab.click("Round")
  expect tab.texts(css(".stop")) == ["Gym shower Due today 45 s"]
}

test "a pipe needs a name of its own and a size" {
  tab = open_with(flushed([1, 1, 1]), address: address)
  tab.click("Add pipe")
  for (name, length, problem) in [
    (" ", "3", "Give it a name."),
    ("SINK", "3", "Something else has that name. Try adding its floor or room."),
    ("Spur", "", "Say roughly how long the pipe is."),
  ] {
    fill(tab, name, length)
    tab.click("Add")
    expect tab.is_visible(problem)
  }

  fill(tab, "Spur", "0")
  tab.click("Add")
  expect tab.count(css("[data-pipe]")) == 6
}

test "a measured flow is kept when the kind changes" {
  tab = open_with(flushed([1, 1, 1]), address: address)
  open_pipe(tab, shower)
  tab.type("Kind", "Hose tap")
  expect tab.value("Flow (L/min)") == "6.0"
}

test "a lower flow changes the planned time, and keeps a past flush only if that would still do" {
  (flow, line) = each(
    ("3", "Shower 2 days overdue 3 min 15 s"),
    ("2", "Shower Due today 3 min 20 s on Feb 20 was too short. 4 min 45 s"),
  )
  tab = open_with(flushed([9, 1, 1]), address: address)
  open_pipe(tab, shower)
  tab.type("Flow (L/min)", flow)
  tab.click("Save")
  tab.click("Round")
  expect tab.texts(css(".stop")) == [line]
}

test "a longer main makes past runs too short, and Undo puts the form back" {
  tab = open_with(flushed([1, 1, 1]), address: address)
  open_pipe(tab, main_pipe)
  tab.type("Pipe length (m)", "50")
  tab.click("Save")
  expect tab.is_visible("Saved Main. 2 flushes no longer count.")
  expect [shower, sink].map(id => standing(tab, id)) == ["Due today", "Due Sun, Mar 7"]
  tab.click("Undo last change")
  expect tab.value("Pipe length (m)") == "10.0" and standing(tab, shower) == "Due Sun, Mar 7"
}

test "saving an outlet that has never been flushed leaves it overdue, and on the record" {
  set_time_limit(2m)
  tab = open_with(small_logbook(added: today - 10), address: address)
  open_pipe(tab, sink)
  tab.type("Name", "Kitchen")
  tab.click("Save")
  expect standing(tab, sink) == "10 days overdue"
  expect lapse_rows(tab) == [
    "Shower|Feb 19, 2027|Not yet|10|2|",
    "Basin|Feb 19, 2027|Not yet|10|2|",
    "Kitchen|Feb 19, 2027|Not yet|10|2|",
  ]
}

test "an outlet is joined on somewhere else, and its running time follows" {
  tab = open_with(flushed([9, 1, 9]), address: address)
  open_pipe(tab, sink)
  expect tab.texts(css(".heading option")) == ["Supply", "Main", "Wing", "Stub"]
  tab.type("Fed from", "Wing")
  tab.click("Round")
  expect tab.texts(css(".stop .time")) == ["1 min 45 s", "45 s"]
  expect tab.texts(css(".wait")) == ["Waits for Shower, or else takes 2 min."]
}

test "a move says how many flushes it has made too short" {
  var book = flushed([1, 1, 9])
  book.log_run(sink, today, 63, "")
  tab = open_with(book, address: address)
  open_pipe(tab, sink)
  tab.type("Fed from", "Wing")
  expect tab.is_visible("Moved Sink. 1 flush no longer counts.")
  expect standing(tab, sink) == "2 days overdue"
}

test "moving a row changes the order of the round" {
  tab = open_with(flushed([9, 9, 9]), address: address)
  tab.click(css("[role=treeitem]", showing: "Sink"))
  tab.press("alt+shift+up")
  tab.click("Round")
  expect tab.texts(css(".stop b")) == ["Sink", "Shower", "Basin"]
}

test "a row that's dropped on an outlet stays where it was" {
  tab = open_with(flushed([9, 9, 9]), address: address)
  tab.drag(css("[role=treeitem]", showing: "Shower"), css("[role=treeitem]", showing: "Sink"))
  expect tab.is_visible("Nothing can branch off an outlet.")
  expect tab.texts(css(".caption b")) == ["Shower", "Basin", "Sink", "Stub"]
}

test "removing a branch says what goes with it" {
  tab = open_with(flushed([1, 1, 1]), address: address)
  tab.click(css("[role=treeitem]", showing: "Wing"))
  tab.click("Remove")
  expect tab.has_text(css("dialog"), "This takes 2 outlets off the map and the round.")
  tab.click("Cancel")
  expect tab.count(css("[data-pipe]")) == 6
  tab.click("Remove")
  tab.click("Remove it")
  expect tab.texts(css(".caption b")) == ["Sink", "Stub"]
  tab.click("Undo")
  expect standing(tab, shower) == "Due Sun, Mar 7"
}

test "a form closes when another tab removes what it's about" {
  set_time_limit(2m)
  first = open_with(flushed([1, 1, 1]))
  open_pipe(first, shower)
  second = open_tab(address)
  third = open_tab(address)
  open_pipe(third, wing)
  third.click("Add outlet")
  open_pipe(second, wing)
  second.click("Remove")
  second.click("Remove it")
  expect not first.is_visible(role(:dialog))
  expect third.is_visible("New outlet from the supply")
}

test "a yes to removing a bare pipe doesn't remove the outlets that were put on it meanwhile" {
  set_time_limit(2m)
  first = open_with(flushed([1, 1, 1]), address: address)
  open_pipe(first, stub)
  first.click("Remove")
  second = open_tab(address)
  open_pipe(second, wing)
  second.type("Fed from", "Stub")
  first.click("Remove it")
  expect first.texts(css(".caption b")) == ["Sink", "Shower", "Basin"]
  expect first.is_visible("The log has just changed, so nothing was done. Check it and try again.")
}

test "a half-described outlet isn't joined to another pipe than the one it was begun on" {
  set_time_limit(2m)
  tab = open_with(flushed([1, 1, 1]), address: address)
  var without = flushed([1, 1, 1])
  without.remove_pipe(wing, today)
  annex = json.encode(flushed([1, 1, 1]))
  for log in [
    json.encode(without),
    annex.replace("Wing", "Roof"),
    annex.replace("Annex", "Depot"),
  ] {
    tab.store(:unsent, "logbook", annex)
    open_pipe(tab, wing)
    tab.click("Add outlet")
    fill(tab, "Tap", "3")
    tab.store(:unsent, "logbook", log)
    expect tab.value("Name") == ""
  }
}
