import json
import test_tabs { BrowserTab, css, open_tab, role, wait }
import ./helpers { flushed, open_pipe, open_with, restore, standing, today, type_time }
import ./rules/fixtures { backup, shower, sink }
import ./rules/logbook { Logbook }

with test_tabs

fn time_the_shower() -> BrowserTab {
  tab = open_with(flushed([9, 9, 9]))
  open_pipe(tab, shower)
  tab.click("Start stopwatch")
  tab
}

test "the stopwatch follows the water to the outlet, and its time is logged" {
  tab = time_the_shower()
  wait(40.5s)
  expect tab.texts(css(".stopwatch p")) == ["0:40", "1 min 5 s to go"]
  expect tab.texts(css(".verdict b")) == ["Keep it running."]
  wait(70s)
  expect tab.texts(css(".stopwatch p")) == ["1:50", "That's the planned time. Turn it off."]
  tab.click("Stop")
  expect (tab.value("Minutes"), tab.value("Seconds")) == ("1", "50")
  expect tab.is_focused("Log run")
  tab.click("Log run")
  expect standing(tab, shower) == "Due Mon, Mar 8"
}

test "the stopwatch doesn't say that fresh water has reached the outlet before it has" {
  tab = time_the_shower()
  wait(70.5s)
  expect tab.texts(css(".verdict"))
    == ["Keep it running. Fresh water has reached the last pipe, with 7.0 L of 7.9 L drawn."]
}

test "no run that's too short is said to have got to its outlet, whether it's timed or typed" {
  set_time_limit(2m)
  tab = time_the_shower()
  wait(0.5s)
  for _ in 1..79 {
    wait(1s)
    expect tab.has_text(css(".verdict"), "Keep it running.")
      and not tab.has_text(css(".verdict"), "Shower")
  }

  tab.click("Stop")
  for seconds in 1..79 {
    type_time(tab, seconds)
    expect tab.has_text(css(".verdict"), "Too short")
      and not tab.has_text(css(".verdict"), "Shower")
  }

  tab.type("Seconds", "19")
  expect tab.texts(css(".verdict b")) == ["Long enough."]
}

test "the stopwatch keeps time through a reload" {
  tab = time_the_shower()
  wait(30s)
  tab.reload()
  wait(20.2s)
  tab.click("Stop")
  tab.click("Log run")
  expect tab.is_visible("Logged 50 s at Shower. That's too short to reset its due date.")
  tab.reload()
  expect not tab.is_visible(role(:dialog))
}

test "closing the dialog asks before it discards a timed run" {
  tab = time_the_shower()
  wait(10.5s)
  tab.press("escape")
  tab.click("Keep it")
  expect tab.texts(css("[role=timer]")) == ["0:10"]
  tab.click("Stop")
  tab.click("Close")
  tab.click("Discard the run")
  open_pipe(tab, sink)
  expect tab.is_visible("Start stopwatch") and tab.is_disabled("Undo last change")
}

test "a stopwatch that was forgotten for a day logs nothing" {
  tab = open_with(flushed([9, 9, 9]))
  tab.store(
    :session,
    "stopwatch",
    json.fill(`{"stopwatch": {"outlet": ?, "started": "2027-02-27T09:00:00Z"}}`, shower),
  )
  tab.reload()
  tab.click("Stop")
  expect tab.is_visible("That's over a day, which is too long to log.")
  expect (tab.value("Minutes"), tab.value("Seconds")) == ("", "")
}

test "a time that has been stopped is still there after a reload" {
  tab = time_the_shower()
  wait(90.5s)
  tab.click("Stop")
  wait(10m)
  tab.reload()
  expect tab.is_visible(role(:dialog))
  tab.click("Log run")
  expect tab.is_visible("Logged 1 min 30 s at Shower.")
}

// Every way out of the run's form, apart from logging the run.
type Slip = reload | escape | close | cancel | start_again | no_access_and_back | mark

fn make_slip(tab: BrowserTab, slip: Slip) {
  match slip {
    :reload => tab.reload()
    :escape => tab.press("escape")
    :close => tab.click("Close")
    :cancel => tab.click("Cancel")
    :start_again => tab.click("Start stopwatch")
    :no_access_and_back | :mark => if tab.is_visible("No access") {
      tab.click("No access")
      tab.click(if slip == :mark { "Mark as inaccessible" } else { "Back" })
    }
  }

  if tab.is_visible("Keep it") { tab.click("Keep it") }
}

test "a timed run keeps its time and its day until it's logged, or someone agrees to discard it" {
  set_time_limit(2m)
  tab = time_the_shower()
  wait(90.5s)
  tab.click("Stop")
  var slips: List<Slip> = [each(Slip.all)]
  slips.extend(Slip.all)
  for slip in slips {
    make_slip(tab, slip)
    expect tab.is_visible("Log run")
    expect ["Minutes", "Seconds", "Day"].map(field => tab.value(field)) == ["1", "30", "2027-03-01"]
  }

  tab.click("Log run")
  expect tab.is_visible("Logged 1 min 30 s at Shower.")
  tab.reload()
  expect not tab.is_visible(role(:dialog))
}

test "a stopped run keeps its own day after midnight, and a yes starts the stopwatch afresh" {
  set_time_limit(2m)
  tab = time_the_shower()
  wait(90.5s)
  tab.click("Stop")
  wait(24h)
  tab.reload()
  expect tab.value("Day") == "2027-03-01"
  tab.click("Start stopwatch")
  tab.click("Discard the run")
  wait(5.5s)
  tab.click("Stop")
  expect ["Minutes", "Seconds", "Day"].map(field => tab.value(field)) == ["0", "5", "2027-03-02"]
}

// In the backup, the sink has the id that the shower has here.
test "a run that was timed at the shower isn't offered to the sink after a restore elsewhere" {
  first = time_the_shower()
  wait(100.5s)
  first.click("Stop")
  second = open_tab("/")
  restore(second, backup)
  second.click("Replace it")
  expect not first.is_visible("Log run")
  expect first.texts(css("dialog h2")) == ["Shower in Annex"]
  expect first.texts(css("[role=timer]")) == ["1 min 40 s"]
  first.click("Close")
  first.click("Discard the run")
  expect not first.is_visible(role(:dialog))
}

type Stage = typing | marking | timing | stopped | reloaded

// Logs in which the shower's id belongs to some other outlet, to a plain pipe or to nothing.
fn other_logs() -> List<Text> {
  annex = json.encode(flushed([9, 9, 9]))
  var without = flushed([9, 9, 9])
  without.remove_pipe(shower, today)
  var all_pipes = Logbook("Annex")
  for name in ["Main", "Wing", "Shower"] { _ = all_pipes.add_pipe(none, fixtures.pipe(name, 5.0)) }
  [
    backup,
    annex.replace("Annex", "Depot"),
    annex.replace("\"Shower\"", "\"Yard tap\""),
    json.encode(without),
    json.encode(all_pipes),
  ]
}

test "what's entered for one outlet can be saved for no other, and a timed run is still shown" {
  set_time_limit(2m)
  stage = each(Stage.all)
  tab = open_with(flushed([9, 9, 9]))
  open_pipe(tab, shower)
  match stage {
    :typing => tab.type("Minutes", "2")
    :marking => tab.click("No access")
    else => tab.click("Start stopwatch")
  }

  wait(5.5s)
  if stage is :stopped | :reloaded { tab.click("Stop") }
  for log in other_logs() {
    tab.store(:unsent, "logbook", log)
    if stage == :reloaded { tab.reload() }
    expect not tab.is_visible(css("dialog form"))
    expect tab.texts(css("[role=timer]")).join("")
      == if stage is :typing | :marking { "" } else { "5 s" }
  }

  // The outlet itself may change in other ways.
  var same = flushed([1, 2, 3])
  same.move_pipe(shower, none, none)
  tab.store(:unsent, "logbook", json.encode(same))
  expect tab.is_visible(css("dialog form"))
}
