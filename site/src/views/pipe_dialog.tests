import test_tabs { css, role }
import ../helpers { colors, flushed, open_pipe, open_with, saved_log, standing, today, type_fields }
import ../mill_page { open_mill }
import ../rules/fixtures { basin, shower, sink, stub, wing }
import ../rules/mill

with test_tabs

test "the form says how far a run's water gets" {
  tab = open_with(flushed([9, 1, 1]))
  tab.click("Open Shower")
  expect tab.texts(css(".path li")) == ["Main 3.1 L", "Wing 3.1 L", "Shower 1.6 L"]
  expect tab.texts(css(".verdict")) == [
    "Its path holds 7.9 L. At 6.0 L/min, fresh water arrives after 1 min 19 s. The planned time is a little longer, to be safe.",
  ]

  type_fields(tab, "", "40")
  expect tab.has_text(
    css(".verdict"),
    "4.0 L of 7.9 L only gets fresh water as far as Wing. It needs 1 min 19 s.",
  )
  expect [1, 2, 3].map(
    n => tab.attribute(css(".path li:nth-child({n}) .inflow"), "data-percent") else ""
  ) == ["100", "27", "0"]

  type_fields(tab, "1", "19")
  expect tab.texts(css(".verdict b")) == ["Long enough."]
}

test "a run that's one second short is logged, but the outlet stays overdue" {
  tab = open_with(flushed([9, 9, 9]))
  open_pipe(tab, shower)
  type_fields(tab, "1", "18")
  tab.click("Log run")
  expect tab.is_visible("Logged 1 min 18 s at Shower. That's too short to reset its due date.")
  expect standing(tab, shower) == "2 days overdue"
  expect [wing, shower, basin, sink].map(id => colors(tab, id))
    == [["fresh"], ["fresh", "stale"], ["stale"], ["stale"]]
}

test "a run from an earlier day is counted from that day" {
  tab = open_with(flushed([9, 9, 9]))
  open_pipe(tab, shower)
  tab.click("Use 1 min 45 s")
  tab.type("Day", "2027-02-26")
  tab.click("Log run")
  expect standing(tab, shower) == "Due Fri, Mar 5"
}

test "a run needs a length, and a day that has come" {
  set_time_limit(2m)
  tab = open_with(flushed([9, 9, 9]))
  open_pipe(tab, shower)
  tab.click("Log run")
  expect tab.is_visible("Say how long it ran.")
  type_fields(tab, "2", "")
  for (day, problem) in [
    ("", "Say which day it ran."),
    ("2027-03-02", "A run can't be logged before it has happened."),
    ("2007-03-01", "That's over ten years ago. Check the year."),
  ] {
    tab.type("Day", day)
    tab.click("Log run")
    expect tab.is_visible(problem)
  }

  // The fields themselves turn these down.
  tab.type("Day", "0027-03-01")
  tab.click("Log run")
  tab.type("Day", "2027-03-01")
  type_fields(tab, "1.5", "30")
  tab.click("Log run")
  expect tab.is_visible(role(:dialog)) and tab.is_disabled("Undo last change")
}

test "a missing time is reported before a missing day, and a day can be 3,650 days back" {
  set_time_limit(2m)
  tab = open_mill()
  open_pipe(tab, mill.yard)
  tab.type("Day", "")
  tab.click("Log run")
  expect tab.texts(css(".problem")) == ["Say how long it ran."]
  tab.type("Seconds", "10")
  tab.type("Day", "2017-03-02")
  tab.click("Log run")
  expect tab.texts(css(".problem")) == ["That's over ten years ago. Check the year."]
  tab.type("Day", "2017-03-03")
  tab.click("Log run")
  expect saved_log(tab).history(mill.yard).runs.last()?.day == today - 3650
}

test "a half-filled form doesn't carry over to the next outlet" {
  tab = open_with(flushed([9, 9, 9]))
  open_pipe(tab, shower)
  type_fields(tab, "5", "5")
  tab.click("Cancel")
  open_pipe(tab, sink)
  expect tab.value("Minutes") == "" and standing(tab, shower) == "2 days overdue"
}

test "a pipe lists its stretches, and a dead leg is explained" {
  var book = flushed([9, 9, 9])
  book.log_run(shower, today, 40, "")
  tab = open_with(book)
  open_pipe(tab, wing)
  expect tab.texts(css(".stretches li")) == ["0.86 L refreshed today", "2.3 L refreshed on Feb 20"]
  expect not tab.has_text(role(:dialog), "dead leg")
  tab.click("Close")
  open_pipe(tab, stub)
  expect tab.has_text(role(:dialog), "dead leg")
}

test "a run that draws exactly the path's volume counts on every screen" {
  set_time_limit(2m)

  // Three seconds at this flow is 7,855 mL.
  var book = flushed([9, 1, 1])
  book.describe_pipe(shower, fixtures.outlet("Shower", 5.0, :shower, 157.1, added: today))
  tab = open_with(book)
  open_pipe(tab, shower)
  type_fields(tab, "", "3")
  expect tab.texts(css(".verdict.enough b")) == ["Long enough."]
  tab.click("Log run")
  expect tab.is_visible("Logged 3 s at Shower.")
  expect standing(tab, shower) == "Due Mon, Mar 8" and colors(tab, shower) == ["fresh"]
  tab.click("Runs")
  expect tab.texts(css(".badge")) == ["Flushed", "Flushed", "Flushed", "Flushed"]
  tab.click("Record")
  expect tab.name_of(css("[data-outlet='{shower}']")) == "Shower: 2 flushes, 1 lapse"
  expect tab.texts(css("tbody td")) == ["Shower", "Feb 27, 2027", "Mar 1, 2027", "2", "1", ""]
}
