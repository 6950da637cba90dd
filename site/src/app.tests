import test_tabs { css, open_tab }
import ./helpers { open_with, today }
import ./rules/fixtures
import ./rules/network { Day }
import ./rules/tower

with test_tabs

test "a first visit shows the sample building, with a round to do" {
  tab = open_tab("/")
  expect tab.count(css(".fitting")) == 11
  expect tab.texts(css(".headline"))
    == ["3 of 11 outlets overdue: First aid room, Boardroom pantry, Executive shower"]
  expect tab.count(css(".stop")) == 5
}

test "Back returns to the screen before, and an unknown screen is the round" {
  set_time_limit(2m)
  tab = open_tab("/?screen=nothing")
  tab.click("Record")
  expect tab.title() == "Missed intervals · Quiet Taps"
  tab.back()
  expect tab.is_visible("Today's round")
}

test "every screen fits a phone, and so does the whole map" {
  set_time_limit(2m)
  tab = open_tab("/")
  tab.resize(360, 740)
  expect not tab.overflows_horizontally(css(".map-frame"))
  for screen in Screen.all {
    tab.click(screen.label)
    expect not tab.overflows_horizontally(css("html"))
  }
}

test "the round prints as a dated checklist, with the locked outlet on it" {
  tab = open_tab("/")
  expect tab.is_visible(css(".map")) and not tab.is_visible("Mar 1, 2027")
  tab.set_printing(true)
  expect tab.is_visible("Mar 1, 2027") and not tab.is_visible(css(".map"))
  expect tab.texts(css(".stop .time")) == ["6 min", "1 min 30 s", "15 s", "1 min 30 s", "15 s"]
  expect tab.texts(css(".summary")) == ["5 outlets to run · 9 min 30 s · 57.5 L"]
  expect tab.texts(css(".wait")) == [
    "Waits for Floor 2 washroom, or else takes 4 min 15 s.",
    "Waits for Floor 3 tea point, or else takes 6 min 45 s.",
    "Waits for Floor 3 tea point, or else takes 4 min 45 s.",
    "Waits for Boardroom pantry, or else takes 4 min 15 s.",
  ]
  expect tab.texts(css(".marked li b")) == ["First aid room"]
}

test "random use never breaks the page" {
  set_time_limit(5m)
  tab = open_tab("/?screen={each("round", "runs", "pipework", "record")}")
  tab.run_random_steps(40)
}

test "a tower with 15,600 runs is planned, ticked off, corrected and recorded" {
  set_time_limit(5m)

  // Each basin has been flushed weekly for two years, and is now due.
  weeks = List.filled_by(104, week => Day(today - 7 * (104 - week)))
  tab = open_with(tower.of(10, weeks, basins: 15))
  first = tower.basin_name(1, 1)
  expect tab.count(css(".stop")) == 150
  tab.click(css(".stop:first-child .tick"))
  expect tab.texts(css(".stop.done b")) == [first]
  tab.type("Days from today", "1")
  expect tab.count(css(".map .overdue")) == 149
  tab.click("Runs")
  tab.click("Correct the run at {first} on Mar 1, 2027")
  tab.type("Minutes", "9")
  tab.click("Save")
  expect tab.is_visible("Corrected a run at {first}.")
  tab.click("Record")
  expect tab.texts(css(".totals dd")) == ["0", "0", "0 days", "0"]
}

test "the headline names the first five of many overdue outlets" {
  var book = fixtures.small_logbook()
  for n in 1..=4 {
    _ = book.add_pipe(none, fixtures.outlet("Tap {n}", 1.0, :hose, 9.0))
  }

  expect open_with(book).texts(css(".headline"))
    == ["7 of 7 outlets overdue: Shower, Basin, Sink, Tap 1, Tap 2 and 2 more"]
}
