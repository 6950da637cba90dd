import test_tabs { css, open_tab, wait }
import ../helpers { colors, flushed, open_with, today }
import ../rules/fixtures { basin, shower, wing }

with test_tabs

test "the round lists what's due, with running times and their totals" {
  tab = open_with(flushed([9, 5, 4]))
  expect tab.texts(css(".stop")) == [
    "Shower 2 days overdue 1 min 45 s",
    "Basin Due Wed, Mar 3 Waits for Shower, or else takes 3 min 15 s. 45 s",
  ]
  expect tab.texts(css(".summary")) == ["2 outlets to run · 2 min 30 s · 12.8 L"]
  expect tab.texts(css(".headline")) == ["1 of 3 outlets overdue: Shower"]
}

test "ticking off a stop refreshes its path, and the last one ends the round" {
  tab = open_with(flushed([9, 5, 4]))
  tab.click("Ran Shower for 1 min 45 s")
  expect tab.texts(css(".stop")) == ["Shower Flushed today", "Basin Due Wed, Mar 3 45 s"]
  expect [shower, wing, basin].map(id => colors(tab, id))
    == [["fresh"], ["fresh"], ["nearly_stale"]]
  expect tab.texts(css(".headline")) == ["No outlet is overdue."]

  tab.click("Ran Basin for 45 s")
  tab.reload()
  expect tab.is_visible("2 outlets flushed today.")
  expect tab.is_visible("Next round: Thu, Mar 4")
  expect tab.texts(css(".stop b")) == ["Sink"]
}

test "a double click logs one run" {
  tab = open_with(flushed([9, 9, 9]))
  tab.double_click("Ran Shower for 1 min 45 s")
  expect tab.attribute(css("progress"), "value") == "1"
    and tab.attribute(css("progress"), "max") == "3"
  tab.click("Undo")
  expect tab.count(css(".stop.done")) == 0 and tab.is_disabled("Undo last change")
}

test "a short run is pointed out, and its outlet stays on the round" {
  var book = flushed([9, 1, 1])
  book.log_run(shower, today, 78, "")
  expect open_with(book).texts(css(".stop"))
    == ["Shower 2 days overdue 1 min 18 s today was too short. 1 min 45 s"]
}

test "an open page moves on at midnight" {
  tab = open_with(flushed([7, 1, 1]))
  expect tab.texts(css(".stop .standing")) == ["Due today"]
  wait(24h)
  expect tab.texts(css(".stop .standing")) == ["1 day overdue"]
}

test "two tabs share a round, and neither can undo past the other's work" {
  first = open_with(flushed([9, 9, 9]))
  second = open_tab("/")
  first.click("Ran Shower for 1 min 45 s")
  second.click("Ran Sink for 45 s")
  expect first.texts(css(".stop.done b")) == ["Shower", "Sink"]
  expect first.is_disabled("Undo last change") and not first.is_visible(css(".toast"))
  second.click("Undo last change")
  expect first.texts(css(".stop.done b")) == ["Shower"]
}

test "a waiting stop's longer time stays on one line, however wide the window is" {
  set_time_limit(2m)
  tab = open_tab("/")
  for width in 320..480 by 10 {
    tab.resize(width, 740)
    expect tab.bounding_boxes(css(".longer")).map(box => box.height < 20.0)
      == [true, true, true, true]
  }
}
