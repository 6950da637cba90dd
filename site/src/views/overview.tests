import test_tabs { css }
import ../helpers { colors, flushed, open_with, standing, today }
import ../rules/fixtures { basin, shower, sink }

with test_tabs

test "the slider shows the water and the marks of an earlier day" {
  var book = flushed([12, 12, 1])
  book.mark_no_access(basin, today - 11, "Painting")
  book.lift_mark(basin, today - 5)
  book.mark_no_access(shower, today - 2, "Locked")
  tab = open_with(book)
  tab.type("Days from today", "-10")
  expect tab.texts(css(".map-heading h2")) == ["Water age on Feb 19"]
  expect [shower, sink].map(id => colors(tab, id)) == [["fresh"], ["unknown"]]
  expect [shower, basin].map(id => standing(tab, id)) == ["Due Wed, Feb 24", "Overdue, no access"]

  tab.click("Back to today")
  expect [shower, basin].map(id => standing(tab, id)) == ["Overdue, no access", "5 days overdue"]
}

test "looking ahead changes only the map, which returns to today when a run is logged" {
  tab = open_with(flushed([7, 1, 1]))
  tab.type("Days from today", "8")
  expect tab.texts(css(".map-heading h2")) == ["Water age on Mar 9, if nothing is run"]
  expect [shower, sink].map(id => colors(tab, id)) == [["very_stale"], ["stale"]]
  expect tab.texts(css(".headline")) == ["No outlet is overdue."]

  tab.click("Ran Shower for 1 min 45 s")
  expect tab.texts(css(".map-heading h2")) == ["Water age today"]
  expect standing(tab, shower) == "Due Mon, Mar 8"
}

test "the map doesn't stay faded after the row that was pointed at has gone" {
  var book = flushed([1, 1, 1])
  book.mark_no_access(shower, today, "Locked")
  tab = open_with(book)
  tab.hover("Shower is open again")
  expect tab.count(css(".faded")) == 3
  tab.click("Shower is open again")
  expect tab.count(css(".faded")) == 0
}
