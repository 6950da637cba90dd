import test_tabs { css }
import ../helpers { flushed, open_with, today }
import ../rules/fixtures { basin, shower, sink }
import ../rules/logbook { Logbook }

with test_tabs

const address = "/?screen=record"

// The shower was late once in January. The basin has been locked, and the sink was cut short.
fn troubled() -> Logbook {
  var book = flushed([50, 16, 9])
  for days_ago in [40, 33, 26, 19, 12, 5] { book.log_run(shower, today - days_ago, 100, "") }
  book.mark_inaccessible(basin, today - 10, "Locked")
  book.log_run(sink, today - 2, 30, "")
  book
}

test "the record lists each lapse, with what's known about it" {
  tab = open_with(troubled(), address: address)
  expect tab.texts(css("tbody td")).chunks(6).map(cells => cells.join("|")) == [
    "Sink|Feb 27, 2027|Not yet|2|1|1 run was too short",
    "Basin|Feb 20, 2027|Not yet|9|2|No access since Feb 19: Locked",
    "Shower|Jan 17, 2027|Jan 20, 2027|3|1|",
  ]
  expect tab.texts(css(".totals dd")) == ["4", "3", "9 days", "2"]
  expect tab.texts(css(".no-access li"))
    == ["Basin, last flushed on Feb 13. No access since Feb 19: Locked"]
}

test "a shorter period leaves out older lapses" {
  tab = open_with(troubled(), address: address)
  tab.type("Period", "Last 4 weeks")
  expect tab.texts(css("hgroup p"))
    == ["Annex · Feb 2, 2027 to Mar 1, 2027 · each outlet to be flushed every 7 days"]
  expect tab.texts(css(".totals dd")) == ["3", "2", "9 days", "2"]
  tab.type("Period", "The whole log")
  expect tab.has_text(css("hgroup p"), "Jan 10, 2027 to Mar 1, 2027")
}

test "catching up doesn't take a lapse off the record" {
  tab = open_with(flushed([9, 1, 1]))
  tab.click("Ran Shower for 1 min 45 s")
  tab.click("Record")
  expect tab.texts(css("tbody td")) == ["Shower", "Feb 27, 2027", "Mar 1, 2027", "2", "1", ""]
}

test "a clean record says so" {
  tab = open_with(flushed([7, 1, 1]), address: address)
  expect tab.is_visible("No interval was missed in this period.")
  expect tab.texts(css(".totals dd")) == ["0", "0", "0 days", "0"]
}

test "the printout has every line and room to sign, and no controls" {
  var book = flushed([1, 1, 1])
  for n in 1..=150 { book.log_run(shower, today - 1 - 8 * n, 100, "") }
  tab = open_with(book, address: address)
  tab.type("Period", "The whole log")
  expect tab.is_visible("Print") and not tab.is_visible("Signature")
  tab.set_printing(true)
  expect tab.is_visible("Signature") and not tab.is_visible("Print")
  expect tab.count(css("tbody tr"), showing: "Shower") == 150
}
