import test_tabs { css, role }
import ../helpers { flushed, open_with, run_rows, standing, today }
import ../rules/fixtures { shower, small_logbook }

with test_tabs

const address = "/?screen=runs"

test "runs are listed newest first, with what each drew and needed" {
  var book = flushed([9, 3, 5])
  book.log_run(shower, today - 4, 40, "Sam")
  expect run_rows(open_with(book, address: address)) == [
    "Feb 26, 2027|Basin|3 min 20 s|10.0 L|7.9 L|0.00 L|Flushed|Ines",
    "Feb 25, 2027|Shower|40 s|4.0 L|7.9 L|0.00 L|Too short|Sam",
    "Feb 24, 2027|Sink|3 min 20 s|20.0 L|6.3 L|0.00 L|Flushed|Ines",
    "Feb 20, 2027|Shower|3 min 20 s|20.0 L|7.9 L|0.00 L|Flushed|Ines",
  ]
}

test "a run is logged from here, under the name that was given on the round" {
  set_time_limit(2m)
  tab = open_with(small_logbook(added: today))
  tab.type("Flushed by", " Ola ")
  tab.click("Runs")
  expect tab.is_visible("No runs have been logged yet.")
  tab.click("Log a run")
  tab.click(role(:menuitem, "Sink"))
  tab.type("Minutes", "2")
  tab.click("Log run")
  expect run_rows(tab) == ["Mar 1, 2027|Sink|2 min|12.0 L|6.3 L|0.00 L|Flushed|Ola"]
}

test "deleting a run, even by a double click, takes back just that flush" {
  var book = flushed([9, 3, 5])
  book.log_run(shower, today, 100, "")
  tab = open_with(book, address: address)
  tab.double_click("Delete the run at Shower on Mar 1, 2027")
  expect run_rows(tab).size == 3
  tab.click("Round")
  expect standing(tab, shower) == "2 days overdue"
}

test "the export has the runs that match, and no cell that a spreadsheet would run" {
  var book = flushed([9, 3, 5])
  book.log_run(shower, today, 40, "=1+1")
  tab = open_with(book, address: address)
  tab.type(css("input[type=search]"), "shower")
  tab.click("Export CSV")
  expect tab.downloads()[0].text().lines()[1..] == [
    `"2027-03-01","Shower","40","4000","7855","Too short","'=1+1","0"`,
    "2027-02-20,Shower,200,20000,7855,Flushed,Ines,0",
  ]
}
