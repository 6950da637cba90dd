import test_tabs { css, open_tab }
import ./helpers { flushed, open_with }

with test_tabs

test "Undo in a tab that couldn't save leaves another tab's run in the log" {
  first = open_with(flushed([9, 9, 9]))
  first.set_storage_full(true)
  first.click("Ran Shower for 1 min 45 s")
  first.set_storage_full(false)
  second = open_tab("/")
  second.click("Ran Basin for 3 min 15 s")
  first.click("Undo last change")
  second.reload()
  expect second.texts(css(".stop.done b")) == ["Basin"]
}
