import test_tabs { css, open_tab }
import ../helpers { flushed, open_with, standing, start_mill_street }
import ../rules/fixtures { shower }

with test_tabs

test "someone leaves the sample, and starts their own building" {
  tab = open_tab("/")
  tab.click("Start your own")
  expect tab.is_disabled("Start")
  tab.type("Building", "Mill Street")
  tab.click("Start")
  expect tab.is_visible("Add pipe") and not tab.is_visible("Start your own")
  tab.click("Round")
  tab.reload()
  expect tab.texts(css("h1")) == ["Mill Street"] and tab.is_visible("Describe the pipework")
}

test "a new building has the interval that was given for it" {
  tab = open_tab("/")
  tab.click("Start your own")
  tab.type("Building", "Mill Street")
  tab.type("Days between flushes", "3")
  tab.click("Start")
  tab.click("Settings")
  expect tab.value("Days between flushes") == "3"
}

test "a real log isn't replaced without a yes" {
  tab = open_with(flushed([1, 1, 1]))
  start_mill_street(tab)
  expect tab.has_text(css("dialog.confirm"), "This replaces Annex and its 3 runs.")
  tab.press("escape")
  tab.reload()
  expect tab.texts(css("h1")) == ["Annex"]
}

test "nor is a sample that someone has been logging in" {
  tab = open_tab("/")
  tab.click(css(".stop:first-child .tick"))
  tab.click("Start your own")
  tab.type("Building", "Mill Street")
  tab.click("Start")
  tab.click("Replace it")
  expect tab.is_visible("Started Mill Street.")
}

test "a renamed sample is still called one, and its printed record says that it's made up" {
  set_time_limit(2m)
  tab = open_tab("/")
  tab.click("Settings")
  tab.type("Building", "Mill Street")
  tab.click("Save")
  tab.reload()
  expect tab.texts(css("h1")) == ["Mill Street"]
  expect tab.is_visible("This is a sample building, so try anything you like.")
  tab.click("Record")
  tab.set_printing(true)
  expect tab.is_visible(made_up)
  expect not open_with(flushed([1, 1, 1]), address: "/?screen=record").is_visible(made_up)
}

const made_up = "This is a sample building. Its runs are made up, and this isn't a real record."

test "a shorter interval brings due dates forward, and one of no days is refused" {
  tab = open_with(flushed([5, 1, 1]))
  tab.click("Settings")
  for days in ["0", "", "3"] {
    expect standing(tab, shower) == "Due Wed, Mar 3"
    tab.type("Days between flushes", days)
    tab.click("Save")
  }

  expect standing(tab, shower) == "Due today"
}

test "the page says when it can't save" {
  tab = open_with(flushed([9, 9, 9]))
  tab.set_storage_full(true)
  tab.click("Ran Shower for 1 min 45 s")
  expect tab.has_text(css(".trouble"), "couldn't save")
  tab.click("Download a backup")
  expect json.decode<Logbook>(tab.downloads()[0].body).run_count() == 4
}
