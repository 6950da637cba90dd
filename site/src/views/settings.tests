import test_tabs { BrowserTab, css, open_tab }
import ../helpers { flushed, open_on, open_with, standing, start_mill_street }
import ../rules/fixtures { backup, shower, unsound_backups }

with test_tabs

test "someone leaves the sample, and starts their own building" {
  tab = open_tab("/")
  tab.click("Start your own")
  expect tab.is_disabled("Start")
  tab.type("Building", "Mill Street")
  tab.click("Start")
  expect tab.is_visible("Add pipe") and not tab.is_visible("Start your own")
  tab.click("Round")
  tab.reload()
  expect tab.texts(css("h1")) == ["Mill Street"] and tab.is_visible("Describe the pipework")
}

test "a new building has the interval that was given for it" {
  tab = open_tab("/")
  tab.click("Start your own")
  tab.type("Building", "Mill Street")
  tab.type("Days between flushes", "3")
  tab.click("Start")
  tab.click("Settings")
  expect tab.value("Days between flushes") == "3"
}

test "a real log isn't replaced without a yes" {
  tab = open_with(flushed([1, 1, 1]))
  start_mill_street(tab)
  expect tab.has_text(css("dialog.confirm"), "This replaces Annex and its 3 runs.")
  tab.press("escape")
  tab.reload()
  expect tab.texts(css("h1")) == ["Annex"]
}

test "nor is a sample that someone has been logging in" {
  tab = open_tab("/")
  tab.click(css(".stop:first-child .tick"))
  tab.click("Start your own")
  tab.type("Building", "Mill Street")
  tab.click("Start")
  tab.click("Replace it")
  expect tab.is_visible("Started Mill Street.")
}

test "a renamed sample is still called one, and its printed record says that it's made up" {
  set_time_limit(2m)
  tab = open_tab("/")
  tab.click("Settings")
  tab.type("Building", "Mill Street")
  tab.click("Save")
  tab.reload()
  expect tab.texts(css("h1")) == ["Mill Street"]
  expect tab.is_visible("This is a sample building, so try anything you like.")
  tab.click("Record")
  tab.set_printing(true)
  expect tab.is_visible(made_up)
  expect not open_with(flushed([1, 1, 1]), address: "/?screen=record").is_visible(made_up)
}

const made_up = "This is a sample building. Its runs are made up, and this isn't a real record."

test "a shorter interval brings due dates forward, and one of no days is refused" {
  tab = open_with(flushed([5, 1, 1]))
  tab.click("Settings")
  for days in ["0", "", "3"] {
    expect standing(tab, shower) == "Due Wed, Mar 3"
    tab.type("Days between flushes", days)
    tab.click("Save")
  }

  expect standing(tab, shower) == "Due today"
}

test "a backup carries the whole log to another browser" {
  var book = flushed([9, 1, 1])
  book.mark_inaccessible(shower, 20_870, "Locked")
  tab = open_with(book)
  tab.click("Settings")
  tab.click("Download backup")
  file = tab.downloads()[0]
  expect file.name == "quiet-taps-2027-03-01.json"

  phone = open_tab("/", browser: "phone")
  helpers.restore(phone, file.text())
  expect phone.is_visible("Restored Annex.")
  expect json.try_decode<Logbook>(phone.stored(:unsent, "logbook") else "") == book
}

test "a file that isn't a sound backup changes nothing" {
  text = each("", "\{}", `{"building": "X", "rooms": 4}`, `{"building": "X", "interval": 0}`)
  tab = open_with(flushed([1, 1, 1]))
  helpers.restore(tab, text)
  expect tab.is_visible("That file isn't a Quiet Taps backup, or it's damaged.")
  expect tab.is_disabled("Undo last change")
}

test "a backup is refused if a run isn't an outlet's, or its number may be another's" {
  set_time_limit(2m)
  tab = open_with(flushed([1, 1, 1]))
  helpers.restore(tab, unsound_backups()[each(0..7)])
  expect tab.is_visible("That file isn't a Quiet Taps backup, or it's damaged.")
  expect tab.is_disabled("Undo last change")
}

test "a log that was restored from such a backup still opens, without its stray runs" {
  tab = open_on(backup.replace(`[2,{"runs"`, `[1,{"runs"`))
  expect tab.texts(css("h1")) == ["Annex"] and not tab.is_visible(css(".trouble"))
  expect tab.texts(css(".water-age")) == ["7 days", "unknown", "7 days"]
  expect tab.texts(css(".blocked li b")) == ["Sink"]
}

test "the page says when it can't save" {
  tab = open_with(flushed([9, 9, 9]))
  tab.set_storage_full(true)
  tab.click("Ran Shower for 1 min 45 s")
  expect tab.has_text(css(".trouble"), "couldn't save")
  tab.click("Download a backup")
  expect json.decode<Logbook>(tab.downloads()[0].body).run_count() == 4
}

test "a damaged log is reported, and isn't erased by the next change" {
  tab = open_on("\{broken")
  expect tab.has_text(css(".trouble"), "can't be read")
  tab.click(css(".stop:first-child .tick"))
  expect tab.stored(:unsent, "logbook.unread") == "\{broken"
}

// A real log that has lost its last character.
const damaged: Text = backup[..backup.size - 1]

test "a log that can't be read isn't replaced without a yes" {
  set_time_limit(2m)
  tab = open_on(damaged)
  start_mill_street(tab)
  expect tab.stored(:unsent, "logbook") == damaged
  expect tab.has_text(css("dialog.confirm"), "This replaces the saved log that can't be read.")
  tab.click("Replace it")
  expect tab.is_visible("Started Mill Street.")
}

test "a log that can't be read can be downloaded, even after something else has been saved" {
  tab = open_on(damaged)
  if each(false, true) {
    tab.click(css(".stop:first-child .tick"))
    tab.reload()
  }

  tab.click("Settings")
  tab.click("Download the unreadable log")
  expect tab.downloads()[0].text() == damaged
  healthy = open_tab("/", browser: "phone")
  healthy.click("Settings")
  expect not healthy.is_visible("Download the unreadable log")
}
