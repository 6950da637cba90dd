// Replacing a saved log that can't be read. A browser has room for about 5.2 million characters.
import json
import test_tabs { BrowserTab, css, open_tab }
import ./helpers { today }
import ./rules/mill
import ./rules/network { Day }
import ./rules/tower

with test_tabs

const warning = "If there isn't room to keep the unreadable log too, it will be deleted."

fn cut_short(text: Str) -> Text { text[..text.size - 5] }

fn open_on(text: Str) -> BrowserTab {
  tab = open_tab("/")
  tab.store(:unsent, "logbook", text)
  tab.reload()
  tab
}

fn ask_to_restore(tab: BrowserTab, backup: Str) {
  tab.add_file("backup.json", "application/json", backup.bytes)
  tab.click("Settings")
  tab.type(css("input[type=file]"), "backup.json")
}

// What Settings offers to download.
fn unreadable_logs(tab: BrowserTab) -> List<Text> {
  before = tab.downloads().size
  tab.click("Settings")
  for label in tab.texts(css("dialog button", showing: "unreadable")) { tab.click(label) }
  tab.press("escape")
  tab.downloads()[before..].map(file => file.text())
}

const large_runs = 54 * 545

// It has about 2.9 million characters, so there's no room for two.
fn large_log() -> Text {
  text = json.encode(tower.of(9, List.filled_by(545, i => Day(today - 545 + i))))
  expect 2_800_000 < text.size < 3_000_000
  text
}

test "a large log that can't be read gives way to its backup" {
  set_time_limit(5m)
  backup = large_log()
  tab = open_on(cut_short(backup))
  ask_to_restore(tab, backup)
  question = tab.texts(css("dialog.confirm")).join("")
  tab.click("Replace it")
  expect tab.is_visible("Restored Tower.") and tab.count(css(".trouble")) == 0
  expect question.contains(warning)
  tab.reload()
  expect tab.texts(css("h1")) == ["Tower"] and helpers.saved_log(tab).run_count() == large_runs
}

test "it's kept through Cancel and a tick in the sample, and beside a new building" {
  set_time_limit(5m)
  backup = large_log()
  damaged = cut_short(backup)
  tab = open_on(damaged)
  ask_to_restore(tab, backup)
  tab.click(css("dialog.confirm button", text: "Cancel"))
  tab.press("escape")
  tab.click(css(".stop:first-child .tick"))
  expect unreadable_logs(tab) == [damaged]
  tab.reload()
  expect unreadable_logs(tab) == [damaged]

  tab.click("Settings")
  tab.click("Start a new building")
  tab.type("Building", "Mill Street")
  tab.click("Start")
  tab.click("Replace it")
  expect tab.is_visible("Started Mill Street.") and tab.count(css(".trouble")) == 0
  tab.visit("/")
  expect tab.texts(css("h1")) == ["Mill Street"] and unreadable_logs(tab) == [damaged]
}

test "a small one is kept beside its backup" {
  set_time_limit(2m)
  backup = json.encode(mill.due_on(today))
  tab = open_on(cut_short(backup))
  ask_to_restore(tab, backup)
  tab.click("Replace it")
  tab.reload()
  expect tab.texts(css("h1")) == ["Mill"] and unreadable_logs(tab) == [cut_short(backup)]
}
