// Keeping and replacing a saved log that can't be read. A browser has room for
// about 5.2 million characters.
import json
import test_tabs { BrowserTab, css, open_tab }
import ./helpers { open_on, restore, start_mill_street, today }
import ./rules/fixtures
import ./rules/mill
import ./rules/network { Day }
import ./rules/tower

with test_tabs

const warning = "If there isn't room to keep the unreadable log too, it will be deleted."

fn cut_short(text: Str) -> Text { text[..text.size - 5] }

// What Settings offers to download.
fn unreadable_logs(tab: BrowserTab) -> List<Text> {
  before = tab.downloads().size
  tab.click("Settings")
  for label in tab.texts(css("dialog button", showing: "unreadable")) { tab.click(label) }
  tab.press("escape")
  tab.downloads()[before..].map(file => file.text())
}

test "a damaged log is reported, and isn't erased by the next change" {
  tab = open_on("\{broken")
  expect tab.has_text(css(".trouble"), "can't be read")
  tab.click(css(".stop:first-child .tick"))
  expect tab.stored(:unsent, "logbook.unread") == "\{broken"
}

// A real log that has lost its last character.
const damaged_annex: Text = fixtures.backup[..fixtures.backup.size - 1]

test "a log that can't be read isn't replaced without a yes" {
  set_time_limit(2m)
  tab = open_on(damaged_annex)
  start_mill_street(tab)
  expect tab.stored(:unsent, "logbook") == damaged_annex
  expect tab.has_text(css("dialog.confirm"), "This replaces the saved log that can't be read.")
  tab.click("Replace it")
  expect tab.is_visible("Started Mill Street.")
}

test "a log that can't be read can be downloaded, even after something else has been saved" {
  tab = open_on(damaged_annex)
  if each(false, true) {
    tab.click(css(".stop:first-child .tick"))
    tab.reload()
  }

  tab.click("Settings")
  tab.click("Download the unreadable log")
  expect tab.downloads()[0].text() == damaged_annex
  healthy = open_tab("/", browser: "phone")
  healthy.click("Settings")
  expect not healthy.is_visible("Download the unreadable log")
}

const large_runs = 54 * 545

// It has about 2.9 million characters, so there's no room for two.
fn large_log() -> Text {
  text = json.encode(tower.of(9, List.filled_by(545, i => Day(today - 545 + i))))
  expect 2_800_000 < text.size < 3_000_000
  text
}

test "a large log that can't be read gives way to its backup" {
  set_time_limit(5m)
  backup = large_log()
  tab = open_on(cut_short(backup))
  restore(tab, backup)
  question = tab.texts(css("dialog.confirm")).join("")
  tab.click("Replace it")
  expect tab.is_visible("Restored Tower.") and tab.count(css(".trouble")) == 0
  expect question.contains(warning)
  tab.reload()
  expect tab.texts(css("h1")) == ["Tower"] and helpers.saved_log(tab).run_count() == large_runs
}

test "it's kept through Cancel and a tick in the sample, and beside a new building" {
  set_time_limit(5m)
  backup = large_log()
  damaged = cut_short(backup)
  tab = open_on(damaged)
  expect tab.has_text(css(".trouble"), "can't be read, so this is the sample building.")
  restore(tab, backup)
  tab.click(css("dialog.confirm button", text: "Cancel"))
  tab.press("escape")
  tab.click(css(".stop:first-child .tick"))
  expect unreadable_logs(tab) == [damaged]
  tab.reload()
  expect unreadable_logs(tab) == [damaged]

  start_mill_street(tab)
  tab.click("Replace it")
  expect tab.is_visible("Started Mill Street.") and tab.count(css(".trouble")) == 0
  tab.visit("/")
  expect tab.texts(css("h1")) == ["Mill Street"] and unreadable_logs(tab) == [damaged]
}

test "a small one is kept beside its backup" {
  set_time_limit(2m)
  backup = json.encode(mill.due_on(today))
  tab = open_on(cut_short(backup))
  restore(tab, backup)
  tab.click("Replace it")
  tab.reload()
  expect tab.texts(css("h1")) == ["Mill"] and unreadable_logs(tab) == [cut_short(backup)]
}

// The mill's backup, with a name on one run that brings it to this size.
fn backup_of(size: Int) -> Text {
  text = json.encode(mill.due_on(today))
  (before, after) = text.cut_text(`"by":"`)
  "{before}\"by\":\"{"a".repeat(size - text.size)}{after else panic("it has runs")}"
}

const room = 100_000

// A log that can't be read is set aside by the first save that has room for it.
type Place = in_place | set_aside | beside_an_earlier_one

// Leaves the log only a little more than `room`. Returns the unreadable texts, newest first.
fn crowd(tab: BrowserTab, place: Place, size: Int) -> List<Text> {
  (damaged, earlier) = (cut_short(backup_of(size)), cut_short(backup_of(15_000)))
  tab.store(:unsent, "filler", "x".repeat(5_141_000))
  match place {
    :in_place => tab.store(:unsent, "logbook", damaged)
    :set_aside => {
      tab.store(:unsent, "logbook", fixtures.backup)
      tab.store(:unsent, "logbook.unread", damaged)
    }
    :beside_an_earlier_one => {
      tab.store(:unsent, "logbook", damaged)
      tab.store(:unsent, "logbook.unread", earlier)
    }
  }

  tab.reload()
  if place == :beside_an_earlier_one { [damaged, earlier] } else { [damaged] }
}

test "a replacement is saved if it fits alone, and unreadable text goes only to make room for it" {
  set_time_limit(5m)
  tab = open_tab("/")
  damaged = crowd(tab, each(Place.all), each(30_000, 70_000))
  backup = backup_of(each(10_000, 50_000, 99_000, 120_000))
  before = tab.stored(:unsent, "logbook")
  restore(tab, backup)
  question = tab.texts(css("dialog.confirm")).join("")
  tab.click("Replace it")

  fits = backup.size <= room
  expect tab.is_visible(css(".trouble")) == not fits
  tab.reload()
  expect tab.stored(:unsent, "logbook") == if fits { some(backup) } else { before }

  var kept = List<Text>()
  for text in damaged {
    if not fits or backup.size + kept.sum(it => it.size) + text.size <= room { kept.push(text) }
  }

  expect unreadable_logs(tab).sorted() == kept.sorted()
  expect question.contains(warning)
}

test "unreadable text stays if the browser won't save anything" {
  set_time_limit(2m)
  tab = open_tab("/")
  damaged = crowd(tab, each(Place.all), 70_000)
  tab.set_storage_full(true)
  restore(tab, backup_of(50_000))
  tab.click("Replace it")
  expect tab.has_text(css(".trouble"), "couldn't save")
  expect not tab.has_text(css(".trouble"), "this is the sample building")
  tab.reload()
  expect unreadable_logs(tab).sorted() == damaged.sorted()
}

test "a yes doesn't cover what another tab has saved since the question" {
  set_time_limit(3m)
  tab = open_tab("/")
  _ = crowd(tab, each(Place.in_place, Place.set_aside), 70_000)
  if each(false, true) {
    // After a failed save, a tab no longer hears of another's.
    tab.set_storage_full(true)
    tab.click(css(".stop:first-child .tick"))
    tab.set_storage_full(false)
  }

  restore(tab, backup_of(99_000))
  newer = each(backup_of(20_000), cut_short(backup_of(20_000)))
  tab.store(:unsent, "logbook", newer, is_heard: false)
  tab.click("Replace it")
  expect tab.stored(:unsent, "logbook") == newer
}

test "a replacement that took the unreadable log's room can be added to, and undone" {
  set_time_limit(2m)
  tab = open_tab("/")
  (place, building) = each((Place.in_place, "Harbor House"), (Place.set_aside, "Annex"))
  _ = crowd(tab, place, 70_000)
  restore(tab, backup_of(50_000))
  tab.click("Replace it")
  expect tab.is_visible("Restored Mill.")
  tab.click("Ran Yard for 45 s")
  expect helpers.saved_log(tab).run_count() == 5
  for _ in 0..2 { tab.click("Undo last change") }
  expect helpers.saved_log(tab).building == building and not tab.is_visible(css(".trouble"))
}
