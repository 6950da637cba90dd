// Downloading and restoring a backup, and which ones are refused.
import json
import test_tabs { BrowserTab, css, open_tab }
import ./depot { sink, standings, stub, without_locked_shower }
import ./helpers {
  add_spur, carried, describe, flushed, open_on, open_with, restore, saved_log, today,
}
import ./mill_page { due_today }
import ./rules/fixtures
import ./rules/logbook { Logbook }
import ./rules/mill

with test_tabs

const damaged = "That file isn't a Quiet Taps backup, or it's damaged."
const repeated = "That backup is damaged: two of its pipes or outlets are called SHOWER."

test "a backup carries the whole log to another browser" {
  var book = flushed([9, 1, 1])
  book.mark_no_access(fixtures.shower, 20_870, "Locked")
  tab = open_with(book)
  tab.click("Settings")
  tab.click("Download backup")
  file = tab.downloads()[0]
  expect file.name == "quiet-taps-2027-03-01.json"

  phone = open_tab("/", browser: "phone")
  restore(phone, file.text())
  expect phone.is_visible("Restored Annex.")
  expect json.try_decode<Logbook>(phone.stored(:unsent, "logbook") else "") == book
}

test "a file that isn't a sound backup changes nothing" {
  text = each("", "\{}", `{"building": "X", "rooms": 4}`, `{"building": "X", "interval": 0}`)
  tab = open_with(flushed([1, 1, 1]))
  restore(tab, text)
  expect tab.is_visible(damaged)
  expect tab.is_disabled("Undo last change")
}

test "a backup is refused if a run isn't an outlet's, or its number may be another's" {
  set_time_limit(2m)
  tab = open_with(flushed([1, 1, 1]))
  restore(tab, fixtures.unsound_backups()[each(0..7)])
  expect tab.is_visible(damaged)
  expect tab.is_disabled("Undo last change")
}

test "a log that was restored from such a backup still opens, without its stray runs" {
  tab = open_on(fixtures.backup.replace(`[2,{"runs"`, `[1,{"runs"`))
  expect tab.texts(css("h1")) == ["Annex"] and not tab.is_visible(css(".trouble"))
  expect tab.texts(css(".water-age")) == ["7 days", "unknown", "7 days"]
  expect tab.texts(css(".marked li b")) == ["Sink"]
}

test "outlets can be ticked off after the last run number has been restored or saved" {
  set_time_limit(2m)
  text = depot.log.replace(`"next_run_id":4`, `"next_run_id":9223372036854775807`)
  tab = open_tab("/")
  if each(true, false) { restore(tab, text) } else { tab.store(:unsent, "logbook", text) }
  tab.click("Ran Shower for 1 min 30 s")
  tab.click("Ran Sink for 30 s")
  expect standings(tab) == ["Due Mon, Mar 8", "Due Mon, Mar 8"] and saved_log(tab).run_count() == 5
}

test "a backup with two outlets of one name is refused, but such a log still opens" {
  set_time_limit(2m)
  text = depot.log.replace("Sink", "SHOWER")
  tab = open_on(depot.log)
  restore(tab, text)
  expect tab.is_visible(repeated)
  expect tab.stored(:unsent, "logbook") == depot.log
  tab.store(:unsent, "logbook", text)
  tab.reload()
  expect tab.texts(css(".caption b")) == ["Shower", "SHOWER", "Stub"]
}

test "a backup is refused if it has too few numbers left for new pipes" {
  set_time_limit(2m)
  next = Int.max_value() - each(0, 1, 1_000_000)
  tab = open_on(depot.log)
  restore(tab, depot.log.replace(`"next_id":5`, "\"next_id\":{next}"))
  expect tab.is_visible(damaged)
}

test "a backup is refused for just the names that the pipework form refuses" {
  set_time_limit(2m)
  name = each("sink", " Sink ", "MAIN", "CAFE\u{301}", "Cafe", "Sink 2")
  log = depot.log.replace("Shower", "Café")
  tab = open_tab("/")
  tab.store(:unsent, "logbook", log)
  describe(tab, stub, "Name", name)
  is_taken = tab.is_visible("Something else has that name. Try adding its floor or room.")
  phone = open_tab("/", browser: "phone")
  restore(phone, log.replace("Stub", name))
  expect phone.is_visible("Restored Depot.") == not is_taken
  expect is_taken == (name is not "Cafe" | "Sink 2")
}

test "a removed outlet's name doesn't count against a backup" {
  set_time_limit(2m)
  first = without_locked_shower()
  describe(first, sink, "Name", "Shower")
  expect carried(first, :restored).is_visible("Restored Depot.")
}

// The backup has today's runs at the kitchen and then the shower.
fn restore_edited(good: Str, bad: Str) -> BrowserTab {
  var book = mill.due_on(today)
  for (id, seconds) in [(mill.kitchen, 330), (mill.shower, 90)] {
    book.log_run(id, today, seconds, "")
  }

  tab = open_tab("/")
  restore(tab, json.encode(book).replace(good, bad))
  tab
}

test "a backup is refused if it has a turn or a credit that can't have been given" {
  set_time_limit(2m)
  (good, bad) = each(
    (`"last_turn":6`, `"last_turn":5`),
    (`"last_turn":6`, `"last_turn":72057594037927936`),
    ("[6,25133,", "[6,28276,"),
    ("[6,25133,", "[6,-1,"),
  )
  expect restore_edited(good, bad).is_visible(damaged)
}

test "a restored run keeps no credit from a flush that was edited away" {
  tab = restore_edited(`"seconds":330`, `"seconds":33`)
  expect tab.is_visible("Restored Mill.")
    and mill_page.standings(tab)[..2] == [due_today, due_today]
}

test "a repeated name is reported after a run's wrong number, and before a wrong turn" {
  set_time_limit(2m)
  (good, bad, why) = each(
    (`"next_run_id":5`, `"next_run_id":4`, damaged),
    (`"last_turn":4`, "\"last_turn\":{(1 << 53) + 1}", repeated),
  )
  tab = open_tab("/")
  restore(tab, json.encode(mill.due_on(today)).replace("Sink", "SHOWER").replace(good, bad))
  expect tab.is_visible(why)
}

test "a backup's next pipe number can be as high as 2^53, and no higher" {
  set_time_limit(2m)
  tab = open_tab("/")
  text = json.encode(mill.due_on(today))
  restore(tab, text.replace(`"next_id":8`, "\"next_id\":{(1 << 53) + 1}"))
  expect tab.is_visible(damaged)
  tab.reload()
  restore(tab, text.replace(`"next_id":8`, "\"next_id\":{1 << 53}"))
  expect tab.is_visible("Restored Mill.")
  add_spur(tab)
  expect tab.is_visible("Added Spur.")
}
