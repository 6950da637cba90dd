// When a correction is refused, and how its form fits a phone. The building is the mill.
import json
import test_tabs { BrowserTab, css, open_blank_tab, open_tab }
import ../helpers { Way, carried, open_with, saved_log, today, type_fields }
import ../mill_page { open_correction, save_time, with_kitchen_run }
import ../rules/logbook { Logbook }
import ../rules/mill { kitchen, yard }

with test_tabs

const address = "/?screen=runs"

fn correcting_kitchen(book: Logbook) -> BrowserTab {
  tab = open_with(book, address: address)
  open_correction(tab, "Kitchen")
  tab
}

test "a time that couldn't be logged is refused with a reason, and Cancel changes nothing" {
  set_time_limit(2m)
  book = with_kitchen_run()
  tab = correcting_kitchen(book)
  for (whole_minutes, odd_seconds, why) in [
    ("", "", "Say how long it ran."),
    ("5", "60", "Seconds takes a whole number from 0 to 59."),
    ("0", "0", "Say how long it ran."),
    ("1440", "0", "Minutes takes a whole number from 0 to 1439."),
  ] {
    type_fields(tab, whole_minutes, odd_seconds)
    tab.click("Save")
    expect tab.texts(css(".problem")) == [why]
  }

  tab.click("Cancel")
  expect saved_log(tab) == book and tab.is_disabled("Undo last change")
  open_correction(tab, "Kitchen")
  expect tab.value("Minutes") == "5" and tab.count(css(".problem")) == 0
}

test "a run of a whole day, which only a tick or a backup can give, needs a new time" {
  tab = correcting_kitchen(with_kitchen_run(seconds: 86_400))
  tab.click("Save")
  expect tab.texts(css(".problem")) == ["Say how long it ran."]
  save_time(tab, 86_399)
  expect saved_log(tab).history(kitchen).runs[1].seconds == 86_399
}

test "a run that was too short when logged can't be corrected into a flush, even in two steps" {
  set_time_limit(2m)
  first = correcting_kitchen(with_kitchen_run(seconds: 260))
  save_time(first, 267)
  tab = carried(first, each(Way.all))
  before = saved_log(tab)
  expect before.history(kitchen).runs[1].seconds == 267
  open_correction(tab, "Kitchen")
  save_time(tab, 268)
  expect tab.texts(css(".problem")) == [
    "This run was too short when logged, so a correction can't make it a flush. If it really ran that long, delete it and log it again.",
  ]
  expect saved_log(tab) == before
}

const gone = "That run is no longer in the log, so nothing was corrected."
const changed = "That run has just been changed, so nothing was corrected. Check it and try again."

test "a run that's deleted in another tab doesn't come back" {
  tab = correcting_kitchen(with_kitchen_run())
  other = open_tab(address)
  other.click("Delete the run at Kitchen on Mar 1, 2027")
  before = saved_log(other)
  save_time(tab, 360)
  expect tab.is_visible(gone) and saved_log(tab) == before and before.run_count() == 4
}

test "of two tabs that correct one run, the second is told, and can try again" {
  tab = correcting_kitchen(with_kitchen_run())
  other = open_tab(address)
  open_correction(other, "Kitchen")
  other.type("Run by", "Sam")
  other.click("Save")
  before = saved_log(other)
  save_time(tab, 360)
  expect tab.is_visible(changed) and saved_log(tab) == before
  open_correction(tab, "Kitchen")
  save_time(tab, 360)
  run = saved_log(other).history(kitchen).runs[1]
  expect run.seconds == 360 and run.by == "Sam"
}

type Meanwhile = deleted | number_reused | outlet_removed | other_building

// The log that another tab has saved, and what the page says about it.
fn after(meanwhile: Meanwhile) -> (Logbook, Text) {
  var book = with_kitchen_run()
  match meanwhile {
    :deleted => (mill.due_on(today), gone)
    :number_reused => (with_kitchen_run(seconds: 400), changed)
    :outlet_removed => {
      book.remove_pipe(kitchen, today)
      (book, "That pipe or outlet has been removed.")
    }
    :other_building => {
      book.set_building("Depot", 7, today)
      (book, "The log has just changed, so nothing was done. Check it and try again.")
    }
  }
}

test "no other run is corrected in its place, whether or not this tab has heard of the change" {
  set_time_limit(2m)
  tab = correcting_kitchen(with_kitchen_run())
  (newer, why) = after(each(Meanwhile.all))
  tab.store(:unsent, "logbook", json.encode(newer), is_heard: each(true, false))
  save_time(tab, 360)
  expect tab.is_visible(why) and saved_log(tab) == newer
}

test "another tab's run doesn't stop a correction, and is kept" {
  var book = with_kitchen_run()
  tab = correcting_kitchen(book)
  book.log_run(yard, today, 45, "Ola")
  tab.store(:unsent, "logbook", json.encode(book), is_heard: each(true, false))
  save_time(tab, 360)
  expect saved_log(tab).history(kitchen).runs[1].seconds == 360
  expect saved_log(tab).history(yard) == book.history(yard)
}

fn is_easy_to_tap(tab: BrowserTab, target: Str, window_width: Int) -> Bool {
  box = tab.bounding_box(target)
  box.width >= 44.0
    and box.height >= 44.0
    and box.x >= 0.0
    and box.x + box.width <= F64(window_width)
}

test "the button and the form are easy to tap on a phone, either way up" {
  set_time_limit(2m)
  (width, height) = each((320, 640), (390, 844), (844, 390))
  tab = open_blank_tab()
  tab.add_touch_screen()
  tab.resize(width, height)
  tab.visit(address)
  button = "Correct the run at Executive shower on Feb 27, 2027"
  expect is_easy_to_tap(tab, button, width)
  expect not tab.bounding_box(button)
    .overlaps(tab.bounding_box(button.replace("Correct", "Delete")))
  tab.tap(button)
  for target in ["Minutes", "Seconds", css(".by input"), "Cancel", "Save"] {
    expect is_easy_to_tap(tab, target, width)
  }

  tab.tap("Save")
  expect tab.is_visible("Corrected a run at Executive shower.")
}
