// The logbook, which is saved in the browser. Until something is saved, it's the sample building.
// Every change to it goes through here, and can be undone.
import json
import storage
import extra/undo
import widgets/toasts
import ./calendar
import ./rules/history { Run }
import ./rules/logbook { Logbook }
import ./rules/measures { Seconds }
import ./rules/network { Day, Details, Id, Pipe, Refusal }
import ./rules/schedule { Interval }
import ./rules/status { Status }
import ./sample
import ./words

// Each step is a whole copy of the logbook, so only a few are kept.
const undo_steps = 20

const log_key = "logbook"
const unread_key = "logbook.unread"

// A change that can be undone. `name` completes the sentence "Took back …".
data UndoStep { before: Logbook, name: Text }

// This area outlasts a browser that crashes or is killed, as a phone's often is.
live slot = storage.slot(
  log_key,
  sample.building(calendar.today),
  area: :unsent,
  shows_notice: false,
  on.outside_change: forget_steps(),
)

live person_slot = storage.slot("person", "")
var steps = undo.History<UndoStep>.new(max_steps: undo_steps)

pub live book: Logbook = @slot.value
pub live interval = @book.schedule.on(calendar.today)
pub live has_save_failed = @slot.has_failed
pub live is_unreadable = @slot.is_unreadable
pub live can_undo = @steps.can_undo()

// Whether the sample is standing in, because nothing is saved or what's saved can't be read.
pub live is_default = @slot.found is none

// Who is doing the flushing. Their name goes on each run.
pub live person: Text = @person_slot.value

// A version that kept no `last_sizes` may have saved credit that had been taken away. If the log
// were mended as it's read, the slot would keep the old text too, and halve the room.
task mend_older_credit {
  if @book.taps().all(tap => tap.removed is none or tap.last_sizes is not none) { return }
  var mended = copy @book
  mended.recredit()
  if mended != @book { @slot.change(it => it.recredit()) }
}

// After a restore, a new building or an Undo, an id may belong to something else. So whatever holds
// on to an id also checks that this is still the same.
pub fn full_name(id: Id) -> Text? { full_name_in(@book, id) }

fn full_name_in(log: Logbook, id: Id) -> Text? {
  details = (try log.network.pipes.get(id)).details
  kind = if details.outlet is none { " (pipe)" } else { "" }
  "{details.name}{kind} in {log.building}"
}

// What's saved, whether or not it can be read.
pub fn saved_text() -> Text? { Storage.get(:unsent, log_key) }

// The texts of saved logs that couldn't be read, starting with any that's still in the log's place.
pub fn unreadable_texts() -> List<Text> {
  var texts = Set<Text>()
  if unreadable_in_place() is some(text) { texts.add(text) }
  for (key, text) in set_aside() {
    if key.starts_with(unread_key) { texts.add(text) }
  }

  texts.keys()
}

// After a failed save, the slot doesn't hear that another tab has saved a sound log.
fn unreadable_in_place() -> Text? {
  if not @is_unreadable { return none }
  text = try saved_text()
  if json.try_decode<Logbook>(text) is none { text } else { none }
}

// The keys and texts that the slot has copied aside, before saving over something that it couldn't
// read, or not all of.
fn set_aside() -> List<(Text, Text)> {
  Storage.keys(:unsent)
    .filter(key => key.starts_with("{log_key}."))
    .filter_map(key => (key, try Storage.get(:unsent, key)))
}

pub fn set_person(name: Str) { @person_slot.set(name) }

pub fn log_run(outlet: Status, day: Day, seconds: Seconds) {
  by = @person.trim()
  run = "{words.duration(seconds)} at {outlet.name}"
  change_and_say("the run of {run}", it => {
    is_flush = it.log_run(outlet.id, day, seconds, by)
    warning = if is_flush { "" } else { " That's too short to reset its due date." }
    "Logged {run}.{warning}"
  })
}

pub fn tick(outlet: Status, seconds: Seconds) {
  (today, by) = (calendar.refresh(), @person.trim())
  run = "{words.duration(seconds)} at {outlet.name}"
  change("Logged {run}.", "the run of {run}", it => it.tick(outlet.id, today, seconds, by))
}

// A run as it stood when someone chose to correct it, with its outlet's names.
pub data SeenRun { outlet: Id, name: Text, full_name: Text?, run: Run }

pub fn correct_run(seen: SeenRun, seconds: Seconds, by: Str) {
  change_and_count("Corrected a run at {seen.name}.", "correcting a run at {seen.name}", it => {
    if full_name_in(it, seen.outlet) is some(now) and now != seen.full_name { fail OutOfDate {} }
    it.correct_run(seen.outlet, seen.run, seconds, by)
  })
}

pub fn delete_run(outlet: Id, run: Int, name: Str) {
  change_and_count(
    "Deleted a run at {name}.",
    "deleting a run at {name}",
    it => it.delete_run(outlet, run),
    noun: "other flush",
  )
}

pub fn mark_inaccessible(outlet: Status, reason: Str) {
  today = calendar.refresh()
  change(
    "{outlet.name} is marked as inaccessible.",
    "the mark at {outlet.name} (no access)",
    it => it.mark_inaccessible(outlet.id, today, reason),
  )
}

pub fn mark_accessible(outlet: Status) {
  today = calendar.refresh()
  change(
    "{outlet.name} is open again.",
    "opening {outlet.name} again, so it's marked as inaccessible",
    it => it.mark_accessible(outlet.id, today),
  )
}

// Returns the new pipe's id.
pub fn add_pipe(parent: Id?, details: Details) -> Id? {
  name = details.name
  if not change("Added {name}.", "adding {name}", it => { _ = it.add_pipe(parent, details) }) {
    return none
  }

  @book.network.pipes.keys().max()
}

pub fn describe_pipe(id: Id, details: Details) {
  change_and_count(
    "Saved {details.name}.",
    "the changes to {details.name}",
    it => it.describe_pipe(id, details),
  )
}

pub fn move_pipe(pipe: Pipe, parent: Id?, before: Id?) {
  name = pipe.details.name
  change_and_count("Moved {name}.", "moving {name}", it => it.move_pipe(pipe.id, parent, before))
}

pub fn set_building(name: Str, days: Interval) {
  today = calendar.refresh()
  change("Saved the settings.", "the change of settings", it => it.set_building(name, days, today))
}

// These two follow a question about what will be lost. The answer only holds for `seen`, which is
// the log that the question described, so they return false if it has changed since.
pub fn remove_pipe(pipe: Pipe, seen: Logbook) -> Bool {
  today = calendar.refresh()
  change("Removed {pipe.details.name}.", "removing {pipe.details.name}", it => {
    if it != seen { fail OutOfDate {} }
    it.remove_pipe(pipe.id, today)
  })
}

// `warned_of` has the unreadable texts that the question said might be deleted.
pub fn replace_book(other: Logbook, seen: Logbook, warned_of: [Text], summary: Str) -> Bool {
  @slot.read_again()
  is_as_warned = unreadable_texts() == warned_of
  is_replaced = change(summary, "replacing {seen.building} with {other.building}", it => {
    if it != seen or not is_as_warned { fail OutOfDate {} }
    it = other
  })

  if is_replaced and @has_save_failed and not warned_of.is_empty() { save_ahead_of(warned_of) }
  is_replaced
}

// Saves the log first, and then those of the unreadable texts that there's still room for. If the
// log can't be saved even by itself, they all stay as they were.
fn save_ahead_of(unreadable: [Text]) {
  copies = set_aside()

  // A browser that refuses these now wouldn't take them back.
  if not copies.all(((key, text)) => Storage.set(:unsent, key, text)) { return }
  for (key, _) in copies { _ = Storage.set(:unsent, key, none) }
  if not save_again() {
    for (key, text) in copies { _ = Storage.set(:unsent, key, text) }
    return
  }

  var kept = 0
  for text in unreadable {
    key = if kept == 0 { Text(unread_key) } else { "{unread_key}.{kept + 1}" }
    if Storage.set(:unsent, key, text) { kept += 1 }
  }
}

fn save_again() -> Bool {
  if unreadable_in_place() is none {
    @slot.change(_ => {})
    return not @has_save_failed
  }

  // The slot won't save over unreadable text unless there's room for a second copy of it.
  log = copy @book
  if not Storage.set(:unsent, log_key, json.encode(log)) { return false }
  @slot.set(log)
  true
}

type OutOfDate {}

OutOfDate is Shown {
  fn text(self) -> LogLine {
    "The log has just changed, so nothing was done. Check it and try again."
  }
}

// Returns false, and says why, if the change is refused. That can happen when another tab has
// changed the log.
fn change(
  summary: Str,
  name: Str,
  make_change: pure fn(edit Logbook) fails Refusal | OutOfDate,
) -> ignorable Bool {
  change_and_say(name, it => {
    make_change(edit it)
    summary
  })
}

// This also says how many flushes the change has undone.
fn change_and_count(
  summary: Str,
  name: Str,
  make_change: pure fn(edit Logbook) fails Refusal | OutOfDate,
  noun: Str = "flush",
) {
  change_and_say(name, it => {
    before = copy it
    make_change(edit it)
    match it.flushes_lost_since(before) {
      0 => summary
      1 => "{summary} 1 {noun} no longer counts."
      lost => "{summary} {lost.with_commas()} {noun}es no longer count."
    }
  })
}

// `make_change` returns what to tell the person.
fn change_and_say(
  name: Str,
  make_change: pure fn(edit Logbook) -> Text fails Refusal | OutOfDate,
) -> ignorable Bool {
  (before, summary) = @slot.change(it => {
    earlier = copy it
    (earlier, make_change(edit it))
  }) catch refusal {
    toasts.show("{refusal}", kind: :error)
    return false
  }

  @steps.record(UndoStep { before, name })
  offer_undo(summary)
  true
}

// Only the latest change has a toast, so its button can't take back a different one.
action offer_undo(summary: Text) {
  restart if running

  if await toasts.show_with_button(summary, "Undo", duration: 6s) { take_back() }
}

pub fn undo_last() {
  offer_undo.stop()
  take_back()
}

fn take_back() {
  @slot.read_again()
  var step = UndoStep { before: @slot.value, name: "" }
  if not @steps.undo(edit step) { return }

  // After a failed save, this tab doesn't hear of other tabs' saves. `set` would erase them.
  @slot.change(it => it = copy step.before)
  toasts.show("Took back {step.name}.")
}

// Going back past another tab's change would erase it.
fn forget_steps() {
  offer_undo.stop()
  @steps.clear()
}
