// The logbook, which is saved in the browser. Until something is saved, it's the sample building.
// Every change that a person makes to it goes through here, and can be undone.
import json
import storage
import extra/undo
import widgets/toasts
import ./calendar
import ./rules/history { Run }
import ./rules/logbook { Logbook }
import ./rules/measures { Seconds }
import ./rules/network { Day, Details, Id, Pipe, Refusal }
import ./rules/schedule { Interval }
import ./rules/status { Status }
import ./sample
import ./words

part rescue
part upgrade

// Each step is a whole copy of the logbook, so only a few are kept.
const undo_steps = 20

const log_key = "logbook"

// A change that can be undone. `name` completes the sentence "Took back …".
data UndoStep { before: Logbook, name: Text }

// This area outlasts a browser that crashes or is killed, as a phone's often is.
live slot = storage.slot(
  log_key,
  sample.building(calendar.today),
  area: :unsent,
  shows_notice: false,
  on.outside_change: forget_steps(),
)

live person_slot = storage.slot("person", "")
var steps = undo.History<UndoStep>.new(max_steps: undo_steps)

pub live book: Logbook = @slot.value
pub live interval = @book.schedule.on(calendar.today)
pub live has_save_failed = @slot.has_failed
pub live is_unreadable = @slot.is_unreadable
pub live can_undo = @steps.can_undo()

// Whether the sample is standing in, because nothing is saved or what's saved can't be read.
pub live is_default = @slot.found is none

// Who is doing the flushing. Their name goes on each run.
pub live person: Text = @person_slot.value

// After a restore, a new building or an Undo, an id may belong to something else. So whatever holds
// on to an id also checks that this is still the same.
pub fn full_name(id: Id) -> Text? { full_name_in(@book, id) }

fn full_name_in(log: Logbook, id: Id) -> Text? {
  details = (try log.network.pipes.get(id)).details
  kind = if details.outlet is none { " (pipe)" } else { "" }
  "{details.name}{kind} in {log.building}"
}

pub fn set_person(name: Str) { @person_slot.set(name) }

pub fn log_run(outlet: Status, day: Day, seconds: Seconds) {
  by = @person.trim()
  run = "{words.duration(seconds)} at {outlet.name}"
  change_and_say("the run of {run}", it => {
    is_flush = it.log_run(outlet.id, day, seconds, by)
    warning = if is_flush { "" } else { " That's too short to reset its due date." }
    "Logged {run}.{warning}"
  })
}

pub fn tick(outlet: Status, seconds: Seconds) {
  (today, by) = (calendar.refresh(), @person.trim())
  run = "{words.duration(seconds)} at {outlet.name}"
  change("Logged {run}.", "the run of {run}", it => it.tick(outlet.id, today, seconds, by))
}

// A run as it stood when someone chose to correct it, with its outlet's names.
pub data SeenRun { outlet: Id, name: Text, full_name: Text?, run: Run }

pub fn correct_run(seen: SeenRun, seconds: Seconds, by: Str) {
  change_and_count("Corrected a run at {seen.name}.", "correcting a run at {seen.name}", it => {
    if full_name_in(it, seen.outlet) is some(now) and now != seen.full_name { fail OutOfDate {} }
    it.correct_run(seen.outlet, seen.run, seconds, by)
  })
}

pub fn delete_run(outlet: Id, run: Int, name: Str) {
  change_and_count(
    "Deleted a run at {name}.",
    "deleting a run at {name}",
    it => it.delete_run(outlet, run),
    noun: "other flush",
  )
}

pub fn mark_inaccessible(outlet: Status, reason: Str) {
  today = calendar.refresh()
  change(
    "{outlet.name} is marked as inaccessible.",
    "the mark at {outlet.name} (no access)",
    it => it.mark_inaccessible(outlet.id, today, reason),
  )
}

pub fn mark_accessible(outlet: Status) {
  today = calendar.refresh()
  change(
    "{outlet.name} is open again.",
    "opening {outlet.name} again, so it's marked as inaccessible",
    it => it.mark_accessible(outlet.id, today),
  )
}

// Returns the new pipe's id.
pub fn add_pipe(parent: Id?, details: Details) -> Id? {
  name = details.name
  if not change("Added {name}.", "adding {name}", it => { _ = it.add_pipe(parent, details) }) {
    return none
  }

  @book.network.pipes.keys().max()
}

pub fn describe_pipe(id: Id, details: Details) {
  change_and_count(
    "Saved {details.name}.",
    "the changes to {details.name}",
    it => it.describe_pipe(id, details),
  )
}

pub fn move_pipe(pipe: Pipe, parent: Id?, before: Id?) {
  name = pipe.details.name
  change_and_count("Moved {name}.", "moving {name}", it => it.move_pipe(pipe.id, parent, before))
}

pub fn set_building(name: Str, days: Interval) {
  today = calendar.refresh()
  change("Saved the settings.", "the change of settings", it => it.set_building(name, days, today))
}

// These two follow a question about what will be lost. The answer only holds for `seen`, which is
// the log that the question described, so they return false if it has changed since.
pub fn remove_pipe(pipe: Pipe, seen: Logbook) -> Bool {
  today = calendar.refresh()
  change("Removed {pipe.details.name}.", "removing {pipe.details.name}", it => {
    if it != seen { fail OutOfDate {} }
    it.remove_pipe(pipe.id, today)
  })
}

// `warned_of` has the unreadable texts that the question said might be deleted.
pub fn replace_book(other: Logbook, seen: Logbook, warned_of: [Text], summary: Str) -> Bool {
  @slot.read_again()
  is_as_warned = unreadable_texts() == warned_of
  is_replaced = change(summary, "replacing {seen.building} with {other.building}", it => {
    if it != seen or not is_as_warned { fail OutOfDate {} }
    it = other
  })

  if is_replaced and @has_save_failed and not warned_of.is_empty() { save_ahead_of(warned_of) }
  is_replaced
}

type OutOfDate {}

OutOfDate is Shown {
  fn text(self) -> LogLine {
    "The log has just changed, so nothing was done. Check it and try again."
  }
}

// Returns false, and says why, if the change is refused. That can happen when another tab has
// changed the log.
fn change(
  summary: Str,
  name: Str,
  make_change: pure fn(edit Logbook) fails Refusal | OutOfDate,
) -> ignorable Bool {
  change_and_say(name, it => {
    make_change(edit it)
    summary
  })
}

// This also says how many flushes the change has undone.
fn change_and_count(
  summary: Str,
  name: Str,
  make_change: pure fn(edit Logbook) fails Refusal | OutOfDate,
  noun: Str = "flush",
) {
  change_and_say(name, it => {
    before = copy it
    make_change(edit it)
    match it.flushes_lost_since(before) {
      0 => summary
      1 => "{summary} 1 {noun} no longer counts."
      lost => "{summary} {lost.with_commas()} {noun}es no longer count."
    }
  })
}

// `make_change` returns what to tell the person.
fn change_and_say(
  name: Str,
  make_change: pure fn(edit Logbook) -> Text fails Refusal | OutOfDate,
) -> ignorable Bool {
  (before, summary) = @slot.change(it => {
    earlier = copy it
    (earlier, make_change(edit it))
  }) catch refusal {
    toasts.show("{refusal}", kind: :error)
    return false
  }

  @steps.record(UndoStep { before, name })
  offer_undo(summary)
  true
}

// Only the latest change has a toast, so its button can't take back a different one.
action offer_undo(summary: Text) {
  restart if running

  if await toasts.show_with_button(summary, "Undo", duration: 6s) { take_back() }
}

pub fn undo_last() {
  offer_undo.stop()
  take_back()
}

fn take_back() {
  @slot.read_again()
  var step = UndoStep { before: @slot.value, name: "" }
  if not @steps.undo(edit step) { return }

  // After a failed save, this tab doesn't hear of other tabs' saves. `set` would erase them.
  @slot.change(it => it = copy step.before)
  toasts.show("Took back {step.name}.")
}

// Going back past another tab's change would erase it.
fn forget_steps() {
  offer_undo.stop()
  @steps.clear()
}
