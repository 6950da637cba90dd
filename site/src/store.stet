// The logbook, which is saved in the browser. Until something is saved, it's the sample building.
// Every change that a person makes to it goes through here, and can be undone.
import json
import storage
import extra/undo
import widgets/toasts
import ./calendar
import ./rules/history { Run }
import ./rules/logbook { Logbook }
import ./rules/measures { Seconds }
import ./rules/network { Day, Details, Id, Outlet, Pipe, Refusal }
import ./rules/schedule { Interval }
import ./sample
import ./words

part rescue
part upgrade

// Each step is a whole copy of the logbook, so only a few are kept.
const undo_steps = 20

const log_key = "logbook"

// A change that can be undone.
data UndoStep { before: Logbook, took_back: Text }

// This area outlasts a browser that crashes or is killed, as a phone's often is.
live slot = storage.slot(
  log_key,
  sample.building(calendar.today),
  area: :unsent,
  shows_notice: false,
  on.outside_change: forget_steps(),
)

live person_slot = storage.slot("person", "")
var steps = undo.History<UndoStep>.new(max_steps: undo_steps)

pub live book: Logbook = @slot.value
pub live interval = @book.schedule.on(calendar.today)
pub live has_save_failed = @slot.has_failed
pub live is_unreadable = @slot.is_unreadable
pub live can_undo = @steps.can_undo()

// Whether the sample is standing in, because nothing is saved or what's saved can't be read.
pub live is_default = @slot.found is none

// Who is doing the flushing. Their name goes on each run.
pub live person: Text = @person_slot.value

// After a restore, a new building or an Undo, an id may belong to something else. So whatever holds
// on to an id also checks that this is still the same.
pub fn full_name(id: Id) -> Text? { full_name_in(@book, id) }

fn full_name_in(log: Logbook, id: Id) -> Text? {
  details = (try log.network.pipes.get(id)).details
  kind = if details.fitting is none { " (pipe)" } else { "" }
  "{details.name}{kind} in {log.building}"
}

pub fn set_person(name: Str) { @person_slot.set(name) }

pub fn log_run(outlet: Outlet, day: Day, seconds: Seconds) {
  by = @person.trim()
  run = "{words.duration(seconds)} at {outlet.name}"
  change(it => {
    is_flush = it.log_run(outlet.id, day, seconds, by)
    warning = if is_flush { "" } else { " That's too short to reset its due date." }
    Wording { done: "Logged {run}.{warning}", took_back: "the run of {run}" }
  })
}

pub fn tick(outlet: Outlet, seconds: Seconds) {
  (today, by) = (calendar.refresh(), @person.trim())
  run = "{words.duration(seconds)} at {outlet.name}"
  change(it => {
    it.tick(outlet.id, today, seconds, by)
    Wording { done: "Logged {run}.", took_back: "the run of {run}" }
  })
}

// A run as it stood when someone chose to correct it, with its outlet's names.
pub data SeenRun { outlet_id: Id, name: Text, full_name: Text?, run: Run }

pub fn correct_run(seen: SeenRun, seconds: Seconds, by: Str) {
  change(it => {
    if full_name_in(it, seen.outlet_id) is some(now) and now != seen.full_name { fail OutOfDate {} }
    it.correct_run(seen.outlet_id, seen.run, seconds, by)
    Wording {
      done: "Corrected a run at {seen.name}.",
      took_back: "correcting a run at {seen.name}",
      counts_lost: "flush",
    }
  })
}

pub fn delete_run(outlet_id: Id, run_id: Int, name: Str) {
  change(it => {
    it.delete_run(outlet_id, run_id)
    Wording {
      done: "Deleted a run at {name}.",
      took_back: "deleting a run at {name}",
      counts_lost: "other flush",
    }
  })
}

pub fn mark_no_access(outlet: Outlet, reason: Str) {
  today = calendar.refresh()
  change(it => {
    it.mark_no_access(outlet.id, today, reason)
    Wording {
      done: "{outlet.name} is marked as inaccessible.",
      took_back: "the mark at {outlet.name} (no access)",
    }
  })
}

pub fn lift_mark(outlet: Outlet) {
  today = calendar.refresh()
  change(it => {
    it.lift_mark(outlet.id, today)
    Wording {
      done: "{outlet.name} is open again.",
      took_back: "opening {outlet.name} again, so it's marked as inaccessible",
    }
  })
}

// Returns the new pipe's id.
pub fn add_pipe(parent: Id?, details: Details) -> Id? {
  is_added = change(it => {
    _ = it.add_pipe(parent, details)
    Wording { done: "Added {details.name}.", took_back: "adding {details.name}" }
  })

  if is_added { @book.network.pipes.keys().max() } else { none }
}

pub fn describe_pipe(id: Id, details: Details) {
  name = details.name
  change(it => {
    it.describe_pipe(id, details)
    Wording { done: "Saved {name}.", took_back: "the changes to {name}", counts_lost: "flush" }
  })
}

pub fn move_pipe(pipe: Pipe, parent: Id?, before: Id?) {
  name = pipe.details.name
  change(it => {
    it.move_pipe(pipe.id, parent, before)
    Wording { done: "Moved {name}.", took_back: "moving {name}", counts_lost: "flush" }
  })
}

pub fn set_building(name: Str, days: Interval) {
  today = calendar.refresh()
  change(it => {
    it.set_building(name, days, today)
    Wording { done: "Saved the settings.", took_back: "the change of settings" }
  })
}

// These two follow a question about what will be lost. The answer only holds for `seen`, which is
// the log that the question described, so they return false if it has changed since.
pub fn remove_pipe(pipe: Pipe, seen: Logbook) -> Bool {
  today = calendar.refresh()
  change(it => {
    if it != seen { fail OutOfDate {} }
    it.remove_pipe(pipe.id, today)
    Wording { done: "Removed {pipe.details.name}.", took_back: "removing {pipe.details.name}" }
  })
}

// `warned_of` has the unreadable texts that the question said might be deleted.
pub fn replace_book(other: Logbook, seen: Logbook, warned_of: [Text], done: Str) -> Bool {
  @slot.read_again()
  is_as_warned = unreadable_texts() == warned_of
  is_replaced = change(it => {
    if it != seen or not is_as_warned { fail OutOfDate {} }
    it = other
    Wording { done, took_back: "replacing {seen.building} with {other.building}" }
  })

  if is_replaced and @has_save_failed and not warned_of.is_empty() { save_ahead_of(warned_of) }
  is_replaced
}

type OutOfDate {}

OutOfDate is Shown {
  fn text(self) -> LogLine {
    "The log has just changed, so nothing was done. Check it and try again."
  }
}

// What the page says about a change.
data Wording {
  done: Text,
  // This completes the sentence "Took back …".
  took_back: Text,
  // If this is given, the page also says how many flushes no longer count, and calls them this.
  counts_lost: Text? = none,
}

fn Wording.message(self, before: Logbook, after: Logbook) -> Text {
  noun = @counts_lost else return @done
  match after.flushes_lost_since(before) {
    0 => @done
    1 => "{@done} 1 {noun} no longer counts."
    lost => "{@done} {lost.with_commas()} {noun}es no longer count."
  }
}

// Saves a change, says so and offers Undo. It returns false, and says why, if the change is
// refused. That can happen when another tab has changed the log.
fn change(make: pure fn(edit Logbook) -> Wording fails Refusal | OutOfDate) -> ignorable Bool {
  (message, step) = @slot.change(it => {
    before = copy it
    wording = make(edit it)
    (wording.message(before, it), UndoStep { before, took_back: wording.took_back })
  }) catch refusal {
    toasts.show("{refusal}", kind: :error)
    return false
  }

  @steps.record(step)
  offer_undo(message)
  true
}

// Only the latest change has a toast, so its button can't take back a different one.
action offer_undo(message: Text) {
  restart if running

  if await toasts.show_with_button(message, "Undo", duration: 6s) { take_back() }
}

pub fn undo_last() {
  offer_undo.stop()
  take_back()
}

fn take_back() {
  @slot.read_again()
  var step = UndoStep { before: @slot.value, took_back: "" }
  if not @steps.undo(edit step) { return }

  // After a failed save, this tab doesn't hear of other tabs' saves. `set` would erase them.
  @slot.change(it => it = copy step.before)
  toasts.show("Took back {step.took_back}.")
}

// Going back past another tab's change would erase it.
fn forget_steps() {
  offer_undo.stop()
  @steps.clear()
}
