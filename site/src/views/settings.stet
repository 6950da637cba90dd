// The building's name and interval, backups, and starting afresh.
import browser
import icons { Icon }
import json
import router
import uploads
import widgets/dialog
import widgets/toasts
import ../calendar
import ../rules/backup
import ../rules/logbook { Logbook }
import ../rules/schedule { Interval }
import ../store
import ../words
import ./parts { explain }

type Panel = settings | new_building

var shown: Panel? = none

pub fn show_settings() { @shown = :settings }

pub fn show_new_building() { @shown = :new_building }

pub view SettingsDialog() {
  if @shown is some(panel) {
    title = if panel == :settings { "Settings" } else { "Your building" }
    <dialog.Dialog class="settings" key={panel} aria-label={title} on.close={@shown = none}>
      <h2>{title}</h2>
      if panel == :settings { <Settings/> } else { <NewBuilding/> }
    </dialog.Dialog>
  }
}

view Settings() {
  var unreadable = store.unreadable_texts()

  fn save(name: Str, interval: Interval) {
    store.set_building(name, interval)
    @shown = none
  }

  <BuildingForm
    key={(store.book.building, store.interval)}
    name={store.book.building}
    interval={store.interval}
    accept="Save"
    on.save={save(value.0, value.1)}
  >
    "A new interval applies from today. A shorter one can bring due dates forward, and a longer one waits for each outlet's next flush."
  </BuildingForm>
  <h3>"Your data"</h3>
  <p class="hint">
    "The log is kept in this browser and nowhere else, so download a backup now and then. Two tabs that save at once may lose a change."
  </p>
  <div class="row">
    <button on.click={download_backup()}><Icon name={icons.download}/>"Download backup"</button>
    <uploads.FileButton
      accept=".json"
      multiple={false}
      on.files={for file in value { restore(file) }}
    >
      <Icon name={icons.upload}/>"Restore backup"
    </uploads.FileButton>
    <button on.click={show_new_building()}>"Start a new building"</button>
    for i, text in @unreadable key i {
      <button on.click={Files.download(File([text], "quiet-taps-unreadable.json"))}>
        <Icon name={icons.download}/>
        if i == 0 { "Download the unreadable log" } else { "Download unreadable log {i + 1}" }
      </button>
    }
  </div>
}

view NewBuilding() {
  fn start(name: Str, interval: Interval) {
    fresh = Logbook(name, interval: interval)
    prompt = Prompt { question: "Start again with {name}?", done: "Started {name}." }
    if not await replace_log(fresh, prompt) { return }
    @shown = none
    router.push("?screen=pipework")
  }

  <BuildingForm name="" interval={7} accept="Start" on.save={await start(value.0, value.1)}>
    "Weekly is usual. Use what your water safety plan says."
  </BuildingForm>
}

// The children are a hint about the interval.
view BuildingForm(
  name: Str,
  interval: Interval,
  accept: Str,
  children: view(),
  on.save: (Text, Interval),
) {
  var typed_name: Text = name
  var days: Interval? = interval
  var problem: Text? = none

  <form
    on.submit={if @days is some(chosen) { on.save((@typed_name.trim(), chosen)) }}
    on.input={@problem = none}
  >
    <label>"Building" <input value={edit @typed_name}/></label>
    <label>
      "Days between flushes"
      <input
        inputmode="numeric"
        required
        value={edit @days}
        on.invalid={
          @problem = explain(event, "Days between flushes takes a whole number from 1 to 90.")
        }
      />
    </label>
    <p class="hint">children()</p>
    if @problem is some(message) { <p class="problem" role="alert">{message}</p> }
    <footer>
      <button type="button" on.click={@shown = none}>"Cancel"</button>
      <button class="primary" disabled={@typed_name.is_blank()}>{accept}</button>
    </footer>
  </form>
}

pub fn download_backup() {
  Files.download(File([json.encode(store.book)], "quiet-taps-{words.to_date(calendar.today)}.json"))
}

action restore(file: File) {
  queue if running

  text = await Files.read_text(file) else ""
  book = backup.read(text) catch fault { return toasts.show(explain_fault(fault), kind: :error) }
  prompt = Prompt {
    question: "Restore {book.building}, with {book.run_count().with_noun("run", "runs")}?",
    done: "Restored {book.building}.",
  }

  if await replace_log(book, prompt) { @shown = none }
}

fn explain_fault(fault: backup.Fault) -> Text {
  match fault {
    :damaged => "That file isn't a Quiet Taps backup, or it's damaged."
    :repeated_name(name) => "That backup is damaged: two of its pipes or outlets are called {name}."
  }
}

// What's asked before the log is replaced, and what's said afterward.
data Prompt { question: Text, done: Text }

fn replace_log(other: Logbook, prompt: Prompt) -> Bool {
  seen = copy store.book
  unreadable = store.unreadable_texts()
  var detail = if store.is_unreadable {
    Text("This replaces the saved log that can't be read.")
  } else {
    "This replaces {seen.building} and its {seen.run_count().with_noun("run", "runs")}. Download a backup first if you may need them."
  }

  if not unreadable.is_empty() {
    detail += " If there isn't room to keep the unreadable log too, it will be deleted. Download it from Settings first, in case it can be mended."
  }

  if not await may_replace(prompt.question, detail, unreadable) { return false }
  store.replace_book(other, seen, unreadable, prompt.done)
}

// Nothing is asked if only the untouched sample would be lost.
pub fn may_replace(question: Str, detail: Str, unreadable: [Text]) -> Bool {
  claim if result { unreadable.is_empty() or dialog.confirm returned true }
  claim if result { old store.is_default or dialog.confirm returned true }
  claim if result {
    Storage.get(:unsent, "logbook") returned none or dialog.confirm returned true
  }

  if store.is_default and store.saved_text() is none and unreadable.is_empty() { return true }
  await dialog.confirm(question, detail: detail, accept: "Replace it", is_destructive: true)
}

// What a person has to know about their data, on every screen.
pub view Notices() {
  if store.has_save_failed {
    <div class="notice trouble" role="alert">
      <p>
        "This browser couldn't save your latest changes, and they'll be lost when the page is closed."
      </p>
      <button class="small" on.click={download_backup()}>"Download a backup"</button>
    </div>
  }
  if store.is_unreadable {
    <div class="notice trouble" role="alert">
      <p>
        "The log that's saved in this browser can't be read"
        if store.book.is_sample { ", so this is the sample building." } else { "." }
      </p>
      <button class="small" on.click={show_settings()}>"Restore a backup"</button>
    </div>
  } else if store.book.is_sample {
    <div class="notice">
      <p>"This is a sample building, so try anything you like."</p>
      <button class="small primary" on.click={show_new_building()}>"Start your own"</button>
    </div>
  }
}
