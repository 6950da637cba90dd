import json
import random
import test_tabs { BrowserTab, css, open_tab }
import ./helpers { flushed, open_pipe, open_with, restore, saved_log, start_mill_street, today }
import ./rules/fixtures { backup, basin, shower, sink, wing }

with test_tabs

// The basin has a pipe of its own from the supply, so it never waits for the shower.
fn unshared() -> Logbook {
  var log = flushed([9, 9, 9])
  log.move_pipe(basin, log.add_pipe(none, fixtures.pipe("Second main", 20.0)), none)
  log
}

test "Undo in a tab that couldn't save leaves another tab's run in the log" {
  first = open_with(unshared())
  first.set_storage_full(true)
  first.click("Ran Shower for 1 min 45 s")
  first.set_storage_full(false)
  second = open_tab("/")
  second.click("Ran Basin for 3 min 15 s")
  first.click("Undo last change")
  second.reload()
  expect second.texts(css(".stop.done b")) == ["Basin"]
}

test "Undo is saved once there's room again" {
  tab = open_with(unshared())
  tab.set_storage_full(true)
  tab.click("Ran Shower for 1 min 45 s")
  tab.click("Ran Basin for 3 min 15 s")
  tab.set_storage_full(false)
  tab.click("Undo last change")
  expect not tab.is_visible(css(".trouble"))
  tab.reload()
  expect tab.texts(css(".stop.done b")) == ["Shower"]
}

type Step = tick | tick_unsaved | undo | undo_unsaved | reload
type Turn = Int where 0 <= it <= 1

// The first tab only runs the shower, and the second only the basin. The sink keeps the round open.
const own_outlet = [shower, basin]
const own_tick = ["Ran Shower for 1 min 45 s", "Ran Basin for 3 min 15 s"]

fn take_step(tab: BrowserTab, turn: Turn, step: Step) {
  tab.set_storage_full(step is :tick_unsaved | :undo_unsaved)
  match step {
    :tick | :tick_unsaved => tab.click(own_tick[turn])
    :undo | :undo_unsaved => if tab.is_enabled("Undo last change") { tab.click("Undo last change") }
    :reload => tab.reload()
  }

  tab.set_storage_full(false)
}

test "nothing that one tab does changes the runs that another has saved" {
  set_time_limit(2m)
  tabs = [open_with(unshared()), open_tab("/")]

  // A tick in each tab gives both something to lose. Each possible step follows, and six more.
  (first, next, whose) = (each(Step.tick, Step.tick_unsaved), each(Step.all), Turn(each(0..2)))
  var series: List<(Turn, Step)> = [(0, first), (1, :tick), (whose, next)]
  var rng = random.new(100 * Int(first) + 10 * Int(next) + whose)
  for _ in 0..6 {
    series.push((Turn(rng.below(2)), Step.all[rng.below(Step.all.size)]))
  }

  for (turn, step) in series {
    other = own_outlet[1 - turn]
    before = saved_log(tabs[turn])
    take_step(tabs[turn], turn, step)
    expect saved_log(tabs[turn]).history(other) == before.history(other)
  }
}

type Question = remove_pipe | restore | start_again

// Leaves the question open, and returns the button that answers yes.
fn ask(tab: BrowserTab, question: Question) -> Text {
  match question {
    :remove_pipe => {
      tab.click("Pipework")
      open_pipe(tab, wing)
      tab.click("Remove")
      return "Remove it"
    }
    :restore => restore(tab, backup)
    :start_again => start_mill_street(tab)
  }

  "Replace it"
}

type Meanwhile = run | mark | move | new_outlet | other_log

fn changed(take log: Logbook, meanwhile: Meanwhile) -> Logbook {
  match meanwhile {
    :run => log.log_run(shower, today, 200, "Sam")
    :mark => log.mark_no_access(basin, today, "Locked")
    :move => log.move_pipe(sink, wing, none)
    :new_outlet => _ = log.add_pipe(wing, fixtures.outlet("Tap", 1.0, :hose, 9.0))
    :other_log => return json.decode<Logbook>(backup.replace("Annex", "Depot"))
  }

  log
}

test "a yes destroys nothing that was saved after its question was asked" {
  set_time_limit(3m)
  question = each(Question.all)
  asked_about = flushed([1, 1, 1])
  tab = open_with(asked_about)
  for meanwhile in Meanwhile.all {
    for is_heard in [true, false] {
      yes = ask(tab, question)
      newer = changed(asked_about, meanwhile)
      tab.store(:unsent, "logbook", json.encode(newer), is_heard: is_heard)
      tab.click(yes)
      expect saved_log(tab) == newer
      tab.store(:unsent, "logbook", json.encode(asked_about))
      tab.reload()
    }
  }

  // With nothing in between, it does go ahead.
  tab.click(ask(tab, question))
  expect saved_log(tab) != asked_about
}

test "leaving the sample doesn't replace a log that was saved a moment before" {
  tab = open_tab("/")
  tab.click("Start your own")
  tab.type("Building", "Mill Street")
  tab.store(:unsent, "logbook", backup, is_heard: false)
  tab.click("Start")
  expect saved_log(tab).building == "Annex"
}
