// Any series of changes, beside a plain model that calls none of the rules. The claims are about
// one call at a time, and this is about a log as it's used, saved and read back.
import json
import ./fixtures { basin, main_pipe, shower, sink, small_logbook, stub, wing }
import ./logbook { Logbook }
import ./missed
import ./measures { Flow, Meters, Seconds }
import ./network { Day, Details, Fitting }
import ./round
import ./status
import ./water

type AnyOutlet = Int where shower <= it <= sink
type AnyPipe = Int where main_pipe <= it <= stub
type Feeder = on_main | on_wing | on_stub
type Times = Int where 1 <= it <= 3
type Days = Int where 0 <= it <= 9
type Length = Int where 50 <= it <= 170
type Brief = Int where 10 <= it <= 70

type Step =
  | run(AnyOutlet, Days, Length)
  | round(AnyOutlet, AnyOutlet, Brief, AnyOutlet, Brief)
  | delete_run(Days)
  | retime(Days, Length)
  | shorten(Days, Brief)
  | rename(Days)
  | mark(AnyOutlet)
  | open(AnyOutlet)
  | move(AnyOutlet, Feeder)
  | move_wing(Bool)
  | resize(AnyPipe, Times)
  | set_flow(AnyOutlet, Times)
  | save(AnyOutlet)
  | remove_stub
  | remove_wing
  | remove_outlet(AnyOutlet)
  | set_interval(Days)
  | wait(Days)
  | reload
  | restore

type Steps = List<Step> where it.size <= 40

// Only an outlet has a flow. The main is fed from 0.
data ModelPipe { feeder: Int, meters: Int, liters_a_minute: Int = 0 }
type Pipework = Map<Int, ModelPipe>

data ModelOutlet { id: Int, is_marked: Bool = false }

// A run is judged in two settings, each with its own credit in milliliters. `removed_after` is how
// many runs had been logged when its outlet was removed, and from then on `now` stays as it was.
data Setting { pipework: Pipework, credit: Int = 0 }

data ModelRun {
  number: Int,
  outlet_id: Int,
  day: Int,
  seconds: Int,
  then: Setting,
  now: Setting,
  was_short: Bool = false,
  by: Text = "",
  removed_after: Int? = none,
  gives_credit: Bool = false,
}

// A lapse's date, its last day, whether it's open, and its missed intervals.
type ModelLapse = (Int, Int, Bool, Int)

data Model {
  pipework: Pipework,
  outlets: List<ModelOutlet>,
  runs: List<ModelRun> = [],
  removed_lapses: List<(Int, ModelLapse)> = [],
  logged: Int = 0,
  settings: Map<Int, Int> = Map(),
  today: Int = 10,
}

fn passes(pipework: Pipework, end: Int, id: Int) -> Bool {
  end == id or (pipework.get(end) is some(pipe) and passes(pipework, pipe.feeder, id))
}

// The milliliters from the supply to the end of a pipe, as fixtures.tests gives them.
fn held(pipework: Pipework, id: Int) -> Int {
  pipe = pipework.get(id) else return 0
  held(pipework, pipe.feeder) + pipe.meters / 5 * 1571
}

type End = near | far

// Whether a run's fresh water would get into a pipe, or all the way through it.
fn gets_to(setting: Setting, run: ModelRun, id: Int, end: End) -> Bool {
  pipework = setting.pipework
  if not passes(pipework, run.outlet_id, id) { return false }
  drawn = setting.credit + run.seconds * pipework[run.outlet_id].liters_a_minute * 1000 / 60
  if end == :far {
    drawn >= held(pipework, id)
  } else {
    drawn > held(pipework, pipework[id].feeder)
  }
}

fn ModelRun.is_flush(self) -> Bool {
  gets_to(@then, self, @outlet_id, :far) and gets_to(@now, self, @outlet_id, :far)
}

// Whether a pipe and all that feed it were on both runs' paths when logged, and still are.
fn is_shared(run: ModelRun, flush: ModelRun, id: Int) -> Bool {
  pipe = run.now.pipework.get(id) else return true
  [run, flush].all(
    it => passes(it.then.pipework, it.outlet_id, id) and passes(it.now.pipework, it.outlet_id, id)
  ) and is_shared(run, flush, pipe.feeder)
}

fn Model.credit(self, run: ModelRun) -> Int {
  var most = 0
  for flush in @runs {
    if flush.number >= run.number or flush.day != run.day or flush.outlet_id == run.outlet_id {
      continue
    }

    if run.number > (flush.removed_after else run.number) or not flush.gives_credit { continue }
    for id, _ in run.now.pipework {
      if is_shared(run, flush, id) { most = max(most, held(run.now.pipework, id)) }
    }
  }

  most
}

// The day of the water at one end of a pipe, on the evening of `day`.
fn Model.refreshed(self, id: Int, end: End, day: Int) -> Int? {
  @runs
    .filter(
      run => run.day <= day
        and @pipework.has(run.outlet_id)
        and gets_to(run.then, run, id, end)
        and gets_to(run.now, run, id, end)
    )
    .map(run => run.day)
    .max()
}

// `settings` has the last interval that was set on each day.
fn Model.interval(self, day: Int) -> Int {
  for earlier in reverse 0..=day {
    if @settings.get(earlier) is some(days) { return days }
  }

  7
}

// The date by which an outlet had to be flushed, on the evening of `day`.
fn Model.due(self, outlet: ModelOutlet, day: Int) -> Int {
  flushed = @refreshed(outlet.id, :far, day) else return 10
  var due = flushed + @interval(flushed)
  for later in flushed + 1..=day {
    if @settings.get(later) is some(days) { due = min(due, max(later, flushed + days)) }
  }

  due
}

// They're found by going through the days.
fn Model.lapses(self, outlet: ModelOutlet) -> List<ModelLapse> {
  var found = List<ModelLapse>()
  for day in 1..=@today {
    due = @due(outlet, day - 1)
    if due >= day { continue }
    if due < day - 1 { _ = found.pop() }
    found.push((due, day, @due(outlet, day) < day, 1 + (day - due - 1) / @interval(due)))
  }

  found
}

// The days that the record shows as late at each outlet.
fn late_spells(book: Logbook, today: Day) -> List<(Int, Int, Int)> {
  missed.reports(book, 0, today).map(it => (it.outlet.id, it.lapse.due, it.lapse.end)).sorted()
}

// Each run's number, its credit then and now, and whether it's a flush.
fn verdicts(book: Logbook) -> List<(Int, Int, Int, Bool)> {
  book.outlets()
    .flat_map(
      outlet => book.history(outlet.id).runs.map(
        run => (run.id, Int(run.cleared()), Int(run.cleared_today()), book.is_flush(run, outlet))
      )
    )
    .sorted()
}

fn take_step(edit book: Logbook, edit model: Model, step: Step) {
  today = Day(model.today)
  match step {
    :run(id, ago, seconds) => log(edit book, edit model, id, today - ago, seconds)
    :round(first, second, second_time, third, third_time) => {
      for (id, seconds) in [(first, 200), (second, Int(second_time)), (third, Int(third_time))] {
        log(edit book, edit model, id, today, seconds)
      }
    }
    :delete_run(back) => if model.runs.reversed().get(back) is some(run)
        and model.pipework.has(run.outlet_id) {
      book.delete_run(run.outlet_id, run.number)
      model.runs.retain(other => other.number != run.number)
    }
    :retime(back, seconds) => correct(edit book, edit model, back, seconds, "")
    :shorten(back, seconds) => correct(edit book, edit model, back, seconds, "Ola")
    :rename(back) => correct(edit book, edit model, back, none, "Sam")
    :mark(id) => if model.outlets.find_where(outlet => outlet.id == id) is some(at) {
      book.mark_no_access(id, today, "")
      model.outlets[at].is_marked = true
    }
    :open(id) => if model.outlets.find_where(outlet => outlet.id == id) is some(at) {
      book.lift_mark(id, today)
      model.outlets[at].is_marked = false
    } else {
      expect book.lift_mark(id, today) fails :no_such_pipe
    }
    :move(id, feeder) => move(edit book, edit model, id, [main_pipe, wing, stub][Int(feeder)])
    :move_wing(to_stub) => move(edit book, edit model, wing, if to_stub { stub } else { main_pipe })
    :resize(id, times) => if edit model.pipework.get(id) is some(pipe) {
      pipe.meters = 5 * times
      details = Details { ..book.network.pipes[id].details, length: Meters.units(50 * times) }
      book.describe_pipe(id, details)
    }
    :set_flow(id, times) => if edit model.pipework.get(id) is some(pipe) {
      pipe.liters_a_minute = 3 * times
      var details = copy book.network.pipes[id].details
      if edit details.fitting is some(fitting) { fitting.flow = Flow.units(30 * times) }
      book.describe_pipe(id, details)
    }
    :save(id) => if book.network.pipes.get(id) is some(pipe)
        and pipe.details.fitting is some(fitting) {
      book.describe_pipe(id, Details {
        ..pipe.details,
        fitting: Fitting { ..fitting, added: today },
      })
    }
    :remove_stub => remove(edit book, edit model, stub)
    :remove_wing => remove(edit book, edit model, wing)
    :remove_outlet(id) => remove(edit book, edit model, id)
    :set_interval(days) => {
      book.set_building("Annex", days + 1, today)
      model.settings[model.today] = days + 1
    }
    :wait(days) => model.today += days
    :reload => book = json.decode<Logbook>(json.encode(book))
    :restore => book.recredit()
  }

  for i in 0..model.runs.size {
    if model.pipework.has(model.runs[i].outlet_id) {
      model.runs[i].now.pipework = model.pipework
      model.runs[i].now.credit = model.credit(model.runs[i])
    } else if model.runs[i].removed_after is none {
      model.runs[i].removed_after = model.logged
    }

    run = copy model.runs[i]
    still_cleared = Setting { ..run.now, credit: model.credit(run) }
    model.runs[i].gives_credit = run.is_flush() and gets_to(still_cleared, run, run.outlet_id, :far)
  }
}

fn log(edit book: Logbook, edit model: Model, id: Int, day: Day, seconds: Seconds) {
  if not model.pipework.has(id) { return }
  model.logged += 1
  now = Setting { pipework: model.pipework }
  var run = ModelRun { number: model.logged, outlet_id: id, day, seconds, then: now, now }
  run.now.credit = model.credit(run)
  run.then = run.now
  run.was_short = not run.is_flush()
  expect book.log_run(id, day, seconds, "") == run.is_flush()
  run.gives_credit = run.is_flush()
  model.runs.push(run)
}

// Corrects the run that was logged `back` before the last. With no `time`, it keeps its own.
fn correct(edit book: Logbook, edit model: Model, back: Int, time: Seconds?, by: Str) {
  at = model.runs.size - 1 - back
  was = model.runs.get(at) else return
  seconds = time else Seconds(was.seconds)
  run = ModelRun { ..was, seconds, by }
  seen =
    book.history(run.outlet_id).runs.first_where(it => it.id == run.number) else panic("it's kept")
  if not model.pipework.has(run.outlet_id) {
    expect book.correct_run(run.outlet_id, seen, seconds, by) fails :no_such_pipe
  } else if run.was_short and gets_to(run.then, run, run.outlet_id, :far) {
    expect book.correct_run(run.outlet_id, seen, seconds, by) fails :was_too_short
  } else {
    book.correct_run(run.outlet_id, seen, seconds, by)
    model.runs[at] = run
  }
}

// Each run's outlet, day, time and name, in the order of logging.
fn entries(book: Logbook) -> List<(Int, Int, Int, Text)> {
  book.outlets()
    .flat_map(outlet => book.history(outlet.id).runs.map(run => (outlet.id, run)))
    .sorted_by(((_, run)) => run.turn())
    .map(((id, run)) => (id, Int(run.day), Int(run.seconds), run.by))
}

fn move(edit book: Logbook, edit model: Model, id: Int, feeder: Int) {
  if not (model.pipework.has(id) and model.pipework.has(feeder)) { return }
  book.move_pipe(id, feeder, none)
  model.pipework[id].feeder = feeder
}

fn remove(edit book: Logbook, edit model: Model, id: Int) {
  book.remove_pipe(id, Day(model.today))
  before = copy model.pipework
  for outlet in model.outlets.filter(outlet => passes(before, outlet.id, id)) {
    model.removed_lapses.append(model.lapses(outlet).map(lapse => (outlet.id, lapse)))
  }

  model.pipework.retain((other, _) => not passes(before, other, id))
  model.outlets.retain(outlet => not passes(before, outlet.id, id))
}

test "the overdue list, the round, the map and the record agree with a plain model" (steps: Steps) {
  expect_agreement(steps)
}

// What can change the credit of a round's three runs.
type Upset =
  | delete(Place)
  | shorten(Place)
  | lengthen(Place)
  | resize(AnyPipe, Times)
  | set_flow(AnyOutlet, Times)
  | move(AnyOutlet, Feeder)
  | remove(AnyOutlet)

type Place = Int where 0 <= it <= 2
type Upsets = List<Upset> where it.size <= 4

table step_for(upset: Upset) -> Step {
  :delete(back)        => :delete_run(back)
  :shorten(back)       => :shorten(back, 10)
  :lengthen(back)      => :retime(back, 170)
  :resize(id, times)   => :resize(id, times)
  :set_flow(id, times) => :set_flow(id, times)
  :move(id, feeder)    => :move(id, feeder)
  :remove(id)          => :remove_outlet(id)
}

// A long random series seldom removes the middle of a chain of credit.
test "and they do when an outlet that passed credit on is removed" (before: Upsets, after: Upsets) {
  for seconds in [Brief(48), 70] {
    chain: List<Step> = [:round(sink, shower, seconds, basin, 40)]
    removal: List<Step> = [:remove_outlet(shower), :restore]
    expect_agreement(chain + before.map(step_for) + removal + after.map(step_for))
  }
}

fn expect_agreement(steps: [Step]) {
  var book = small_logbook(added: 10)
  var model = Model {
    pipework: Map.of_pairs([
      (main_pipe, ModelPipe { feeder: 0, meters: 10 }),
      (wing, ModelPipe { feeder: main_pipe, meters: 10 }),
      (shower, ModelPipe { feeder: wing, meters: 5, liters_a_minute: 6 }),
      (basin, ModelPipe { feeder: wing, meters: 5, liters_a_minute: 3 }),
      (sink, ModelPipe { feeder: main_pipe, meters: 10, liters_a_minute: 6 }),
      (stub, ModelPipe { feeder: main_pipe, meters: 5 }),
    ]),
    outlets: [shower, basin, sink].map(id => ModelOutlet { id }),
  }

  for step in steps {
    before = late_spells(book, Day(model.today))
    (earlier, flushes) = (copy book, model.runs.filter(it => it.is_flush()).map(it => it.number))
    take_step(edit book, edit model, step)
    today = Day(model.today)
    is_removal = step is :remove_stub | :remove_wing | :remove_outlet(_)
    if is_removal or step is :set_interval(_) | :rename(_) | :restore {
      expect late_spells(book, today) == before
    }

    if is_removal or step is :restore { expect verdicts(book) == verdicts(earlier) }
    if not is_removal {
      expect book.flushes_lost_since(earlier)
        == model.runs.count(run => flushes.has(run.number) and not run.is_flush())
    }

    expect entries(book) == model.runs.map(run => (run.outlet_id, run.day, run.seconds, run.by))
    expect verdicts(book)
      == model.runs.map(run => (run.number, run.then.credit, run.now.credit, run.is_flush()))
    expect status.all(book, today).map(it => (it.outlet.id, it.due)).sorted()
      == model.outlets.map(outlet => (outlet.id, model.due(outlet, today)))
    expect status.overdue(book, today).map(it => it.outlet.id).sorted()
      == model.outlets
        .filter(outlet => outlet.is_marked or model.due(outlet, today) < today)
        .map(outlet => outlet.id)
    expect round.plan(book, today).marked.map(it => it.outlet.id).sorted()
      == model.outlets.filter(outlet => outlet.is_marked).map(outlet => outlet.id)
    expect missed.reports(book, 0, today)
        .map(
          it => (
            it.outlet.id,
            (it.lapse.due, it.lapse.end, it.lapse.is_open, it.lapse.intervals(book.schedule)),
          )
        )
        .sorted()
      == (
        model.outlets.flat_map(outlet => model.lapses(outlet).map(lapse => (outlet.id, lapse)))
          + model.removed_lapses
      ).sorted()
    expect book.run_count() == model.runs.size
    for id, pipe in book.network.pipes {
      days = water.stretches(book, pipe, today).map(it => it.refreshed.map(day => Int(day)))
      expect days[0] == model.refreshed(id, :near, today)
      expect days[days.size - 1] == model.refreshed(id, :far, today)
    }
  }
}
