// Any series of changes, beside a plain model that calls none of the rules. The claims are about
// one call at a time, and this is about a log as it's used, saved and read back.
import json
import ./fixtures { basin, main_pipe, shower, sink, small_logbook, stub, wing }
import ./logbook { Logbook }
import ./missed
import ./network { Day, Details, Outlet }
import ./round
import ./status

type Tap = Int where shower <= it <= sink
type Days = Int where 0 <= it <= 9
type Length = Int where 50 <= it <= 170

type Step =
  | run(Tap, Days, Length)
  | delete_last_run
  | mark(Tap)
  | open(Tap)
  | move(Tap, Bool)
  | save(Tap)
  | remove_stub
  | remove_basin
  | set_interval(Days)
  | wait(Days)
  | reload

type Steps = List<Step> where it.size <= 40

// Volumes are in milliliters, as fixtures.tests gives them.
data ModelTap {
  id: Int,
  meters: Int,
  liters_a_minute: Int,
  is_on_wing: Bool,
  is_marked: Bool = false,
}

data ModelRun { number: Int, tap: Int, day: Int, seconds: Int }

data Model {
  taps: List<ModelTap>,
  runs: List<ModelRun> = [],
  logged: Int = 0,
  interval: Int = 7,
  today: Int = 10,
}

// The date by which a tap had to be flushed, on the evening of `day`.
fn Model.due(self, tap: ModelTap, day: Int) -> Int {
  held = (if tap.is_on_wing { 6284 } else { 3142 }) + tap.meters / 5 * 1571
  flushed = @runs
      .filter(
        run => run.tap == tap.id
          and run.day <= day
          and run.seconds * tap.liters_a_minute * 1000 >= held * 60
      )
      .map(run => run.day)
      .max()
    else return 10
  flushed + @interval
}

// Each lapse as its date, its last day and whether it's open, found by going through the days.
fn Model.lapses(self, tap: ModelTap) -> List<(Int, Int, Bool)> {
  var found = List<(Int, Int, Bool)>()
  for day in 1..=@today {
    due = @due(tap, day - 1)
    if due >= day { continue }
    if due < day - 1 { _ = found.pop() }
    found.push((due, day, @due(tap, day) < day))
  }

  found
}

fn take_step(edit book: Logbook, edit model: Model, step: Step) {
  today = Day(model.today)
  match step {
    :run(id, ago, seconds) => if model.taps.any(tap => tap.id == id) {
      book.log_run(id, today - ago, seconds, "")
      model.logged += 1
      model.runs.push(ModelRun { number: model.logged, tap: id, day: today - ago, seconds })
    }
    :delete_last_run => if model.runs.pop() is some(run) { book.delete_run(run.tap, run.number) }
    :mark(id) => if model.taps.find_where(tap => tap.id == id) is some(at) {
      book.mark_inaccessible(id, today, "")
      model.taps[at].is_marked = true
    }
    :open(id) => {
      book.mark_accessible(id, today)
      if model.taps.find_where(tap => tap.id == id) is some(at) { model.taps[at].is_marked = false }
    }
    :move(id, to_wing) => if model.taps.find_where(tap => tap.id == id) is some(at) {
      book.move_pipe(id, if to_wing { wing } else { main_pipe }, none)
      model.taps[at].is_on_wing = to_wing
    }
    :save(id) => if book.network.pipes.get(id) is some(pipe)
        and pipe.details.outlet is some(outlet) {
      book.describe_pipe(id, Details { ..pipe.details, outlet: Outlet { ..outlet, added: today } })
    }
    :remove_stub => book.remove_pipe(stub)
    :remove_basin => {
      book.remove_pipe(basin)
      model.taps.retain(tap => tap.id != basin)
    }
    :set_interval(days) => {
      book.set_building("Annex", days + 1)
      model.interval = days + 1
    }
    :wait(days) => model.today += days
    :reload => book = json.decode<Logbook>(json.encode(book))
  }
}

test "the overdue list, the round and the record agree with a plain model" (steps: Steps) {
  var book = small_logbook(added: 10)
  var model = Model {
    taps: [
      ModelTap { id: shower, meters: 5, liters_a_minute: 6, is_on_wing: true },
      ModelTap { id: basin, meters: 5, liters_a_minute: 3, is_on_wing: true },
      ModelTap { id: sink, meters: 10, liters_a_minute: 6, is_on_wing: false },
    ],
  }

  for step in steps {
    take_step(edit book, edit model, step)
    today = Day(model.today)
    expect status.all(book, today).map(it => (it.id, it.due)).sorted()
      == model.taps.map(tap => (tap.id, model.due(tap, today)))
    expect status.overdue(book, today).map(it => it.id).sorted()
      == model.taps.filter(tap => tap.is_marked or model.due(tap, today) < today).map(tap => tap.id)
    expect round.plan(book, today).blocked.map(it => it.id).sorted()
      == model.taps.filter(tap => tap.is_marked).map(tap => tap.id)
    expect missed.lapses(book, 0, today)
        .map(it => (it.id, (it.gap.due, it.gap.end, it.gap.is_open)))
        .sorted()
      == model.taps.flat_map(tap => model.lapses(tap).map(lapse => (tap.id, lapse)))
  }
}
