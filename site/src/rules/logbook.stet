// A building's pipework with all that has been logged about it, and when each outlet is due.
import json { Json }
import ./history { Closure, History, PastClosure, Run }
import ./measures { Seconds }
import ./network { Day, Id, Network, Outlet, Pipe, Refusal }

pub type Interval = Int where 1 <= it <= 90, "Give a whole number from 1 to 90 days."

pub data Logbook {
  building: Text = "",
  interval: Interval = 7,
  network: Network = Network(),
  histories: Map<Id, History> = Map(),
  next_run_id: Int = 1,
  is_sample: Bool = false,
}

pub Logbook is Json

const no_history = History {}

pub fn Logbook.history(self, id: Id) -> read History { @histories.get(id) else no_history }

// The latest day, up to `today`, on which a run drew fresh water all the way to this outlet.
pub fn Logbook.last_flush(self, pipe: Pipe, today: Day) -> Day? {
  history.last_flush(@history(pipe.id).runs, @network.volume_to_clear(pipe), today)
}

// The last day on which this outlet can be flushed in time, as things stand on `today`.
pub fn Logbook.due(self, pipe: Pipe, outlet: Outlet, today: Day) -> Int {
  flushed = @last_flush(pipe, today) else return outlet.added
  flushed + @interval
}

pub fn Logbook.run_count(self) -> Int { @histories.map((_, past) => past.runs.size).sum() }

// The day on which the log begins, which is `today` if it's empty.
pub fn Logbook.first_day(self, today: Day) -> Day {
  var first = today
  for id, pipe in @network.pipes {
    first = min(first, pipe.details.outlet?.added else first)
    for run in @history(id).runs { first = min(first, run.day) }
  }

  first
}

fn Logbook.outlet(self, id: Id) -> Outlet {
  pipe = @network.pipes.get(id) else fail Refusal.no_such_pipe
  pipe.details.outlet else fail Refusal.no_such_pipe
}

// Whether a run draws less than the pipes hold from the supply to this outlet.
spec fn is_short(pipework: Network, pipe: Pipe, outlet: Outlet, seconds: Seconds) -> Bool {
  held = pipe.upstream.sum(id => pipework.pipes[id].capacity()) + pipe.capacity()
  outlet.flow.units * 100 * seconds < held * 60
}

pub fn Logbook.log_run(edit self, id: Id, day: Day, seconds: Seconds, by: Str) {
  claim succeeds == (@network.pipes.get(id) is some(pipe) and pipe.details.outlet is not none)
  claim if fails { identical(self, old self) }

  // A run leaves the pipework and every other outlet's history as they were.
  claim identical(@network, old @network) and @interval == old @interval
  claim every other: Id {
    other == id or identical(@history(other), (old self).history(other))
  }

  // A run that's too short doesn't move its outlet's due date, as seen from any day.
  claim if @network.pipes.get(id) is some(pipe) and pipe.details.outlet is some(outlet) {
    if is_short(@network, pipe, outlet, seconds) {
      every today: Day {
        @due(pipe, outlet, today) == (old self).due(pipe, outlet, today)
      }
    }
  }

  // A run that's long enough gives its outlet a whole interval.
  claim if @network.pipes.get(id) is some(pipe) and pipe.details.outlet is some(outlet) {
    if @due(pipe, outlet, day) returns due {
      is_short(@network, pipe, outlet, seconds) or due == day + @interval
    }
  }

  // Not even a full run lifts a mark of no access.
  claim every other: Id { @history(other).closure == (old self).history(other).closure }

  run = Run { id: @next_run_id, day, seconds, flow: @outlet(id).flow, by }
  @histories.get_or_insert(id, History {}).add(run)
  @next_run_id += 1
}

pub fn Logbook.delete_run(edit self, id: Id, run_id: Int) {
  if edit @histories.get(id) is some(past) { past.runs.retain(run => run.id != run_id) }
}

// Marking an outlet again changes the reason, and keeps the day on which access was lost.
pub fn Logbook.mark_inaccessible(edit self, id: Id, today: Day, reason: Str) {
  claim if succeeds { @history(id).closure is not none }
  claim every other: Id { @history(other).runs == (old self).history(other).runs }

  _ = @outlet(id)
  edit past = @histories.get_or_insert(id, History {})
  past.closure = Closure { since: past.closure?.since else today, reason }
}

pub fn Logbook.mark_accessible(edit self, id: Id, today: Day) {
  claim @history(id).closure is none
  claim every other: Id { @history(other).runs == (old self).history(other).runs }

  edit past = @histories.get(id) else return
  closure = past.closure.take() else return
  past.past_closures.push(PastClosure { closure, reopened: today })
}

// Removes a pipe, everything that it feeds, and their runs.
pub fn Logbook.remove_pipe(edit self, id: Id) {
  @network.remove(id)
  @histories.retain((outlet, _) => @network.pipes.has(outlet))
}
