// A building's pipework with all that has been logged about it, and when each outlet is due.
import json { Json }
import ./history { Credit, History, Mark, PastMark, Run, has_same_routes }
import ./measures { Figures, Seconds }
import ./missed { is_shown_late }
import ./network {
  Day, Details, Fitting, Id, Network, Outlet, PathSizes, Pipe, Refusal, Removal, Route,
  same_path_same_volume,
}
import ./schedule { Changes, Interval, Schedule }

part correction
part credit
part removal
part saving

// Only its methods can change a logbook. A claim on `every method` also holds for any that's added
// later. What the excepted ones may do is claimed on them, or on the Network methods that they
// call.
pub type Logbook {
  pub readonly building: Text = "",
  pub readonly schedule: Schedule = Schedule { original: 7 },
  pub readonly network: Network = Network(),
  removed: Map<Id, Outlet> = Map(),
  histories: Map<Id, History> = Map(),
  next_run_id: Int = 1,
  last_turn: Size = 0,
  pub readonly is_sample: Bool = false,
}
  // No other pipe ever takes a removed outlet's id.
  claim every id, outlet in @removed { is_removed(outlet, id, @network) }
  // Only an outlet, or one that has been removed, has runs or a mark.
  claim every id, _ in @histories { has_outlet(@network, id) or @removed.has(id) }
  // Every run has the route that it was logged on.
  claim every id, past in @histories { past.is_routed(id) }
  // No two runs have the same number, and the next number is unused.
  claim are_numbered(@histories, @next_run_id)
  // An outlet stays one until it's removed, and keeps the day on which it was added.
  claim every method except [remove_pipe] {
    every id, pipe in old @network.pipes {
      @network.pipes.get(id) is some(now)
        and now.details.fitting?.added == pipe.details.fitting?.added
    }
  }
  // Nothing else makes, changes or lifts a mark of no access.
  claim every method except [mark_no_access, lift_mark] {
    every id, _ in @network.pipes { has_same_marks(@history(id), (old self).history(id)) }
  }
  // Nothing else adds, changes or drops a run, apart from its credit today.
  claim every method except [log_run, tick, correct_run, delete_run] {
    every id, _ in @network.pipes {
      are_as_logged(@history(id).runs, (old self).history(id).runs)
    }
  }
  // Nor does anything change the route that a run was logged on.
  claim every method {
    every id, _ in @network.pipes { has_same_routes(@history(id), (old self).history(id)) }
  }
  // Nothing changes an outlet once it's removed, or its runs or marks.
  claim every method {
    every id, outlet in old @removed {
      @removed.get(id) == outlet and identical(@history(id), (old self).history(id))
    }
  }
  // Made-up runs never come to pass for real ones, or real ones for made up.
  claim every method { @is_sample == old @is_sample }
  claim every method except [set_building] { @schedule == old @schedule }
  claim every method except [add_pipe, describe_pipe, move_pipe, remove_pipe] {
    identical(@network, old @network)
  }

pub Logbook is Json

spec fn are_numbered(histories: Map<Id, History>, next: Int) -> Bool {
  next > 0 and every id, past in histories {
    every i, run in past.runs {
      0 < run.id < next and every other_id, other in histories {
        every j, rival in other.runs { rival.id != run.id or (other_id == id and j == i) }
      }
    }
  }
}

fn has_outlet(pipework: Network, id: Id) -> Bool {
  pipework.pipes.get(id) is some(pipe) and pipe.details.fitting is not none
}

fn is_removed(outlet: Outlet, id: Id, pipework: Network) -> Bool {
  outlet.id == id and outlet.removal is not none and pipework.is_spent(id)
}

spec fn has_same_marks(now: History, before: History) -> Bool {
  now.mark == before.mark and now.past_marks == before.past_marks
}

// Whether they're the same runs, apart from today's credit.
spec fn are_as_logged(now: [Run], before: [Run]) -> Bool {
  now.size == before.size
    and every i, run in now { run == before[i].recredited(run.cleared_today()) }
}

// Whether the record has the same late days for an outlet in two logs, up to `today`.
spec fn has_same_past(
  now: Logbook,
  outlet: Outlet?,
  before: Logbook,
  was: Outlet?,
  today: Day,
) -> Bool {
  every day: Int {
    day > today or is_shown_late(now, outlet, day) == is_shown_late(before, was, day)
  }
}

// Whether every history but this outlet's is as it was.
spec fn differs_only_at(now: Logbook, before: Logbook, id: Id) -> Bool {
  every other: Id {
    other == id or identical(now.history(other), before.history(other))
  }
}

pub fn Logbook.new(building: Str, interval: Interval = 7, is_sample: Bool = false) -> Logbook {
  Logbook { building, schedule: Schedule { original: interval }, is_sample }
}

const no_history = History {}

pub fn Logbook.history(self, id: Id) -> read History { @histories.get(id) else no_history }

// The outlet with this id, whether it's still there or has been removed. Only claims call it,
// but as a `spec fn` they couldn't ask whether it returns.
pub fn outlet_of(book: Logbook, id: Id) -> Outlet? {
  if book.network.pipes.get(id) is some(pipe) {
    book.network.outlet(pipe)
  } else {
    book.removed.get(id)
  }
}

// Every outlet in walking order, and then those that have been removed.
pub fn Logbook.outlets(self) -> List<Outlet> {
  claim result.all_distinct(outlet => outlet.id)
  claim every outlet in result { outlet_of(self, outlet.id) == outlet }
  claim every id: Id {
    if outlet_of(self, id) returns some(outlet) { result.has(outlet) }
  }

  @network.outlets() + @removed.values()
}

pub fn Logbook.is_flush(self, run: Run, outlet: Outlet) -> Bool {
  @history(outlet.id).is_flush(run, outlet)
}

// The latest day, up to `today`, on which a run drew fresh water all the way to this outlet.
pub fn Logbook.last_flush(self, outlet: Outlet, today: Day) -> Day? {
  @history(outlet.id).last_flush(outlet, today)
}

// The last day on which this outlet can be flushed in time, as things stand on `today`.
pub fn Logbook.due(self, outlet: Outlet, today: Day) -> Int {
  claim result
    == if @last_flush(outlet, today) is some(day) {
      @schedule.due(day, today)
    } else {
      outlet.fitting.added
    }

  flushed = @last_flush(outlet, today) else return outlet.fitting.added
  @schedule.due(flushed, today)
}

// How many runs that were flushes before a correction, a deletion or an edit aren't now.
pub fn Logbook.flushes_lost_since(self, before: Logbook) -> Int {
  before.network.outlets().sum(was => {
    now = @network.outlet(@network.pipes[was.id]) else panic("an outlet stays one")
    flushes = before.history(was.id).runs.filter(run => before.is_flush(run, was))
    numbers = Set.of(flushes.map(run => run.id))
    @history(was.id).runs.count(run => numbers.has(run.id) and not @is_flush(run, now))
  })
}

pub fn Logbook.run_count(self) -> Int { @histories.map((_, past) => past.runs.size).sum() }

// Whether an outlet had been added or run by the end of this day.
pub spec fn has_begun(book: Logbook, day: Int) -> Bool {
  any id: Id {
    outlet_of(book, id) is some(outlet)
      and (outlet.fitting.added <= day or any run in book.history(id).runs { run.day <= day })
  }
}

// The day on which the log begins, which is `today` if it's empty.
pub fn Logbook.first_day(self, today: Day) -> Day {
  claim result <= today and not has_begun(self, result - 1)
  claim result == today or has_begun(self, result)

  outlets = @outlets()
  added = outlets.map(outlet => outlet.fitting.added).min() else today
  run = outlets.filter_map(outlet => @history(outlet.id).runs.map(it => it.day).min()).min()
    else today
  min(today, min(added, run))
}

fn Logbook.outlet(self, id: Id) -> Outlet {
  pipe = @network.pipes.get(id) else fail Refusal.no_such_pipe
  @network.outlet(pipe) else fail Refusal.no_such_pipe
}

// Whether a run draws less than the pipes hold from the supply to this outlet, beyond those that
// were already cleared.
spec fn is_short(pipework: Network, pipe: Pipe, run: Run) -> Bool {
  held = pipe.upstream.sum(id => pipework.pipes[id].capacity()) + pipe.capacity()
  run.flow.units * 100 * run.seconds < (held - run.cleared()) * 60
}

// The figures that a run would have if it were logged now.
fn Logbook.figures_if_logged(self, outlet: Outlet, day: Day, seconds: Seconds) -> Figures {
  @network.figures(outlet, @cleared(@network.pipes[outlet.id], day), seconds)
}

// Returns whether it's a flush.
pub fn Logbook.log_run(edit self, id: Id, day: Day, seconds: Seconds, by: Str) -> ignorable Bool {
  claim succeeds == has_outlet(@network, id)
  claim if fails { identical(self, old self) }

  // The run is kept as it was given, under its own outlet and no other.
  claim differs_only_at(self, old self, id)
  claim if @network.pipes.get(id) is some(pipe) and pipe.details.fitting is some(fitting) {
    @history(id).runs.last() is some(run)
      and @history(id).runs == (old self).history(id).runs + [run]
      and (run.day == day and run.seconds == seconds and run.flow == fitting.flow and run.by == by)
      and every other: Id {
        @history(id).span(run, other)
          == if pipe.draws_through(other) {
            some(@network.span(@network.pipes[other]))
          } else {
            none
          }
      }
  }

  // It gets credit for just the pipes that were already cleared on its day.
  claim if succeeds and @history(id).runs.last() is some(run) {
    run.cleared() == @network.volume_of((old self).cleared(@network.pipes[id], day))
      and run.cleared_today() == run.cleared()
      and result == not is_short(@network, @network.pipes[id], run)
      and @history(id).was_short(run, id) == not result
  }

  // A run that's too short doesn't move its outlet's due date, as seen from any day, and however
  // its pipes and flow are described later.
  claim if succeeds and not result {
    every outlet: Outlet {
      every today: Day { @due(outlet, today) == (old self).due(outlet, today) }
    }
  }

  // A run that's long enough gives its outlet a whole interval.
  claim if succeeds and result and @network.outlet(@network.pipes[id]) is some(outlet) {
    if @due(outlet, day) returns due { due == day + @schedule.on(day) }
  }

  outlet = @outlet(id)
  figures = @figures_if_logged(outlet, day, seconds)
  (flow, cleared) = (outlet.fitting.flow, Size(figures.cleared))
  @last_turn += 1
  credit = Credit { turn: @last_turn, logged: cleared, today: cleared }
  run = Run { id: take_number(@histories, edit @next_run_id), day, seconds, flow, by, credit }
  @histories.get_or_insert(id, History {}).add(run, @network.route(@network.pipes[id]))
  figures.is_enough()
}

// Logs a time that the round listed, unless the day or the log has since changed so that it's too
// short.
pub fn Logbook.tick(edit self, id: Id, day: Day, seconds: Seconds, by: Str) {
  claim if fails { identical(self, old self) }
  claim differs_only_at(self, old self, id)
  claim if succeeds and @network.outlet(@network.pipes[id]) is some(outlet) {
    @history(id).runs.last() is some(run)
      and @history(id).runs == (old self).history(id).runs + [run]
      and (run.day == day and run.seconds == seconds and @is_flush(run, outlet))
  }

  if not @figures_if_logged(@outlet(id), day, seconds).is_enough() { fail Refusal.too_short }
  @log_run(id, day, seconds, by)
}

// A log that was edited by hand may have counted as far as an Int goes. Its runs then get the
// numbers that it skipped.
fn take_number(histories: Map<Id, History>, edit next: Int) -> Int {
  proved require are_numbered(histories, next)
  claim 0 < result < next and next >= old next
  claim every _, past in histories {
    every run in past.runs { run.id != result }
  }

  if next < Int.max_value() {
    next += 1
    return next - 1
  }

  used = last_places(histories)
  for number in 1..next {
    if not used.has(number) { return number }
  }

  panic("no log holds that many runs")
}

pub fn Logbook.delete_run(edit self, id: Id, run_id: Int) {
  claim every other: Id {
    other == id or are_as_logged(@history(other).runs, (old self).history(other).runs)
  }

  claim succeeds == has_outlet(@network, id)
  claim if fails { identical(self, old self) }
  claim if succeeds {
    are_as_logged(@history(id).runs, (old self).history(id).runs.filter(run => run.id != run_id))
  }

  _ = @outlet(id)
  if edit @histories.get(id) is some(past) { past.runs.retain(run => run.id != run_id) }
  @recredit()
}

// Marking an outlet again changes the reason, and keeps the day on which access was lost.
pub fn Logbook.mark_no_access(edit self, id: Id, today: Day, reason: Str) {
  spec before = (old self).history(id)
  claim succeeds == has_outlet(@network, id)
  claim if fails { identical(self, old self) }
  claim differs_only_at(self, old self, id) and @history(id).past_marks == before.past_marks
  claim if succeeds {
    @history(id).mark is some(mark)
      and mark.since == (before.mark?.since else today)
      and mark.reason == reason
  }

  _ = @outlet(id)
  edit past = @histories.get_or_insert(id, History {})
  past.mark = Mark { since: past.mark?.since else today, reason }
}

pub fn Logbook.lift_mark(edit self, id: Id, today: Day) {
  spec before = (old self).history(id)
  claim succeeds == has_outlet(@network, id)
  claim if fails { identical(self, old self) }

  // It opens that very outlet, and no other.
  claim differs_only_at(self, old self, id) and (fails or @history(id).mark is none)

  // The mark is kept for the record.
  claim if succeeds {
    @history(id).past_marks
      == if before.mark is some(mark) {
        before.past_marks + [PastMark { mark, reopened: today }]
      } else {
        before.past_marks
      }
  }

  _ = @outlet(id)
  edit past = @histories.get(id) else return
  mark = past.mark.take() else return
  past.past_marks.push(PastMark { mark, reopened: today })
}

pub fn Logbook.set_building(edit self, name: Str, interval: Interval, today: Day) {
  // A new interval changes no day that the record shows as late.
  claim every other: Id {
    if outlet_of(self, other) returns outlet {
      if outlet_of(old self, other) returns was {
        has_same_past(self, outlet, old self, was, today)
      }
    }
  }

  claim every day: Int {
    @schedule.on(day) == if day < today { (old @schedule).on(day) } else { interval }
  }

  @building = name
  @schedule.set(interval, today)
}

pub fn Logbook.add_pipe(edit self, parent: Id?, details: Details) -> Id {
  claim every id, pipe in old @network.pipes { @network.pipes.get(id) == pipe }
  claim if succeeds {
    @network.pipes[result].parent() == parent and @network.pipes[result].details == details
  }

  @network.add(parent, details)
}

pub fn Logbook.describe_pipe(edit self, id: Id, details: Details) {
  @network.describe(id, details)
  @recredit()
}

pub fn Logbook.move_pipe(edit self, id: Id, parent: Id?, before: Id?) {
  @network.move(id, parent, before)
  @recredit()
}
