// What has happened at one outlet: its runs, and the times when nobody could get to it.
import json { Json }
import ./measures { Figures, Flow, Seconds }
import ./network { Day, Id, Outlet, Route, Span }

// The milliliters of a run's path that earlier flushes had cleared, when it was logged and as
// things stand today. `turn` is its place in the order of logging, which its number needn't follow.
pub data Credit { turn: Size, logged: Size, today: Size }

// It's saved without its fields' names, since a browser has little room.
pub Credit is StandIn {
  fn stand_in(self) -> (Size, Size, Size) { (@turn, @logged, @today) }

  fn from_stand_in(take saved: (Size, Size, Size)) -> Credit? {
    Credit { turn: saved.0, logged: saved.1, today: saved.2 }
  }
}

// A run keeps the flow and the route that its outlet had then, so a later change can't make it look
// longer. `route` is a position in its history's `routes`, so that runs can share one. A run from
// an older log has no credit. `first_seconds` is the time that it was logged with, if a correction
// has changed that.
pub data Run {
  key id: Int,
  day: Day,
  seconds: Seconds,
  flow: Flow,
  by: Text = "",
  route: Int = 0,
  credit: Credit? = none,
  first_seconds: Seconds? = none,
}

pub fn Run.cleared(self) -> Size { @credit?.logged else 0 }

pub fn Run.cleared_today(self) -> Size { @credit?.today else 0 }

pub fn Run.turn(self) -> Size { @credit?.turn else 0 }

// The same run, with this as today's credit.
pub fn Run.recredited(self, today: Size) -> Run {
  Run { ..self, credit: @credit.map(credit => Credit { ..credit, today }) }
}

pub fn Run.logged_seconds(self) -> Seconds { @first_seconds else @seconds }

// The same run, with this time and name.
pub fn Run.corrected(self, seconds: Seconds, by: Str) -> Run {
  first = @logged_seconds()
  Run { ..self, seconds, by, first_seconds: if seconds == first { none } else { first } }
}

pub fn Run.volume(self) -> Int {
  claim result * 60 <= @flow.units * 100 * @seconds < (result + 1) * 60

  measures.volume_drawn(@flow, @seconds)
}

// The run as it was logged, if it had lasted this long. `own` is where its outlet's pipe lay then.
fn Run.figures_then(self, own: Span, seconds: Seconds) -> Figures {
  Figures { held: own.to, cleared: @cleared(), drawn: measures.volume_drawn(@flow, seconds) }
}

fn Run.figures_today(self, outlet: Outlet) -> Figures { outlet.figures(@cleared_today(), @seconds) }

// A mark of no access. The page says that its outlet is "inaccessible", or "open again" once the
// mark is lifted.
pub data Mark { since: Day, reason: Text }
pub data PastMark { mark: Mark, reopened: Day }

// Runs are in the order that they were logged, which needn't be the order of their days.
pub data History {
  runs: List<Run> = [],
  routes: List<Route> = [],
  mark: Mark? = none,
  past_marks: List<PastMark> = [],
}

// Logs have always saved a mark as a "closure".
pub History is Json {
  mark as "closure"
  past_marks as "past_closures"
}

pub PastMark is Json { mark as "closure" }

// Where a pipe lay when a run was logged. It's none if the pipe was off the run's path then.
pub fn History.span(self, run: Run, pipe: Id) -> Span? {
  if not (0 <= run.route < @routes.size) { return none }
  @routes[run.route].get(pipe)
}

// Whether every run has a route that leads to this outlet.
pub fn History.is_routed(self, outlet_id: Id) -> Bool {
  @runs.all(run => @span(run, outlet_id) is not none)
}

// Whether a run drew fresh water all the way to its outlet, both by the pipework and flow when it
// was logged, and by those of `outlet`, each with its own credit.
pub fn History.is_flush(self, run: Run, outlet: Outlet) -> Bool {
  claim result
    == (@span(run, outlet.id) is some(logged)
      and run.flow.units * 100 * run.seconds >= (logged.to - run.cleared()) * 60
      and outlet.fitting.flow.units * 100 * run.seconds
        >= (outlet.volume - run.cleared_today()) * 60)

  @is_enough(run, outlet.id, run.seconds) and run.figures_today(outlet).is_enough()
}

// Whether this time would get a run to its outlet, by the pipework, flow and credit that it was
// logged with.
fn History.is_enough(self, run: Run, outlet_id: Id, seconds: Seconds) -> Bool {
  claim result
    == (@span(run, outlet_id) is some(logged)
      and run.flow.units * 100 * seconds >= (logged.to - run.cleared()) * 60)

  @span(run, outlet_id) is some(logged) and run.figures_then(logged, seconds).is_enough()
}

// Whether a run was too short when it was logged, and still is.
pub fn History.was_short(self, run: Run, outlet_id: Id) -> Bool {
  // No pipework, flow or credit of today's makes it a flush.
  claim every outlet: Outlet {
    if result and outlet.id == outlet_id and @is_flush(run, outlet) returns is_one { not is_one }
  }

  not @is_enough(run, outlet_id, run.logged_seconds())
    and not @is_enough(run, outlet_id, run.seconds)
}

// Whether a run can be corrected to this time. Nothing makes a flush of one that was too short.
pub fn History.allows(self, run: Run, outlet_id: Id, seconds: Seconds) -> Bool {
  // A run can always keep its time, or go back to its first.
  claim if seconds == run.seconds or seconds == run.logged_seconds() { result }

  // The only time that's refused is one that's enough, for a run that hasn't been.
  claim result
    or (@is_enough(run, outlet_id, seconds)
      and not @is_enough(run, outlet_id, run.seconds)
      and not @is_enough(run, outlet_id, run.first_seconds else run.seconds))

  not (@was_short(run, outlet_id) and @is_enough(run, outlet_id, seconds))
}

// They're as the run was logged, unless it's only a change since then that has made it too short.
pub fn History.figures(self, run: Run, outlet: Outlet) -> Figures {
  claim (result.drawn >= result.held - result.cleared) == @is_flush(run, outlet)

  logged = @span(run, outlet.id) else panic("every run in a logbook has its route")
  then = run.figures_then(logged, run.seconds)
  today = run.figures_today(outlet)
  if then.is_enough() and not today.is_enough() { today } else { then }
}

// The latest day with a flush, up to `today`.
pub fn History.last_flush(self, outlet: Outlet, today: Day) -> Day? {
  claim every run in @runs {
    if run.day <= today and @is_flush(run, outlet) { result is some(day) and run.day <= day }
  }

  claim if result is some(day) {
    day <= today and any run in @runs { run.day == day and @is_flush(run, outlet) }
  }

  @runs.filter(run => run.day <= today and @is_flush(run, outlet)).map(run => run.day).max()
}

// The flush that was logged last for this day.
pub fn History.flush_on(self, outlet: Outlet, day: Int) -> Run? {
  @runs.last_where(run => run.day == day and @is_flush(run, outlet))
}

// The days on which an outlet was run, as the record shows them.
pub data RunDays { flushed: List<Day>, too_short: List<Day> }

pub fn History.run_days(self, outlet: Outlet, first: Int, last: Int) -> RunDays {
  claim every day: Day {
    result.flushed.has(day)
      == (first <= day <= last and any run in @runs { run.day == day and @is_flush(run, outlet) })
  }

  // A day with a flush is never called too short.
  claim every day: Day {
    result.too_short.has(day)
      == (first <= day <= last
        and not result.flushed.has(day)
        and any run in @runs { run.day == day })
  }

  runs = @runs.filter(run => first <= run.day <= last)
  flushed = Set.of(runs.filter(run => @is_flush(run, outlet)).map(run => run.day))
  too_short = Set.of(runs.map(run => run.day).filter(day => not flushed.has(day)))
  RunDays { flushed: flushed.keys(), too_short: too_short.keys() }
}

pub spec fn has_same_routes(now: History, before: History) -> Bool {
  every run in before.runs {
    every pipe: Id { now.span(run, pipe) == before.span(run, pipe) }
  }
}

// Adds a run that was made on this route.
pub fn History.add(edit self, run: Run, route: Route) {
  proved require every earlier in @runs { 0 <= earlier.route < @routes.size }
  claim identical(self, History { ..old self, runs: @runs, routes: @routes })
  claim has_same_routes(self, old self)
  claim @runs.last() is some(added)
    and @runs == old @runs + [added]
    and added == Run { ..run, route: added.route }
    and every pipe: Id { @span(added, pipe) == route.get(pipe) }

  // Unless it's a flush, it moves no date.
  claim every outlet: Outlet {
    every today: Day {
      @is_flush(@runs[@runs.size - 1], outlet)
        or @last_flush(outlet, today) == (old self).last_flush(outlet, today)
    }
  }

  if @routes.last() != route { @routes.push(route) }
  @runs.push(Run { ..run, route: @routes.size - 1 })
}

// Whether there's no run and no mark, past or present.
pub fn History.is_empty(self) -> Bool {
  @runs.is_empty() and @mark is none and @past_marks.is_empty()
}

// The marks that overlap the days from `first` to `last`, oldest first.
pub fn History.marks_during(self, first: Int, last: Int) -> List<Mark> {
  var found = @past_marks
    .filter(past => past.mark.since <= last and first < past.reopened)
    .map(past => past.mark)
  if @mark is some(mark) and mark.since <= last { found.push(mark) }
  found
}
